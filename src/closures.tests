// Closing and reopening a branch, in the smaller season that's described in season.tests.
import calls { Edit, ExportCall }
import test_tabs { css }
import server/scenarios { kill, start, wait }
import ./account
import ./agenda
import ./branches
import ./coop { Office, Secretary, adopt, invited, joined, saying, take_name }
import ./main { play }
import ./overview
import ./people { Duties }
import ./resolutions
import ./screens { open_minutes, type_line, unity_rows }
import ./season { Prairie, dryers_choice, prairie }
import ./votes
import ./wordings

with scenarios

test "each closing and reopening has a line, which keeps its signer's name at the time" {
  play(() => {
    season = prairie()
    (office, unity) = (season.office, season.unity.branch_id)
    office.close_branch(unity)
    take_name(office.client, "Gail")
    office.reopen_branch(unity)
    kill()
    start([])
    expect office.status_history(unity) == [
      "closed 2027-03-01 Head Office: The elevator has shut",
      "reopened 2027-03-01 Gail: Closed in error",
    ]
    expect office.status_history(season.biggar.branch_id).is_empty()
  })
}

test "a closed branch's former secretary reads everything, and can enter nothing" {
  play(() => {
    season = prairie()
    (office, unity) = (season.office, season.unity)
    own = unity.propose(saying("Paint"))
    office.close_branch(unity.branch_id)

    expect unity.minute([adopt(season.dryers, 9, 2)]) fails e and e.kind is :forbidden
    expect unity.client.send(Server.votes.strike_out(6, "Oops")) fails e and e.kind is :forbidden
    expect unity.carry(season.dryers, "2027-02-20") fails e and e.kind is :forbidden
    expect unity.rescind(season.rail_b, "2027-02-20") fails e and e.kind is :forbidden
    expect unity.propose(saying("Roofs")) fails e and e.kind is :forbidden
    expect unity.vary(own, saying("Roofs")) fails e and e.kind is :forbidden
    expect unity.client.send(Server.wordings.withdraw(own.seen())) fails e and e.kind is :forbidden

    expect unity.client.send(Server.account.me()).position == "Member"
    rail = unity.client.send(Server.resolutions.one(season.rail_a.resolution_id))
    expect rail.entries.size == 6 and rail.entries.all(it => it.strike is none)
    expect office.resolution(season.dryers).entries.size == 2
  })
}

test "closing ends all of its own appointments, and none is made until it's reopened" {
  play(() => {
    season = prairie()
    (office, unity) = (season.office, season.unity.branch_id)
    duties = Duties { role: :member, branch_id: unity }
    (gail, _) = invited("gail", :general_secretary, branch_id: unity)
    office.client.send(Server.people.invite("Ann", "ann@example.com", duties))
    office.close_branch(unity)
    expect gail.send(Server.account.me()).position == "General secretary"
    expect season.biggar.client.send(Server.account.me()).position == "Secretary, Biggar"

    before = office.client.send(Server.people.list())
    refusal = "Unity is closed, so it can't have a secretary."
    for name in ["unity", "biggar"] {
      expect office.appoint(name, unity) fails e and e.message == refusal
    }

    for email in ["ann@example.com", "new@example.com"] {
      expect office.client.send(Server.people.invite("Ann", email, duties)) fails e
        and e.message == refusal
    }

    expect office.client.send(Server.people.list()) == before

    office.reopen_branch(unity)
    expect office.client.send(Server.branches.one(unity)).secretaries == ""
    expect season.unity.carry(season.dryers, "2027-02-20") fails e and e.kind is :forbidden
    office.appoint("unity", unity)
    season.unity.carry(season.dryers, "2027-02-20")
    expect season.counts() == [2, 3, 3]
  })
}

test "it takes a general secretary, a reason of up to 200 characters, and a real change" {
  play(() => {
    season = prairie()
    (office, rosetown) = (season.office, season.rosetown.branch_id)
    others = [joined("mo"), copy season.biggar.client, copy season.rosetown.client]
    expect office.reopen_branch(rosetown) fails e and e.message == "Rosetown is already open."
    for done in 0..2 {
      longest = "é".repeat(200)
      call = if done == 0 {
        office.closing(rosetown, longest)
      } else {
        office.reopening(rosetown, longest)
      }

      for client in others { expect client.send(call) fails e and e.kind is :forbidden }

      // A page can't build these, so they're made from the text of a call that it can.
      for reason in ["", " \u{a0} ", "{longest}e"] {
        body = call.body.replace(longest, reason)
        expect office.client.send(ExportCall { ..call, body }) fails e
          and e.message.contains("Say why")
      }

      expect office.status_history(rosetown).size == done
      office.client.send(call)
      expect office.client.send(call) fails e and e.message.starts_with("Rosetown is already")
      expect office.status_history(rosetown).size == done + 1 and season.counts() == [2, 3, 2]
    }
  })
}

test "a closing or a reopening that arrives late doesn't undo a newer one" {
  play(() => {
    season = prairie()
    (office, rosetown) = (season.office, season.rosetown.branch_id)
    late_closing = office.closing(rosetown)
    office.close_branch(rosetown)
    late_reopening = office.reopening(rosetown)
    office.reopen_branch(rosetown)
    expect office.client.post_call(late_closing).contains("changed_elsewhere")
    office.close_branch(rosetown)
    expect office.client.post_call(late_reopening).contains("changed_elsewhere")
    expect office.status_history(rosetown).size == 3
  })
}

test "a closed branch keeps its name, and is renamed or removed as an open one is" {
  play(() => {
    season = prairie()
    (office, rosetown, unity) = (season.office, season.rosetown.branch_id, season.unity.branch_id)
    for id in [rosetown, unity] { office.close_branch(id) }
    expect office.client.send(Server.branches.add("rosetown")) fails e
      and e.message == "There's already a branch called Rosetown."

    _ = office.client.send(Server.branches.rename(unity, Edit.of("Unity", "Old Unity")))
    expect office.status_of(unity).is_closed and office.status_history(unity).size == 1
    voted = Seen.of(branches.Branch { id: unity, name: "Old Unity" })
    expect office.client.send(Server.branches.remove(voted)) fails e
      and e.message.contains("on record")

    late = office.reopening(rosetown)
    office.client.send(Server.branches.remove(Seen.of(branches.Branch {
      id: rosetown,
      name: "Rosetown",
    })))

    expect office.client.send(late) fails e and e.kind is :not_found
    added = office.client.send(Server.branches.add("Rosetown"))
    expect not office.status_of(added).is_closed and office.status_history(added).is_empty()
  })
}

// ## The count

test "a closed branch stops counting, and counts again once it's reopened" with test_tabs {
  play(() => {
    season = prairie()
    (office, unity) = (season.office, season.unity.branch_id)
    office.close_branch(unity)
    if each(false, true) {
      kill()
      start([])
    }

    tab = season.unity.client.open_tab(season.rail_b.address)
    expect season.counts() == [2, 2, 2] and office.placings() == ([], ["B"])
    expect tab.texts(css(".node .count")) == ["2 of 3", "2 of 3"]
    expect unity_rows(tab) == [
      "Jan 20, 2027 | B | 12–3 | Carried, branch since closed",
      "Nov 18, 2026 | A | 12–3 | Carried, since replaced",
    ]

    office.reopen_branch(unity)
    tab.reload()
    expect season.counts() == [2, 3, 2] and office.placings() == (["B"], [])
    expect unity_rows(tab)[0] == "Jan 20, 2027 | B | 12–3 | Carried"
  })
}

test "a closed branch's votes that wouldn't count anyway read as they did" {
  play(() => {
    season = prairie()
    season.unity.rescind(season.rail_b, "2027-02-20")
    season.unity.defeat(season.rail_a, "2027-02-21")
    season.unity.carry(season.rail_a, "2027-02-22")
    season.unity.client.send(Server.votes.strike_out(11, "No quorum"))
    before = season.office.resolution(season.rail_a).entries
    season.office.close_branch(season.unity.branch_id)
    expect season.office.resolution(season.rail_a).entries == before
  })
}

test "a closed branch isn't among those that could qualify a wording, and another can take its place"
    with test_tabs {
  play(() => {
    season = prairie()
    season.office.close_branch(season.unity.branch_id)
    tab = season.office.client.open_tab(season.dryers.address)
    expect tab.texts(css(".outlook, .camp li"))
      == ["Any one of these branches, by adopting it.", "Biggar", "Kindersley", "Rosetown"]

    season.rosetown.carry(season.rail_b, "2027-02-20")
    tab.visit("/agenda")
    expect tab.texts(css(".carried-by"))
      == ["Wording B, carried in these words by Melfort, Rosetown and Tisdale."]
  })
}

test "nobody could qualify a wording if too few branches are left open" with test_tabs {
  play(() => {
    season = prairie()
    for branch in season.office.client.send(Server.branches.list())[..4] {
      season.office.close_branch(branch.id)
    }

    expect season.office.client.open_tab(season.dryers.address).texts(css(".outlook"))
      == ["Nobody yet, since the cooperative lists only 2 open branches."]
  })
}

test "a closed branch's wordings stay, for others to adopt or vary" {
  play(() => {
    season = prairie()
    (office, dryers) = (season.office, season.dryers)
    tisdale = office.client.send(Server.branches.list())[4]
    office.close_branch(tisdale.id)
    expect season.counts() == [2, 2, 1]
    expect office.resolution(dryers).wordings[0].proposer == "Tisdale"

    season.biggar.carry(dryers, "2027-02-20")
    expect office.client.send(Server.agenda.place(dryers.id)) fails e
      and e.message.contains("doesn't have enough")
    season.rosetown.carry(dryers, "2027-02-20")
    office.client.send(Server.agenda.place(dryers.id))
    _ = season.biggar.vary(dryers, saying("Fans"))
    expect season.counts() == [2, 2, 3, 0] and office.placings() == (["A"], ["B"])
  })
}

// A scene starts at 03:00 on March 1 in Saskatchewan, and the meeting is on March 5.
test "a closing counts against a meeting until the end of its day, and no later" {
  play(() => {
    season = prairie()
    (delay, counts) = each((72h, [2, 2, 2]), (116h + 55m, [2, 2, 2]), (117h, [2, 3, 2]))
    wait(delay)
    season.office.close_branch(season.unity.branch_id)
    wait(24h)
    expect season.counts() == List.filled_by(3, i => counts[i])
  })
}

test "neither closing nor reopening changes a meeting that has been held, but the next allows for it" {
  play(() => {
    season = prairie()
    (office, unity, was_closed) = (season.office, season.unity.branch_id, each(false, true))
    if was_closed { office.close_branch(unity) }
    wait(120h)
    next = office.call_next()
    roofs = Secretary { ..season.biggar, meeting_id: next.meeting_id }.propose(saying("Roofs"))
    before = last_year(season)
    expect office.client.send(Server.closures.falling_short(unity)).is_empty()
    if was_closed { office.reopen_branch(unity) } else { office.close_branch(unity) }
    expect last_year(season) == before
    expect office.resolution(roofs).branches.any(it => it.id == unity) == was_closed
  })
}

fn last_year(season: Prairie) -> (resolutions.Resolution, agenda.Agenda?, overview.Overview?) {
  Office { client, meeting_id } = season.office
  (
    season.office.resolution(season.rail_b),
    client.send(Server.agenda.of_meeting(meeting_id)),
    client.send(Server.overview.of_meeting(meeting_id)),
  )
}

// ## What the screens show

test "a closed branch is marked, and its screen has its lines and offers nothing" with test_tabs {
  play(() => {
    season = prairie()
    (office, unity) = (season.office, season.unity.branch_id)
    office.close_branch(unity)
    var tab = season.unity.client.open_tab("/branches")
    expect tab.texts(css("tbody tr > :first-child"))[4..] == ["Tisdale", "Unity Closed"]

    tab.click("Unity")
    closed = "Closed: The elevator has shut By Head Office (general secretary), Mar 1, 2027"
    expect tab.texts(css(".history li")) == [closed]
    expect not tab.is_visible("Meeting paper") and not tab.is_visible("Enter minutes")
    expect tab.count(css(".within-reach, .carried li, .ours")) == 0
    tab.visit("/branches/{unity}/paper")
    expect tab.is_visible("Unity is closed, so it has no paper.") and tab.count(css(".paper")) == 0

    tab.close()
    wait(24h)
    office.reopen_branch(unity)
    tab = season.unity.client.open_tab("/branches/{unity}")
    expect tab.texts(css(".history li"))
      == [closed, "Reopened: Closed in error By Head Office (general secretary), Mar 2, 2027"]
    expect tab.is_visible("It has no secretary.") and tab.is_visible("Meeting paper")
    expect tab.count(css(".within-reach li")) == 2 and not tab.is_visible("Enter minutes")
    tab.visit("/branches/{season.biggar.branch_id}")
    expect tab.count(css(".history")) == 0
  })
}

test "minutes that were typed before a closing aren't saved, and are still there if it's undone"
    with test_tabs {
  play(() => {
    season = prairie()
    (office, unity) = (season.office, season.unity.branch_id)
    tab = open_minutes(season.unity)
    type_line(tab, 1, dryers_choice, 9, 2)
    wait(5s)
    tab.set_network(:late_request(2s))
    tab.click("Save the minutes")
    office.close_branch(unity)
    wait(15s)
    expect tab.is_visible("Unity is closed, so they can't be entered.")
    expect office.resolution(season.dryers).entries.size == 2

    tab.set_network(:ok)
    office.reopen_branch(unity)
    office.appoint("unity", unity)
    tab.reload()
    tab.click("Save the minutes")
    expect season.counts() == [2, 3, 3]
  })
}

test "a closed branch isn't offered when someone is invited" with test_tabs {
  play(() => {
    season = prairie()
    season.office.close_branch(season.biggar.branch_id)
    tab = season.office.client.open_tab("/people")
    tab.click("Invite someone")
    expect tab.texts(css("[name=branch_id] option"))
      == ["No branch", "Kindersley", "Melfort", "Rosetown", "Tisdale", "Unity"]
  })
}

// ## The forms

const rail_b_falls = "Wording B of “Rail” will fall short."
const dryers_falls = "Wording A of “Dryers” will fall short."

test "the general secretary closes a branch from the list, and reopens it" with test_tabs {
  play(() => {
    season = prairie()
    tab = season.office.client.open_tab("/branches")
    tab.click("Close Unity")
    expect tab.texts(css(".casualties li")) == [rail_b_falls] and tab.is_focused("Reason")
    tab.type("Reason", each(" ", "x".repeat(201)))
    tab.click("Close the branch")
    expect tab.has_text(css("dialog"), "Say why") and season.counts() == [2, 3, 2]

    tab.type("Reason", "The elevator has shut")
    tab.click("Close the branch")
    expect tab.count(css("dialog")) == 0 and season.counts() == [2, 2, 2]
    expect not tab.is_visible("Close Unity") and not tab.is_visible("Reopen Biggar")

    tab.click("Reopen Unity")
    tab.type("Reason", "Closed in error")
    tab.click("Reopen the branch")
    expect season.counts() == [2, 3, 2] and not tab.is_visible("Closed")
    expect season.office.status_history(season.unity.branch_id) == [
      "closed 2027-03-01 Head Office: The elevator has shut",
      "reopened 2027-03-01 Head Office: Closed in error",
    ]
    expect not season.biggar.client.open_tab("/branches").is_visible("Close Unity")
  })
}

test "the form names each qualified wording that can't spare the branch, placed or not"
    with test_tabs {
  play(() => {
    season = prairie()
    tab = season.office.client.open_tab("/branches")
    tab.click("Close Rosetown")
    expect tab.texts(css(".casualties")) == ["No wording will fall short."]

    season.unity.carry(season.dryers, "2027-02-20")
    tab.click("Cancel")
    tab.click("Close Unity")
    expect tab.texts(css(".casualties li")) == [rail_b_falls, dryers_falls]

    season.rosetown.carry(season.rail_b, "2027-02-20")
    wait(15s)
    expect tab.texts(css(".casualties li")) == [dryers_falls]
  })
}

test "a closing is stopped once if another wording comes to rest on the branch" with test_tabs {
  play(() => {
    season = prairie()
    tab = season.office.client.open_tab("/branches")
    tab.click("Close Unity")
    tab.type("Reason", "The elevator has shut")
    season.unity.carry(season.dryers, "2027-02-20")

    // The page may or may not have heard of the vote by the time they press the button.
    wait(each(0s, 15s))
    tab.click("Close the branch")
    expect season.counts() == [2, 3, 3]
    expect tab.texts(css(".casualties li")) == [rail_b_falls, dryers_falls]
    tab.click("Close the branch")
    expect season.counts() == [2, 2, 2]
  })
}

test "a form for closing doesn't reopen a branch that someone else has closed" with test_tabs {
  play(() => {
    season = prairie()
    tab = season.office.client.open_tab("/branches")
    tab.click("Close Rosetown")
    tab.type("Reason", "It folded")
    season.office.close_branch(season.rosetown.branch_id)
    wait(15s)
    for _ in 0..2 { tab.click("Close the branch") }
    expect tab.has_text(css("dialog"), "Rosetown is already closed.")
    expect season.office.status_history(season.rosetown.branch_id).size == 1
  })
}

test "a reason that was typed for one branch isn't offered for another" with test_tabs {
  play(() => {
    tab = prairie().office.client.open_tab("/branches")
    tab.click("Close Unity")
    tab.type("Reason", "The elevator has shut")
    wait(5s)
    if each(false, true) { tab.reload() } else { tab.click("Cancel") }
    tab.click("Close Rosetown")
    expect tab.value("Reason") == ""
  })
}
