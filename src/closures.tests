// Closing and reopening a branch, in the smaller season that's described in season.tests.
import calls { Edit, ExportCall }
import server/scenarios { kill, start }
import ./account { joined }
import ./branch_minutes { adopt, minute }
import ./coop { Office, Secretary, saying }
import ./main { play }
import ./people { Duties, invited, set_duties_of, take_name }
import ./season { prairie }
import ./votes
import ./wordings
import ./resolutions

with scenarios

fn status_of(office: Office, branch_id: Str) -> Status {
  office.client.send(Server.branches.one(branch_id)).status
}

// The call that a form would make if it were opened now.
pub fn closing(
  office: Office,
  branch_id: Str,
  reason: Str = "The elevator has shut",
) -> ExportCall<()> {
  Server.closures.close(Seen.of(status_of(office, branch_id)), reason)
}

pub fn reopening(
  office: Office,
  branch_id: Str,
  reason: Str = "Closed in error",
) -> ExportCall<()> {
  Server.closures.reopen(Seen.of(status_of(office, branch_id)), reason)
}

pub fn close_branch(office: Office, branch_id: Str) {
  office.client.send(closing(office, branch_id))
}

pub fn reopen_branch(office: Office, branch_id: Str) {
  office.client.send(reopening(office, branch_id))
}

pub fn lines_of(office: Office, branch_id: Str) -> List<Text> {
  office.client.send(Server.closures.history(branch_id)).map(it => {
    "{if it.is_closing { "closed" } else { "reopened" }} {it.signed.day} {it.signed.name}: {it.reason}"
  })
}

pub fn appoint(office: Office, name: Str, branch_id: Str) {
  set_duties_of(office.client, name, Duties { role: :member, branch_id })
}

test "each closing and reopening has a line, which keeps its signer's name at the time" {
  play(() => {
    season = prairie()
    (office, unity) = (season.office, season.unity.branch_id)
    close_branch(office, unity)
    take_name(office.client, "Gail")
    reopen_branch(office, unity)
    kill()
    start([])
    expect lines_of(office, unity) == [
      "closed 2027-03-01 Head Office: The elevator has shut",
      "reopened 2027-03-01 Gail: Closed in error",
    ]
    expect lines_of(office, season.biggar.branch_id).is_empty()
  })
}

test "a closed branch's former secretary reads everything, and can enter nothing" {
  play(() => {
    season = prairie()
    (office, unity) = (season.office, season.unity)
    own = unity.propose(saying("Paint"))
    close_branch(office, unity.branch_id)

    expect minute(unity, [adopt(season.dryers, 9, 2)]) fails e and e.kind is :forbidden
    expect unity.client.send(Server.votes.strike_out(6, "Oops")) fails e and e.kind is :forbidden
    expect unity.carry(season.dryers, "2027-02-20") fails e and e.kind is :forbidden
    expect unity.rescind(season.rail_b, "2027-02-20") fails e and e.kind is :forbidden
    expect unity.propose(saying("Roofs")) fails e and e.kind is :forbidden
    expect unity.vary(own, saying("Roofs")) fails e and e.kind is :forbidden
    expect unity.client.send(Server.wordings.withdraw(own.seen())) fails e and e.kind is :forbidden

    expect unity.client.send(Server.account.me()).position == "Member"
    rail = unity.client.send(Server.resolutions.one(season.rail_a.resolution_id))
    expect rail.entries.size == 6 and rail.entries.all(it => it.strike is none)
    expect office.resolution(season.dryers).entries.size == 2
  })
}

test "closing ends all of its own appointments, and none is made until it's reopened" {
  play(() => {
    season = prairie()
    (office, unity) = (season.office, season.unity.branch_id)
    duties = Duties { role: :member, branch_id: unity }
    (gail, _) = invited("gail", :general_secretary, branch_id: unity)
    office.client.send(Server.people.invite("Ann", "ann@example.com", duties))
    close_branch(office, unity)
    expect gail.send(Server.account.me()).position == "General secretary"
    expect season.biggar.client.send(Server.account.me()).position == "Secretary, Biggar"

    before = office.client.send(Server.people.list())
    refusal = "Unity is closed, so it can't have a secretary."
    for name in ["unity", "biggar"] {
      expect appoint(office, name, unity) fails e and e.message == refusal
    }

    for email in ["ann@example.com", "new@example.com"] {
      expect office.client.send(Server.people.invite("Ann", email, duties)) fails e
        and e.message == refusal
    }

    expect office.client.send(Server.people.list()) == before

    reopen_branch(office, unity)
    expect office.client.send(Server.branches.one(unity)).secretaries == ""
    expect season.unity.carry(season.dryers, "2027-02-20") fails e and e.kind is :forbidden
    appoint(office, "unity", unity)
    season.unity.carry(season.dryers, "2027-02-20")
    expect season.counts() == [2, 3, 3]
  })
}

test "it takes a general secretary, a reason of up to 200 characters, and a real change" {
  play(() => {
    season = prairie()
    (office, rosetown) = (season.office, season.rosetown.branch_id)
    others = [joined("mo"), copy season.biggar.client, copy season.rosetown.client]
    expect reopen_branch(office, rosetown) fails e and e.message == "Rosetown is already open."
    for done in 0..2 {
      longest = "é".repeat(200)
      call = if done == 0 {
        closing(office, rosetown, longest)
      } else {
        reopening(office, rosetown, longest)
      }

      for client in others { expect client.send(call) fails e and e.kind is :forbidden }

      // A page can't build these, so they're made from the text of a call that it can.
      for reason in ["", " \u{a0} ", "{longest}e"] {
        body = call.body.replace(longest, reason)
        expect office.client.send(ExportCall { ..call, body }) fails e
          and e.message.contains("Say why")
      }

      expect lines_of(office, rosetown).size == done
      office.client.send(call)
      expect office.client.send(call) fails e and e.message.starts_with("Rosetown is already")
      expect lines_of(office, rosetown).size == done + 1 and season.counts() == [2, 3, 2]
    }
  })
}

test "a closing or a reopening that arrives late doesn't undo a newer one" {
  play(() => {
    season = prairie()
    (office, rosetown) = (season.office, season.rosetown.branch_id)
    late_closing = closing(office, rosetown)
    close_branch(office, rosetown)
    late_reopening = reopening(office, rosetown)
    reopen_branch(office, rosetown)
    expect office.client.post_call(late_closing).contains("changed_elsewhere")
    close_branch(office, rosetown)
    expect office.client.post_call(late_reopening).contains("changed_elsewhere")
    expect lines_of(office, rosetown).size == 3
  })
}

test "a closed branch keeps its name, and is renamed or removed as an open one is" {
  play(() => {
    season = prairie()
    (office, rosetown, unity) = (season.office, season.rosetown.branch_id, season.unity.branch_id)
    for id in [rosetown, unity] { close_branch(office, id) }
    expect office.client.send(Server.branches.add("rosetown")) fails e
      and e.message == "There's already a branch called Rosetown."

    _ = office.client.send(Server.branches.rename(unity, Edit.of("Unity", "Old Unity")))
    expect status_of(office, unity).is_closed and lines_of(office, unity).size == 1
    voted = Seen.of(branches.Branch { id: unity, name: "Old Unity" })
    expect office.client.send(Server.branches.remove(voted)) fails e
      and e.message.contains("on record")

    late = reopening(office, rosetown)
    office.client.send(Server.branches.remove(Seen.of(branches.Branch {
      id: rosetown,
      name: "Rosetown",
    })))

    expect office.client.send(late) fails e and e.kind is :not_found
    added = office.client.send(Server.branches.add("Rosetown"))
    expect not status_of(office, added).is_closed and lines_of(office, added).is_empty()
  })
}
