// A branch meeting's minutes, in the smaller season that's described in season.tests.
import calls { Edit, ExportCall }
import test_tabs { BrowserTab, css, in_row }
import server/scenarios { kill, start, wait }
import ./coop {
  Proposal, Secretary, adopt, hands_on, invited, joined, open_office, rescind, saying,
}
import ./main { play }
import ./resolutions
import ./screens { open_minutes, record_rows, type_line }
import ./season { dryers_choice, prairie, rail_a_choice, rail_b_choice }
import ./votes
import ./wordings

with scenarios

test "minutes are counted in order, and a second secretary can't enter them again" {
  play(() => {
    season = prairie()
    (a, b, rosetown) = (season.rail_a, season.rail_b, season.rosetown)
    rosetown.minute([adopt(a, 10, 2), adopt(season.dryers, 5, 5), adopt(b, 7, 4)])
    expect season.counts() == [2, 4, 2]
    expect season.office.resolution(a).entries[..2].map(it => it.effect) == [:counted, :superseded]

    deputy = Secretary { ..rosetown, client: invited("deputy", branch_id: rosetown.branch_id).0 }
    again = [Line { ..adopt(a, 10, 2), note: "Page 4" }, adopt(b, 7, 4)]
    expect deputy.minute(again) fails e and e.message.contains("a double entry")
    expect deputy.minute([adopt(season.dryers, 9, 1)] + again) fails e
      and e.message.contains("on “Rail” have already been recorded")
    expect season.counts() == [2, 4, 2] and season.office.resolution(a).entries.size == 8
  })
}

test "minutes aren't a double entry if the day, the order, a number or a standing entry differs" {
  play(() => {
    season = prairie()
    (a, b, rosetown) = (season.rail_a, season.rail_b, season.rosetown)
    lines = [adopt(a, 10, 2), adopt(b, 7, 4), adopt(a, 6, 5)]
    rosetown.minute(lines)
    match each(0..5) {
      0 => rosetown.minute(lines, on: "2027-02-21")
      1 => rosetown.minute([lines[1], lines[0], lines[2]])
      2 => rosetown.minute([lines[0], adopt(b, 7, 3), lines[2]])
      3 => season.biggar.minute(lines)
      else => {
        rosetown.client.send(Server.votes.strike_out(9, "Wrong wording"))
        rosetown.minute(lines)
      }
    }

    expect season.office.resolution(a).entries.size == 12
  })
}

test "repeated minutes are called a double entry, even if that makes one of their lines fail" {
  play(() => {
    season = prairie()
    lines = [rescind(season.rail_b, 9, 4), adopt(season.rail_a, 8, 5)]
    season.unity.minute(lines)
    expect season.unity.minute(lines) fails e
      and e.message.starts_with("Line 1: ")
      and e.message.contains("a double entry")
  })
}

test "the first line that would be refused alone is named, and nothing is saved" {
  play(() => {
    season = prairie()
    [edited, withdrawn] = ["Buy cars", "Lease cars"].map(title => {
      season.biggar.vary(season.rail_a, saying(title))
    }) else panic("there are two")

    correcting = Server.wordings.correct(edited.id, Edit.of(edited.words, saying("Sell cars")))
    _ = season.biggar.client.send(correcting)
    season.biggar.client.send(Server.wordings.withdraw(withdrawn.seen()))

    (good, empty) = (adopt(season.dryers, 9, 2), adopt(season.rail_a, 0, 0))
    for (bad, why) in [
      (adopt(season.rail_b, 0, 0), "At least one member"),
      (adopt(edited, 8, 3), "This wording has been edited"),
      (adopt(withdrawn, 8, 3), "That wording has been withdrawn"),
      (adopt(season.dryers, 9, 2), "That vote has already been recorded"),
      (rescind(season.rail_a, 9, 2), "Your branch wasn't counting"),
    ] {
      expect season.unity.minute([good, bad, empty]) fails e
        and e.message.starts_with("Line 2: {why}")
    }

    expect season.counts() == [2, 3, 0, 2]
  })
}

test "minutes take 1 to 200 lines, the branch's secretary, a day that has come and an open meeting" {
  play(() => {
    season = prairie()
    (unity, good) = (season.unity, [adopt(season.dryers, 9, 2)])
    most = List.filled_by(200, i => adopt(season.dryers, i + 3, 2))

    // A page can't build these two, so they're made from the text of calls that it can.
    (one, all) = (unity.minuting(good), unity.minuting(most))
    (head, some(rest)) = one.body.cut('[') else panic("it has a list")
    (line, some(tail)) = rest.cut(']') else panic("the list ends")
    for body in ["{head}[]{tail}", all.body.replace(`"lines":[`, `"lines":[` + "{line},")] {
      expect unity.client.send(ExportCall { ..one, body }) fails e
        and e.message.contains("1 to 200")
    }

    expect unity.minute(good, on: "2027-03-02") fails e and e.message.contains("before it's held")
    expect unity.client.send(season.biggar.minuting(good)) fails e
      and e.message.contains("of another branch")
    expect joined("mo").send(one) fails e and e.kind is :forbidden
    expect season.counts() == [2, 3, 2]

    season.rosetown.minute(most)
    wait(72h)
    expect unity.minute(good) fails e and e.message.contains("Voting has closed")
    expect season.office.resolution(season.dryers).entries.size == 202
  })
}

test "a wording can be adopted and then rescinded in one evening, but not the other way round" {
  play(() => {
    season = prairie()
    lines = [rescind(season.dryers, 12, 3), adopt(season.dryers, 12, 3)]
    expect season.rosetown.minute(lines) fails e and e.message.starts_with("Line 1: ")
    season.rosetown.minute(lines.reversed())
    expect season.counts() == [2, 3, 2]

    kill()
    start([])
    entries = season.office.resolution(season.dryers).entries
    expect season.counts() == [2, 3, 2] and entries.size == 4
    expect entries[..2].map(it => (it.effect, it.recorded.name))
      == [(:rescinds, "rosetown"), (:rescinded, "rosetown")]
  })
}

// ## Against single votes
// There are few wordings, days and numbers, so that lines often repeat and rescind each other.

type Few = Int where 0 <= it <= 2
data Drawn { wording: Few, is_rescinding: Bool, is_tied: Bool }
type Evening = List<Drawn> where 1 <= it.size <= 4

fn as_line(proposals: [Proposal], drawn: Drawn) -> Line {
  (proposal, against) = (proposals[drawn.wording], if drawn.is_tied { 5 } else { 1 })
  if drawn.is_rescinding { rescind(proposal, 5, against) } else { adopt(proposal, 5, against) }
}

// A branch's entries for one resolution, the earliest first, without what tells branches apart.
fn entries_of(secretary: Secretary, proposal: Proposal) -> List<Text> {
  entries = secretary.client.send(Server.resolutions.one(proposal.resolution_id)).entries
  entries.filter(it => it.vote.branch_id == secretary.branch_id).reversed().map(it => {
    Vote { held_on, purpose, in_favour, against, .. } = it.vote
    "{held_on} {purpose.name} {it.letter} {in_favour}–{against} {it.effect.name}"
  })
}

// The first two wordings are one resolution's, and the third is another's.
fn repeats(earlier: [Drawn], evening: [Drawn]) -> Bool {
  [false, true].any(is_third => {
    saved = earlier.filter(it => (it.wording == 2) == is_third)
    typed = evening.filter(it => (it.wording == 2) == is_third)
    0 < typed.size <= saved.size and saved[saved.size - typed.size..] == typed
  })
}

// These votes are entered in order, so any question about that is answered.
const after_all: List<Int> = List.filled_by(20, i => i + 1)

// Biggar and Unity begin with the same votes. Then Biggar sends minutes, and Unity their lines.
test "minutes leave the same record as their lines one by one, or name the first that fails" (
  earlier: Evening,
  evening: Evening,
  is_sent_again: Bool,
) {
  set_time_limit(5m)
  play(() => {
    office = open_office()
    (biggar, unity) = (office.add_branch("Biggar"), office.add_branch("Unity"))
    a = biggar.propose(saying("Buy cars"))
    proposals = [a, biggar.vary(a, saying("Lease cars")), biggar.propose(saying("Dry grain"))]
    for secretary in [biggar, unity] { secretary.carry(a, "2027-02-10") }
    var saved = List<Drawn>()
    for drawn in earlier {
      if enter_alone(biggar, proposals, drawn) and enter_alone(unity, proposals, drawn) {
        saved.push(drawn)
      }
    }

    before = [0, 2].map(i => entries_of(biggar, proposals[i]))
    typed = if is_sent_again { earlier } else { evening }
    lines = typed.map(it => as_line(proposals, it))
    reply = biggar.client.post_call(biggar.minuting(lines, after: after_all))
    after = [0, 2].map(i => entries_of(biggar, proposals[i]))
    for i, drawn in typed {
      if not enter_alone(unity, proposals, drawn) {
        expect reply.contains("Line {i + 1}: ") and after == before
        return
      }
    }

    if repeats(saved, typed) {
      expect reply.contains("a double entry") and after == before
    } else {
      expect reply.status() == 200 and after == [0, 2].map(i => entries_of(unity, proposals[i]))
    }
  })
}

fn enter_alone(secretary: Secretary, proposals: [Proposal], drawn: Drawn) -> Bool {
  Line { purpose, in_favour, against, .. } = as_line(proposals, drawn)
  (seen, hands) = (proposals[drawn.wording].seen(), hands_on("2027-02-20", in_favour, against))
  recording = Server.votes.record(seen, secretary.branch(), hands, purpose, after_all)
  secretary.client.post_call(recording).status() == 200
}

// ## Through the page

fn typed_hands(tab: BrowserTab) -> List<Text> {
  List.filled_by(tab.count(css(".line")), i => {
    ["In favour", "Against"].map(label => tab.value(in_row("Line {i + 1}", label))).join("–")
  })
}

test "a secretary enters an evening's votes in one form, which shows their words" with test_tabs {
  play(() => {
    season = prairie()
    tab = open_minutes(season.rosetown)
    type_line(tab, 1, rail_a_choice, 10, 2)
    type_line(tab, 2, dryers_choice, 5, 5)
    type_line(tab, 3, rail_b_choice, 7, 4)
    tab.type(in_row("Line 3", "Note (optional)"), "Moved by Olson")
    expect tab.texts(css("#line-3 .motion p")).join("\n") == season.rail_b.words.text
    expect tab.texts(css(".forecast li")) == [
      "Rosetown will count toward wording B of “Rail”.",
      "Rosetown will count toward no wording of “Dryers”.",
    ]

    tab.click("Save the minutes")
    expect season.counts() == [2, 4, 2] and tab.is_visible("Resolutions that it has carried")
    tab.visit(season.rail_a.address)
    expect record_rows(tab)[..2] == [
      "Rosetown | Feb 20, 2027 | B | 7–4 | Carried",
      "Rosetown | Feb 20, 2027 | A | 10–2 | Carried, since replaced",
    ]
    expect tab.has_text(css(".record"), "Moved by Olson")
    expect typed_hands(open_minutes(season.rosetown)) == ["–"]
  })
}

test "the form says which wordings will become qualified or fall short, and then they do"
    with test_tabs {
  play(() => {
    season = prairie()
    tab = open_minutes(season.unity)
    expect tab.has_text(css(".forecast"), "Fill in the day and every line")
    type_line(tab, 1, dryers_choice, 9, 2)
    type_line(tab, 2, rail_b_choice, 9, 4)
    tab.type(in_row("Line 2", "Motion"), "To rescind")
    on_dryers: List<Text> = [
      "Unity will count toward wording A of “Dryers”.",
      "Wording A of “Dryers” will become qualified.",
    ]

    expect tab.texts(css(".forecast li"))
      == on_dryers
        + ["Unity will count toward no wording of “Rail”.", "Wording B of “Rail” will fall short."]

    type_line(tab, 3, rail_a_choice, 8, 5)
    tab.type("Day of your meeting", "2027-01-19")
    expect tab.texts(css(".forecast li"))
      == ["Line 2 can't be saved, since Unity wasn't then counting toward that wording."]

    // Late minutes leave the branch where its later vote put it.
    tab.type(in_row("Line 2", "Wording"), rail_a_choice)
    expect tab.texts(css(".forecast li"))
      == on_dryers + ["Unity will count toward wording B of “Rail”."]

    tab.type(in_row("Line 2", "Wording"), rail_b_choice)
    tab.type("Day of your meeting", "2027-01-20")
    expect tab.texts(css(".forecast li"))
      == on_dryers + [
        "Unity will count toward wording A of “Rail”.",
        "Wording A of “Rail” will become qualified.",
        "Wording B of “Rail” will fall short.",
      ]

    tab.click("Our meeting took the new vote after it carried wording B of “Rail”, 12–3.")
    tab.click("Save the minutes")
    expect season.counts() == [3, 2, 3]
  })
}

test "a line whose words have been edited is refused, until its secretary confirms the new ones"
    with test_tabs {
  play(() => {
    season = prairie()
    c = season.biggar.vary(season.rail_a, saying("Buy cars"))
    paper = season.unity.client.open_tab("/branches/{season.unity.branch_id}/paper")
    printed = paper.texts(css(".check-code"))
    tab = open_minutes(season.unity)
    type_line(tab, 1, dryers_choice, 9, 2)
    type_line(tab, 2, "Rail, C: Buy cars", 8, 3)
    expect tab.texts(css(".check-code")) == [printed[3], printed[2]]

    // The page may have heard of the edit by the time they press the button, or been reloaded.
    _ = season.biggar.client.send(
      Server.wordings.correct(c.id, Edit.of(c.words, saying("Sell cars")))
    )
    match each(0..3) {
      0 => {}
      1 => wait(15s)
      else => tab.reload()
    }

    tab.click("Save the minutes")
    wait(15s)
    expect tab.has_text(css("#line-2"), "Line 2: This wording has been edited since you read it.")
    expect season.counts() == [2, 3, 0, 2] and typed_hands(tab) == ["9–2", "8–3"]
    codes = paper.texts(css(".check-code"))
    expect List.filled_by(4, i => codes[i] == printed[i]) == [true, true, false, true]
    expect tab.texts(css(".check-code")) == [codes[3], codes[2]]

    tab.click("We voted on these words")
    tab.click("Save the minutes")
    expect season.counts() == [2, 2, 1, 3]
  })
}

test "a refusal names its line, and lines can then be removed or put in order" with test_tabs {
  play(() => {
    season = prairie()
    c = season.biggar.vary(season.rail_a, saying("Buy cars"))
    tab = open_minutes(season.rosetown)
    type_line(tab, 1, dryers_choice, 11, 3)
    tab.type(in_row("Line 1", "Motion"), "To rescind")
    type_line(tab, 2, "Rail, C: Buy cars", 1, 2)
    type_line(tab, 3, dryers_choice, 12, 3)
    season.biggar.client.send(Server.wordings.withdraw(c.seen()))
    wait(15s)
    tab.click("Save the minutes")
    expect tab.has_text(css("#line-1"), "Line 1: Your branch wasn't counting toward this wording")

    tab.press_in("Move Line 3", "space")
    for key in ["up", "up", "space"] { tab.press(key) }
    expect typed_hands(tab) == ["12–3", "11–3", "1–2"]
    tab.click("Save the minutes")
    expect tab.has_text(
      css(".forecast"),
      "Line 3 can't be saved, since its wording has been withdrawn.",
    )
    expect tab.has_text(css("#line-3"), "Line 3: That wording has been withdrawn.")

    tab.click("Remove line 3")
    tab.click("Save the minutes")
    expect season.office.resolution(season.dryers).entries[..2].map(it => it.effect)
      == [:rescinds, :rescinded]
  })
}

test "minutes with no lines, or dated tomorrow, are explained" with test_tabs {
  play(() => {
    tab = open_minutes(prairie().unity)
    type_line(tab, 1, dryers_choice, 9, 2)
    tab.type("Day of your meeting", "2027-03-02")
    tab.click("Save the minutes")
    expect tab.has_text(css("form"), "A vote can't be recorded before it's held.")
    tab.click("Remove line 1")
    tab.click("Save the minutes")
    expect tab.has_text(css("form"), "Minutes have to have 1 to 200 lines.")
  })
}

test "in long minutes, finished lines are folded, and can still be refused, changed and saved"
    with test_tabs {
  set_time_limit(2m)
  play(() => {
    season = prairie()
    tab = open_minutes(season.rosetown)
    for number in 1..=25 { type_line(tab, number, dryers_choice, max(number, 2), 1) }
    expect tab.count(css(".folded")) == 0
    type_line(tab, 26, rail_a_choice, 9, 1)
    expect tab.count(css(".folded")) == 25
    expect tab.texts(css("#line-3 p")) == ["To adopt Dryers, A. 3–1.", "BE IT RESOLVED: Dryers."]

    tab.click("Save the minutes")
    expect tab.has_text(css("#line-2"), "Line 2: That vote has already been recorded.")
    tab.click("Change line 2")
    tab.type(in_row("Line 2", "Against"), "10")
    tab.click("Save the minutes")
    expect season.counts() == [3, 3, 3]
      and season.office.resolution(season.dryers).entries.size == 27
  })
}

test "the form fits a phone, however long a title is" with test_tabs {
  play(() => {
    biggar = open_office().add_branch("Biggar")
    title = "W".repeat(80)
    _ = biggar.propose(saying(title))
    tab = open_minutes(biggar)
    tab.resize(320, 640)
    type_line(tab, 1, "{title}, A", 9, 2)
    expect not tab.overflows_horizontally(css("html"))
  })
}

test "unsent minutes are kept on the device, until they're discarded" with test_tabs {
  play(() => {
    season = prairie()
    tab = open_minutes(season.unity)
    type_line(tab, 1, dryers_choice, 9, 2)
    type_line(tab, 2, rail_b_choice, 9, 4)
    tab.type(in_row("Line 2", "Motion"), "To rescind")
    tab.click("Cancel")
    tab.reload()
    tab.click("Enter minutes")
    expect typed_hands(tab) == ["9–2", "9–4"] and tab.value("Day of your meeting") == "2027-02-20"

    if each(false, true) {
      tab.click("Discard")
      expect typed_hands(tab) == ["–"]
    } else {
      tab.click("Save the minutes")
      expect season.counts() == [2, 2, 3]
    }
  })
}

test "only a branch's own secretary is offered its minutes, until voting closes" with test_tabs {
  play(() => {
    season = prairie()
    address = "/branches/{season.unity.branch_id}"
    for reader in [season.biggar.client, season.office.client] {
      tab = reader.open_tab(address)
      expect not tab.is_visible("Enter minutes")
      tab.visit("{address}/minutes")
      expect tab.is_visible("Only its secretary can enter them.")
      tab.close()
    }

    wait(68h + 55m)
    tab = open_minutes(season.unity)
    type_line(tab, 1, dryers_choice, 9, 2)
    wait(6m)
    expect tab.is_disabled("Save the minutes") and tab.has_text(css("form"), "Voting has closed")
    expect typed_hands(tab) == ["9–2"]
  })
}
