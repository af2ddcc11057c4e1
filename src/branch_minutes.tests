// A branch meeting's minutes, in the smaller season that's described in season.tests.
import calls { Edit, ExportCall }
import server/scenarios { kill, start, wait }
import ./account { joined }
import ./coop { Proposal, Secretary, saying }
import ./main { play }
import ./meetings { day }
import ./people { invited }
import ./season { prairie }
import ./wordings

with scenarios

pub fn adopt(proposal: Proposal, in_favour: Int, against: Int) -> Line {
  fingerprint = proposal.words.fingerprint()
  Line { id: Random.below(1 << 50), wording_id: proposal.id, fingerprint, in_favour, against }
}

pub fn rescind(proposal: Proposal, in_favour: Int, against: Int) -> Line {
  Line { ..adopt(proposal, in_favour, against), purpose: :rescind }
}

pub fn minuting(secretary: Secretary, lines: [Line], on: Str = "2027-02-20") -> ExportCall<()> {
  minutes = BranchMinutes { held_on: day(on), lines }
  Server.branch_minutes.record(secretary.meeting_id, secretary.branch(), minutes)
}

pub fn minute(secretary: Secretary, lines: [Line], on: Str = "2027-02-20") {
  secretary.client.send(minuting(secretary, lines, on))
}

test "minutes are counted in order, and a second secretary can't enter them again" {
  play(() => {
    season = prairie()
    (a, b, rosetown) = (season.rail_a, season.rail_b, season.rosetown)
    minute(rosetown, [adopt(a, 10, 2), adopt(season.dryers, 5, 5), adopt(b, 7, 4)])
    expect season.counts() == [2, 4, 2]
    expect season.office.resolution(a).entries[..2].map(it => it.effect) == [:counted, :superseded]

    deputy = Secretary { ..rosetown, client: invited("deputy", branch_id: rosetown.branch_id).0 }
    again = [Line { ..adopt(a, 10, 2), note: "Page 4" }, adopt(b, 7, 4)]
    expect minute(deputy, again) fails e and e.message.contains("a double entry")
    expect minute(deputy, [adopt(season.dryers, 9, 1)] + again) fails e
      and e.message.contains("on “Rail” have already been recorded")
    expect season.counts() == [2, 4, 2] and season.office.resolution(a).entries.size == 8
  })
}

test "minutes aren't a double entry if the day, the order, a number or a standing entry differs" {
  play(() => {
    season = prairie()
    (a, b, rosetown) = (season.rail_a, season.rail_b, season.rosetown)
    lines = [adopt(a, 10, 2), adopt(b, 7, 4), adopt(a, 6, 5)]
    minute(rosetown, lines)
    match each(0..5) {
      0 => minute(rosetown, lines, on: "2027-02-21")
      1 => minute(rosetown, [lines[1], lines[0], lines[2]])
      2 => minute(rosetown, [lines[0], adopt(b, 7, 3), lines[2]])
      3 => minute(season.biggar, lines)
      else => {
        rosetown.client.send(Server.votes.strike_out(9, "Wrong wording"))
        minute(rosetown, lines)
      }
    }

    expect season.office.resolution(a).entries.size == 12
  })
}

test "repeated minutes are called a double entry, even if that makes one of their lines fail" {
  play(() => {
    season = prairie()
    lines = [rescind(season.rail_b, 9, 4), adopt(season.rail_a, 8, 5)]
    minute(season.unity, lines)
    expect minute(season.unity, lines) fails e
      and e.message.starts_with("Line 1: ")
      and e.message.contains("a double entry")
  })
}

test "the first line that would be refused alone is named, and nothing is saved" {
  play(() => {
    season = prairie()
    [edited, withdrawn] = ["Buy cars", "Lease cars"].map(title => {
      season.biggar.vary(season.rail_a, saying(title))
    }) else panic("there are two")

    correcting = Server.wordings.correct(edited.id, Edit.of(edited.words, saying("Sell cars")))
    _ = season.biggar.client.send(correcting)
    season.biggar.client.send(Server.wordings.withdraw(withdrawn.seen()))

    (good, empty) = (adopt(season.dryers, 9, 2), adopt(season.rail_a, 0, 0))
    for (bad, why) in [
      (adopt(season.rail_b, 0, 0), "At least one member"),
      (adopt(edited, 8, 3), "This wording has been edited"),
      (adopt(withdrawn, 8, 3), "That wording has been withdrawn"),
      (adopt(season.dryers, 9, 2), "That vote has already been recorded"),
      (rescind(season.rail_a, 9, 2), "Your branch wasn't counting"),
    ] {
      expect minute(season.unity, [good, bad, empty]) fails e
        and e.message.starts_with("Line 2: {why}")
    }

    expect season.counts() == [2, 3, 0, 2]
  })
}

test "minutes take 1 to 200 lines, the branch's secretary, a day that has come and an open meeting" {
  play(() => {
    season = prairie()
    (unity, good) = (season.unity, [adopt(season.dryers, 9, 2)])
    most = List.filled_by(200, i => adopt(season.dryers, i + 3, 2))

    // A page can't build these two, so they're made from the text of calls that it can.
    (one, all) = (minuting(unity, good), minuting(unity, most))
    (head, some(rest)) = one.body.cut('[') else panic("it has a list")
    (line, some(tail)) = rest.cut(']') else panic("the list ends")
    for body in ["{head}[]{tail}", all.body.replace("[", "[{line},")] {
      expect unity.client.send(ExportCall { ..one, body }) fails e
        and e.message.contains("1 to 200")
    }

    expect minute(unity, good, on: "2027-03-02") fails e and e.message.contains("before it's held")
    expect unity.client.send(minuting(season.biggar, good)) fails e
      and e.message.contains("of another branch")
    expect joined("mo").send(one) fails e and e.kind is :forbidden
    expect season.counts() == [2, 3, 2]

    minute(season.rosetown, most)
    wait(72h)
    expect minute(unity, good) fails e and e.message.contains("Voting has closed")
    expect season.office.resolution(season.dryers).entries.size == 202
  })
}

test "a wording can be adopted and then rescinded in one evening, but not the other way round" {
  play(() => {
    season = prairie()
    lines = [rescind(season.dryers, 12, 3), adopt(season.dryers, 12, 3)]
    expect minute(season.rosetown, lines) fails e and e.message.starts_with("Line 1: ")
    minute(season.rosetown, lines.reversed())
    expect season.counts() == [2, 3, 2]

    kill()
    start([])
    entries = season.office.resolution(season.dryers).entries
    expect season.counts() == [2, 3, 2] and entries.size == 4
    expect entries[..2].map(it => (it.effect, it.recorded.name))
      == [(:rescinds, "rosetown"), (:rescinded, "rosetown")]
  })
}
