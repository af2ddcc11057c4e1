// Plays seasons of random votes through the server, and compares every count that it gives with a
// clerk's, who reads the minutes in order and keeps one slip of paper for each branch.
import random
import server/scenarios
import ./agenda
import ./coop { Office, Proposal, minutes_of, open_office, saying }
import ./main { play }
import ./overview
import ./votes

// `branch` and `wording` are positions in the scene's lists.
data Line { branch: Int, wording: Int, day: Int, is_carried: Bool, is_struck: Bool = false }

fn clerks_counts(lines: [Line], proposals: [Proposal]) -> List<Int> {
  var slips = Map<(Int, Text), Int>()
  for line in lines.sorted_by(it => it.day) {
    if line.is_carried and not line.is_struck {
      slips[(line.branch, proposals[line.wording].resolution_id)] = line.wording
    }
  }

  List.filled_by(proposals.size, wording => Int(slips.values().count(it => it == wording)))
}

test "the server counts as a clerk would" with scenarios {
  set_time_limit(5m)
  play(() => {
    office = open_office(branches_needed: 2)
    secretaries = ["Wadena", "Biggar", "Unity", "Melfort"].map(name => office.add_branch(name))
    a = secretaries[0].propose(saying("Buy cars"))
    b = secretaries[1].vary(a, saying("Lease cars"))
    c = secretaries[2].vary(b, saying("Borrow cars"))
    proposals = [a, b, c, secretaries[3].propose(saying("Dry grain"))]

    var rng = random.new(each(0..8)), lines = List<Line>()
    for step in 0..40 {
      if step % 4 == 3 {
        index = rng.below(lines.size)
        if lines[index].is_struck { continue }
        secretaries[lines[index].branch].client.send(Server.votes.strike_out(index + 1, "A slip"))
        lines[index].is_struck = true
      } else {
        // No two votes have the same count, so none is taken for a double entry.
        margin = rng.below(6) - 1
        line = Line {
          branch: rng.below(4),
          wording: rng.below(4),
          day: rng.below(4) + 1,
          is_carried: margin > 0,
        }

        minutes = minutes_of("2027-02-0{line.day}", in_favour: step + 1 + margin, against: step + 1)
        secretary = secretaries[line.branch]
        secretary.client.send(secretary.recording(proposals[line.wording], minutes))
        lines.push(line)
      }

      check_counts(office, proposals, clerks_counts(lines, proposals))
    }
  })
}

// This tries to place every wording, so the agenda should list just those that are qualified now.
fn check_counts(office: Office, proposals: [Proposal], expected: [Int]) {
  listed = office.client.send(Server.overview.of_meeting(none)) else panic("a meeting was called")
  standings = listed.resolutions.flat_map(it => it.standings)
  expect standings.map(it => Int(it.support.branch_ids.size)) == expected
  expect office.counts(proposals[0]) == expected[..3]

  var qualified_ids = List<Text>()
  for i, proposal in proposals {
    _ = office.client.post_call(Server.agenda.place(proposal.id))
    if expected[i] >= 2 { qualified_ids.push(proposal.id) }
  }

  placed = office.client.send(Server.agenda.of_meeting(none)) else panic("a meeting was called")
  expect placed.items.map(it => it.wording_id).sorted() == qualified_ids.sorted()
}
