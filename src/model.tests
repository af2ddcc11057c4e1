// Plays seasons of random votes through the server, and compares every count that it gives with a
// clerk's, who reads the minutes in order and keeps one slip of paper for each branch.
import random
import server/scenarios { Reply }
import ../share/tally { Purpose }
import ./agenda
import ./closures
import ./coop { Office, Proposal, Secretary, adopt, hands_on, open_office, rescind, saying }
import ./main { play }
import ./votes
import ./wordings { Submission }

// `branch` and `wording` are positions in the scene's lists.
data Line {
  branch: Int,
  wording: Int,
  day: Int,
  is_carried: Bool,
  is_rescinding: Bool,
  is_struck: Bool = false,
}

// The wording that each branch counts toward, by the branch and the resolution.
fn clerks_slips(lines: [Line], proposals: [Proposal]) -> Map<(Int, Text), Int> {
  var slips = Map<(Int, Text), Int>()
  for line in lines.sorted_by(it => it.day) {
    if not line.is_carried or line.is_struck { continue }
    slip = (line.branch, copy proposals[line.wording].resolution_id)
    if not line.is_rescinding {
      slips[slip] = line.wording
    } else if slips.get(slip) == line.wording {
      _ = slips.swap_remove(slip)
    }
  }

  slips
}

// The clerk keeps a closed branch's slips, but leaves them out of the count.
fn clerks_counts(lines: [Line], proposals: [Proposal], is_closed: [Bool]) -> List<Int> {
  var slips = clerks_slips(lines, proposals)
  slips.retain((slip, _) => not is_closed[slip.0])
  List.filled_by(proposals.size, wording => Int(slips.values().count(it => it == wording)))
}

fn clerk_accepts(lines: [Line], proposals: [Proposal], line: Line) -> Bool {
  slips = clerks_slips(lines.filter(it => it.day <= line.day), proposals)
  not line.is_rescinding
    or slips.get((line.branch, proposals[line.wording].resolution_id)) == line.wording
}

// The numbers of the entries that the clerk would ask about, before taking `typed` as one sheet.
fn clerks_questions(lines: [Line], proposals: [Proposal], typed: [Line]) -> List<Int> {
  (before, after) = (clerks_slips(lines, proposals), clerks_slips(lines + typed, proposals))
  var last_carried = Map<Text, Int>()
  for i, line in lines {
    slip = (line.branch, copy proposals[line.wording].resolution_id)
    if before.get(slip) == after.get(slip) or line.day != typed[0].day { continue }
    if line.is_carried and not line.is_struck { last_carried[slip.1] = i + 1 }
  }

  last_carried.values()
}

test "the server counts as a clerk would" with scenarios {
  set_time_limit(5m)
  play(() => {
    office = open_office(branches_needed: 2)
    secretaries = ["Wadena", "Biggar", "Unity", "Melfort"].map(name => office.add_branch(name))
    a = secretaries[0].propose(saying("Buy cars"))
    b = secretaries[1].vary(a, saying("Lease cars"))
    c = secretaries[2].vary(b, saying("Borrow cars"))
    proposals = [a, b, c, secretaries[3].propose(saying("Dry grain"))]

    // Branches close and reopen in the last six seasons.
    season = each(0..14)
    var rng = random.new(season), lines = List<Line>(), is_closed = List.filled(4, false)
    for step in 0..80 {
      if season >= 8 and step % 5 == 4 {
        branch = rng.below(4)
        Secretary { branch_id, branch_name, .. } = secretaries[branch]
        before = clerks_counts(lines, proposals, is_closed)
        is_closed[branch] = not is_closed[branch]
        after = clerks_counts(lines, proposals, is_closed)
        if is_closed[branch] {
          named = office.client.send(Server.closures.falling_short(branch_id))
          for i, proposal in proposals {
            expect named.any(it => it.wording_id == proposal.id) == (before[i] >= 2 > after[i])
          }

          office.close_branch(branch_id)
        } else {
          office.reopen_branch(branch_id)
          office.appoint(branch_name.lower_ascii(), branch_id)
        }

        check_counts(office, proposals, after)
      }

      if step % 8 >= 6 {
        index = rng.below(lines.size)
        if lines[index].is_struck { continue }
        branch = copy lines[index].branch
        reply = secretaries[branch].client.post_call(Server.votes.strike_out(index + 1, "A slip"))
        expect reply.status() == if is_closed[branch] { 403 } else { 200 }
        lines[index].is_struck = not is_closed[branch]
      } else {
        // No two votes have the same count, so none is taken for a double entry.
        margin = rng.below(6) - 1
        var line = Line {
          branch: rng.below(4),
          wording: rng.below(4),
          day: rng.below(4) + 1,
          is_carried: margin > 0,
          is_rescinding: step % 2 == 1,
        }

        // A motion names a wording that its branch has voted on, or too few would be accepted.
        if line.is_rescinding {
          earlier = copy lines[rng.below(lines.size)]
          line = Line { ..line, branch: earlier.branch, wording: earlier.wording }
        }

        hands = hands_on("2027-02-0{line.day}", in_favour: step + 1 + margin, against: step + 1)
        (secretary, proposal) = (secretaries[line.branch], proposals[line.wording])
        asked = clerks_questions(lines, proposals, [line])
        reply = secretary.client.post_call(
          if line.is_rescinding {
            secretary.rescinding(proposal, hands, after: asked)
          } else {
            secretary.recording(proposal, hands, after: asked)
          }
        )

        if is_closed[line.branch] {
          expect reply.status() == 403
        } else if clerk_accepts(lines, proposals, line) {
          expect reply.status() == 200
          lines.push(line)
        } else {
          expect reply.contains("couldn't rescind")
        }
      }

      check_counts(office, proposals, clerks_counts(lines, proposals, is_closed))
    }
  })
}

// This tries to place every wording, so the agenda should list just those that are qualified now.
fn check_counts(office: Office, proposals: [Proposal], expected: [Int]) {
  standings = office.overview().resolutions.flat_map(it => it.standings)
  expect standings.map(it => Int(it.support.branch_ids.size)) == expected
  expect office.counts(proposals[0]) == expected[..3]

  var qualified_ids = List<Text>()
  for i, proposal in proposals {
    _ = office.client.post_call(Server.agenda.place(proposal.id))
    if expected[i] >= 2 { qualified_ids.push(proposal.id) }
  }

  expect office.agenda().items.map(it => it.wording_id).sorted() == qualified_ids.sorted()
}

// Two branches meet on three days, and send single votes, minutes and variations in any order.
test "a vote waits for its order to be confirmed just when a clerk would ask" with scenarios {
  set_time_limit(5m)
  play(() => {
    office = open_office()
    secretaries = ["Biggar", "Unity"].map(name => office.add_branch(name))
    (a, b) =
      (secretaries[0].propose(saying("Buy cars")), secretaries[1].propose(saying("Dry grain")))
    var proposals: List<Proposal> = [
      a,
      b,
      secretaries[0].vary(a, saying("Lease cars")),
      secretaries[1].vary(b, saying("Air grain")),
    ]

    var rng = random.new(each(0..12)), lines = List<Line>()
    for step in 0..60 {
      if step % 4 == 3 {
        index = rng.below(lines.size)
        if lines[index].is_struck { continue }
        secretaries[lines[index].branch].client.send(Server.votes.strike_out(index + 1, "A slip"))
        lines[index].is_struck = true
        continue
      }

      (branch, day, way) = (rng.below(2), rng.below(3) + 1, Way.all[rng.below(3)])
      var typed = List<Line>()
      for _ in 0..(if way is :minutes { rng.below(4) + 1 } else { 1 }) {
        line = Line {
          branch,
          wording: rng.below(proposals.size),
          day,
          is_carried: rng.below(5) > 0,
          is_rescinding: way is not :variation and rng.below(2) == 0,
        }

        may_rescind = clerk_accepts(lines + typed, proposals, line)
        typed.push(Line { ..line, is_rescinding: line.is_rescinding and may_rescind })
      }

      // The clerk is shown a variation as it would be if it were saved.
      (secretary, named) = (secretaries[branch], copy proposals[typed[0].wording])
      sheet = Sheet { way, typed: copy typed, step }
      var offered = copy proposals
      if way is :variation {
        offered.push(Proposal { ..named, words: saying("Buy {step} cars") })
        typed[0].wording = proposals.size
      }

      asked = clerks_questions(lines, offered, typed)
      for number in asked {
        all_others = List.filled_by(lines.size, i => i + 1).filter(it => it != number)
        for after in [List<Int>(), all_others] {
          expect sheet.send(secretary, proposals, after).contains("already has a carried vote")
        }
      }

      expect sheet.send(secretary, proposals, asked).status() == 200
      lines.extend(typed)
      proposals = offered
      if way is :variation {
        proposals[typed[0].wording].id =
          office.resolution(named).wordings.last()?.id else panic("it was added")
      }

      counts = clerks_counts(lines, proposals, [false, false])
      for i, proposal in proposals {
        shown = office.resolution(proposal).wordings.first_where(it => it.id == proposal.id)
        expect shown?.support.branch_ids.size == counts[i]
      }
    }
  })
}

type Way = single | minutes | variation

// What one form sends. A variation's line names its parent.
data Sheet { way: Way, typed: List<Line>, step: Int }

// No two votes have the same count, so none is taken for a double entry.
fn Sheet.hands(self, index: Int) -> (Int, Int) {
  against = @step * 4 + index + 1
  (if @typed[index].is_carried { against + 1 } else { against }, against)
}

fn Sheet.send(self, secretary: Secretary, proposals: [Proposal], after: [Int]) -> Reply {
  first = @typed[0]
  (held_on, named, (in_favour, against)) =
    ("2027-02-0{first.day}", proposals[first.wording], @hands(0))
  (seen, hands) = (named.seen(), hands_on(held_on, in_favour, against))
  match @way {
    :single => {
      purpose = if first.is_rescinding { Purpose.rescind } else { :adopt }
      secretary.client.post_call(
        Server.votes.record(seen, secretary.branch(), hands, purpose, after)
      )
    }
    :variation => {
      submission = Submission { words: saying("Buy {@step} cars"), minutes: hands }
      secretary.client.post_call(Server.wordings.vary(seen, secretary.branch(), submission, after))
    }
    :minutes => {
      entered = List.filled_by(@typed.size, i => {
        (proposal, (ayes, noes)) = (proposals[@typed[i].wording], @hands(i))
        if @typed[i].is_rescinding {
          rescind(proposal, ayes, noes)
        } else {
          adopt(proposal, ayes, noes)
        }
      })

      secretary.client.post_call(secretary.minuting(entered, held_on, after))
    }
  }
}
