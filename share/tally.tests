const three_branches: List<Text> = ["biggar", "unity", "wadena"]

fn cast(entry: Int, branch_id: Str, wording_id: Str, day: Int, in_favour: Int = 9) -> Vote {
  held_on = time.Date.of(2027, 1, day) else panic("January has no such day")
  Vote { entry, branch_id, wording_id, held_on, in_favour, against: 5 }
}

fn rescind(entry: Int, wording_id: Str, day: Int, in_favour: Int = 9) -> Vote {
  Vote { ..cast(entry, "biggar", wording_id, day, in_favour), purpose: :rescind }
}

test "a branch's support moves to the wording that it carries next, and nobody else's does" {
  votes = [cast(1, "biggar", "A", 4), cast(2, "unity", "A", 5), cast(3, "biggar", "B", 6)]
  expect supporters(votes, three_branches, "A") == ["unity"]
  expect supporters(votes, three_branches, "B") == ["biggar"]
  expect supporters(votes, three_branches, "C").is_empty()
}

test "minutes that are entered late don't undo a later decision" {
  expect backed_wording([cast(1, "biggar", "B", 20), cast(2, "biggar", "A", 4)], "biggar") == "B"
}

test "of two votes on one day, the one that was entered last counts" {
  (first, second) = (cast(1, "biggar", "A", 4), cast(2, "biggar", "B", 4))
  expect backed_wording([first, second], "biggar") == "B"
  expect backed_wording([second, first], "biggar") == "B"
}

test "a defeat or a tie moves no support, on any wording" {
  lost = cast(2, "biggar", each("A", "B"), 9, in_favour: each(0, 4, 5))
  expect backed_wording([lost], "biggar") is none
  expect backed_wording([cast(1, "biggar", "A", 4), lost], "biggar") == "A"
}

test "striking out a vote puts the branch back where it was" {
  struck = Vote { ..cast(2, "biggar", "B", 9), is_struck: true }
  expect backed_wording([cast(1, "biggar", "A", 4), struck], "biggar") == "A"
}

test "a branch that rescinds its wording counts toward none, until it carries any again" {
  votes: List<Vote> = [cast(1, "biggar", "A", 4), cast(2, "biggar", "B", 6), rescind(3, "B", 6)]
  expect backed_wording(votes, "biggar") is none

  again = each("A", "B")
  expect backed_wording(votes + [cast(4, "biggar", again, 6)], "biggar") == again
  expect backed_wording(votes + [cast(4, "biggar", again, 5)], "biggar") is none
}

test "only the branch's own later motion, carried and standing, rescinds its wording" {
  idle = each(
    rescind(2, "A", 9, in_favour: 5),
    rescind(2, "A", 3),
    rescind(2, "B", 9),
    Vote { ..rescind(2, "A", 9), is_struck: true },
    Vote { ..rescind(2, "A", 9), branch_id: "unity" },
  )

  expect backed_wording([cast(1, "biggar", "A", 4), idle], "biggar") == "A"
  expect backed_wording([idle], idle.branch_id) is none
}

// There are few branches, wordings and days, so that votes often meet and tie.
type Day = Int where 1 <= it <= 3

data Drawn { is_biggar: Bool, is_a: Bool, day: Day, purpose: Purpose, fate: Fate }
type Fate = carried | tied | struck

fn as_votes(drawn: [Drawn]) -> List<Vote> {
  List.filled_by(drawn.size, i => {
    Drawn { is_biggar, is_a, day, purpose, fate } = drawn[i]
    branch_id = if is_biggar { "biggar" } else { "unity" }
    vote =
      cast(i + 1, branch_id, if is_a { "A" } else { "B" }, day, if fate is :tied { 5 } else { 9 })
    Vote { ..vote, purpose, is_struck: fate is :struck }
  })
}

test "a motion is paired with just the vote that its branch was counting by" (drawn: [Drawn; 16]) {
  votes = as_votes(drawn)
  var expected = List<Int>()
  for motion in votes {
    if motion.purpose is :adopt or motion.is_struck or not motion.is_carried() { continue }
    undone = counted_vote(votes.filter(it => motion.is_after(it)), motion.branch_id) else continue
    if undone.wording_id == motion.wording_id { expected.extend([undone.entry, motion.entry]) }
  }

  paired = rescinded_pairs(votes)
  expect paired.size == expected.size and expected.all(it => paired.has(it))
}

test "a wording hinges on a branch only when it's one short, and that branch isn't counted yet" {
  for (needed, shortfall, hinges) in [(1, 0, false), (2, 0, false), (3, 1, true), (4, 2, false)] {
    support = Support { branch_ids: ["biggar", "unity"], needed }
    expect support.shortfall() == shortfall and support.is_qualified() == (shortfall == 0)
    expect support.hinges_on("wadena") == hinges and not support.hinges_on("unity")
    expect support.has_none_to_spare() == (needed == 2)
  }
}
