// One motion is typed out twice, with whatever a keyboard or a word processor might add to it.

table Gap     | text: Str {
  space       | " "
  spaces      | "   "
  tab         | "\t"
  new_line    | "\r\n"
  soft_return | "\u{b}"
  no_break    | "\u{a0}"
  narrow      | "\u{202f}"
  paragraph   | "\u{2029}"
}

table Unseen      | text: Str {
  nothing_unseen  | ""
  zero_width      | "\u{200b}"
  soft_hyphen     | "\u{ad}"
  optional_hyphen | "\u{1f}"
  byte_order_mark | "\u{feff}"
  null            | "\u{0}"
  delete          | "\u{7f}"
}

table Quotes | opening: Str | closing: Str {
  straight   | "\""         | "\""
  curly      | "“"          | "”"
  low        | "„"          | "“"
  angled     | "«"          | "»"
  french     | "«\u{a0}"    | "\u{a0}»"
}

data Word { letters: Letters, is_quoted: Bool, gap: Gap, unseen: Unseen, quotes: Quotes }
type Letters = oats | rye | flax

fn plainly(motion: [Word]) -> Text {
  motion
    .map(it => if it.is_quoted { "\"{it.letters.name}\"" } else { "{it.letters.name}" })
    .join(" ")
}

fn as_pasted(motion: [Word]) -> Text {
  var text = ""
  for Word { letters, is_quoted, gap, unseen, quotes } in motion {
    spelled = "{letters.name[..2]}{unseen.text}{letters.name[2..]}"
    text += if is_quoted { "{quotes.opening}{spelled}{quotes.closing}" } else { spelled }
    text += "{gap.text}{unseen.text}"
  }

  text
}

test "spacing, invisible characters and the style of quotation marks are all that's left out" (
  motion: List<Word>,
) {
  expect comparable(as_pasted(motion)) == plainly(motion)
}

test "a control character, or French quotation marks, don't make a second wording" {
  expect comparable("ele\u{1f}vator") == "elevator"
  expect comparable("une part « juste »") == comparable("une part “juste”")
  expect comparable("‹ juste › ‚fair‘") == "'juste' 'fair'"
}

test "nor does a space beside a punctuation mark, or a character that looks like the plain ones" {
  (pasted, typed) = each(
    ("the co-\noperative", "the co-operative"),
    ("RESOLVED\u{a0}: oats,rye", "RESOLVED: oats, rye"),
    ("No.1 wheat at $ 300", "No. 1 wheat at $300"),
    ("a »fair« share", `a "fair" share`),
    ("co\u{2011}op, 1\u{1e}2 days", "co-op, 1-2 days"),
    ("the Pool\u{2bc}s pro\u{fb01}t…", "the Pool's profit..."),
  )

  expect comparable(pasted) == comparable(typed)
}

test "a hyphen or a space that changes a number makes a second wording" {
  (one, other) = each(("1\u{1e}2 days", "12 days"), ("bins 1, 500", "bins 1,500"), ("2. 5", "2.5"))
  expect comparable(one) != comparable(other)
}
