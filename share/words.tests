// One motion is typed out twice, with whatever a keyboard or a word processor might add to it.

table Gap     | text: Str {
  space       | " "
  spaces      | "   "
  tab         | "\t"
  new_line    | "\r\n"
  soft_return | "\u{b}"
  no_break    | "\u{a0}"
  narrow      | "\u{202f}"
  paragraph   | "\u{2029}"
}

table Unseen      | text: Str {
  nothing_unseen  | ""
  zero_width      | "\u{200b}"
  soft_hyphen     | "\u{ad}"
  optional_hyphen | "\u{1f}"
  byte_order_mark | "\u{feff}"
  null            | "\u{0}"
  delete          | "\u{7f}"
}

table Quotes | opening: Str | closing: Str {
  straight   | "\""         | "\""
  curly      | "“"          | "”"
  low        | "„"          | "“"
  angled     | "«"          | "»"
  french     | "«\u{a0}"    | "\u{a0}»"
}

data Word { letters: Letters, is_quoted: Bool, gap: Gap, unseen: Unseen, quotes: Quotes }
type Letters = oats | rye | flax

fn plainly(motion: [Word]) -> Text {
  motion
    .map(it => if it.is_quoted { "\"{it.letters.name}\"" } else { "{it.letters.name}" })
    .join(" ")
}

fn as_pasted(motion: [Word]) -> Text {
  var text = ""
  for Word { letters, is_quoted, gap, unseen, quotes } in motion {
    spelled = "{letters.name[..2]}{unseen.text}{letters.name[2..]}"
    text += if is_quoted { "{quotes.opening}{spelled}{quotes.closing}" } else { spelled }
    text += "{gap.text}{unseen.text}"
  }

  text
}

test "spacing, invisible characters and the style of quotation marks are all that's left out" (
  motion: List<Word>,
) {
  expect comparable(as_pasted(motion)) == plainly(motion)
}

test "a control character, or French quotation marks, don't make a second wording" {
  expect comparable("ele\u{1f}vator") == "elevator"
  expect comparable("une part « juste »") == comparable("une part “juste”")
  expect comparable("‹ juste › ‚fair‘") == "'juste' 'fair'"
}
