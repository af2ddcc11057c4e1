// One wording is typed out twice, with whatever a keyboard or a word processor might add to it.

table Gap     | text: Str {
  space       | " "
  spaces      | "   "
  tab         | "\t"
  new_line    | "\r\n"
  soft_return | "\u{b}"
  no_break    | "\u{a0}"
  narrow      | "\u{202f}"
  paragraph   | "\u{2029}"
}

table Unseen      | text: Str {
  nothing_unseen  | ""
  zero_width      | "\u{200b}"
  soft_hyphen     | "\u{ad}"
  optional_hyphen | "\u{1f}"
  byte_order_mark | "\u{feff}"
  null            | "\u{0}"
  delete          | "\u{7f}"
}

table Quotes | opening: Str | closing: Str {
  straight   | "\""         | "\""
  curly      | "“"          | "”"
  low        | "„"          | "“"
  angled     | "«"          | "»"
  french     | "«\u{a0}"    | "\u{a0}»"
}

table Token       | typed: Str   | typeset: Str   | is_mark: Bool {
  oats            | "oats"       | "oats"         | false
  board           | "Board"      | "Board"        | false
  flax            | "flax"       | "\u{fb02}ax"   | false
  profit          | "profit"     | "pro\u{fb01}t" | false
  tariff          | "tariff"     | "tari\u{fb00}" | false
  office          | "office"     | "o\u{fb03}ce"  | false
  beef            | "boeuf"      | "bœuf"         | false
  eggs            | "Oeufs"      | "Œufs"         | false
  loud_beef       | "BOEUF"      | "BŒUF"         | false
  formulae        | "formulae"   | "formulæ"      | false
  aegis           | "Aegis"      | "Ægis"         | false
  loud_formulae   | "FORMULAE"   | "FORMULÆ"      | false
  before_ligature | "Aefi"       | "Æ\u{fb01}"    | false
  before_accent   | "Oeé"        | "Œe\u{301}"    | false
  accented        | "oé"         | "œ\u{301}"     | false
  wheat           | "blé"        | "ble\u{301}"   | false
  tonnes          | "No1,500.5t" | "No1,500.5t"   | false
  comma           | ","          | ","            | true
  dollar          | "$"          | "$"            | true
  apostrophe      | "'"          | "\u{2bc}"      | true
  hyphen          | "-"          | "\u{2010}"     | true
  no_break_hyphen | "-"          | "\u{2011}"     | true
  word_hyphen     | "-"          | "\u{1e}"       | true
  two_hyphens     | "-"          | "--"           | true
  en_dash         | "-"          | "–"            | true
  em_dash         | "-"          | "—"            | true
  minus           | "-"          | "\u{2212}"     | true
  ellipsis        | ". . ."      | "…"            | true
}

// `is_tight` leaves out the gap that follows, if there's a mark on either side of it.
data Word {
  token: Token,
  is_quoted: Bool,
  is_tight: Bool,
  gap: Gap,
  unseen: Unseen,
  quotes: Quotes,
}

fn Word.has_marks(self) -> Bool { @token.is_mark or @is_quoted }

fn plainly(wording: [Word]) -> Text {
  var text = wording
    .map(it => if it.is_quoted { "\" {it.token.typed} \"" } else { "{it.token.typed}" })
    .join(" ")
  while text.contains("- -") { text = text.replace("- -", "-") }
  text
}

fn as_pasted(wording: [Word]) -> Text {
  var text = ""
  for i, word in wording {
    Word { token, is_quoted, is_tight, gap, unseen, quotes } = word
    var spelled = ""
    for c in token.typeset.chars { spelled += "{c}{unseen.text}" }
    text += if is_quoted { "{quotes.opening}{spelled}{quotes.closing}" } else { spelled }
    is_beside_mark = word.has_marks() or wording.get(i + 1)?.has_marks() == true
    if not (is_tight and is_beside_mark) { text += "{gap.text}{unseen.text}" }
  }

  text
}

test "however a wording is spaced and typeset, just its words and marks are compared" (
  wording: List<Word>,
) {
  expect comparable(as_pasted(wording)) == plainly(wording)
}

// A word processor's anchors for notes and pictures. Chromium draws nothing for them.
const anchors = "\u{fff9}\u{fffa}\u{fffb}\u{fffc}"

test "a wording is shown in the very words that were saved, with no control character" (
  wording: List<Word>,
  anything: Text,
) {
  text = as_pasted(wording) + anything
  shown = paragraphs(text).join(" ")

  // These aren't shown, since they can change the order, but are compared so that no code changes.
  var expected = text
  for anchor in anchors.chars { expected = expected.replace("{anchor}", "") }
  expect comparable(shown) == comparable(expected)
  expect shown.chars.all(c => unicode.category(c) is not :control)
}

test "a control character, or French quotation marks, don't make a second wording" {
  expect comparable("ele\u{1f}vator") == "elevator"
  expect comparable("une part « juste »") == comparable("une part “juste”")
  expect comparable("‹ juste › ‚fair‘") == "' juste ' ' fair '"
}

test "nor does a space beside a punctuation mark, or a character that looks like the plain ones" {
  (pasted, typed) = each(
    ("the co-\noperative", "the co-operative"),
    ("RESOLVED\u{a0}: oats,rye", "RESOLVED: oats, rye"),
    ("No.1 wheat at $ 300", "No. 1 wheat at $300"),
    ("a »fair« share", `a "fair" share`),
    ("co\u{2011}op, 1\u{1e}2 days", "co-op, 1-2 days"),
    ("the Pool\u{2bc}s pro\u{fb01}t…", "the Pool's profit..."),
  )

  expect comparable(pasted) == comparable(typed)
}

test "a hyphen or a space that changes a number makes a second wording" {
  (one, other) = each(("1\u{1e}2 days", "12 days"), ("bins 1, 500", "bins 1,500"), ("2. 5", "2.5"))
  expect comparable(one) != comparable(other)
}

test "a full stop that begins a number is part of it, and one that ends a word isn't" {
  expect check_code("Set the levy as follows. 5% of sales.") == "H2UF-UEJI"
  expect check_code("Set the levy as follows .5% of sales.") != "H2UF-UEJI"
  expect comparable("Pay $.50.") != comparable("Pay $. 50.")
  for (one, other) in [
    ("Pay $.50.", "Pay $ .50."),
    ("Grade No.5 wheat.", "Grade No. 5 wheat."),
    ("Wait...5 days.", "Wait… 5 days."),
    ("Grade Nq\u{301}.5", "Grade Nq\u{301}. 5"),
    ("Pay $.\u{200b}50.", "Pay $.50."),
  ] {
    expect comparable(one) == comparable(other)
  }
}

test "œ and æ are the same as their two letters, and their capitals go by the next letter" {
  expect check_code(
    each("Que la coopérative achète du boeuf.", "Que la coopérative achète du bœuf.")
  ) == "VV2H-KV7Z"
  for (one, other) in [("Œufs", "Oeufs"), ("BŒUF", "BOEUF"), ("Cæsar", "Caesar")] {
    expect comparable(one) == comparable(other)
  }

  expect comparable("Œufs") != comparable("œufs")
}

test "a word processor's hyphens are shown as it would show them" {
  expect paragraphs("1\u{1e}2 days at the ele\u{1f}vator") == ["1-2 days at the elevator"]
}

fn all_with(property: Str) -> List<Char> {
  ranges = unicode.property_ranges(property) else panic("that's a property")
  var chars = List<Char>()
  for range in ranges.chunks(2) {
    for code in range[0]..=range[1] { chars.push(Char.of(code) else panic("that's a character")) }
  }

  chars
}

// A browser ignores the two joiners when it puts text in order.
test "no invisible character is shown, apart from the joiners" {
  for c in all_with("Default_Ignorable_Code_Point") + anchors.chars.list() {
    kept = if c is '\u{200c}' | '\u{200d}' { "{c}" } else { "" }
    expect paragraphs("pay {c}$1{c}9\nnow{c}") == ["pay {kept}$1{kept}9", "now{kept}"]
  }
}

test "whatever Unicode calls a dash is compared as a hyphen, and is shown as it was typed" {
  dashes = all_with("Dash")
  expect dashes.has('-') and dashes.has('—') and dashes.has('\u{2212}')
  for dash in dashes {
    expect comparable("1{dash}2 days") == "1 - 2 days"
    expect paragraphs("1{dash}2 days") == ["1{dash}2 days"]
  }
}

test "another mark in place of a dash, or a letter that only looks alike, makes a second wording" {
  other = each("co op", "coop", "co_op", "co~op", "co/op", "co-,-op", "c\u{43e}-op")
  expect comparable(other) != comparable("co-op")
}

// Papers that have been printed go out of date if this answer changes.
test "a check code changes with the words, and not with how they're set" {
  expect check_code(each("Buy 500 cars.", " Buy  500\ncars .")) == "UF22-2CTI"
  expect check_code(each("Buy 600 cars.", "buy 500 cars.", "Buy 500 cars")) != "UF22-2CTI"
}

test "the codes on printed papers stay as they are, whichever step a text goes through" {
  (text, code) = each(
    ("« Le “bœuf” » ‹ d‘ici’ ›", "FKNL-WMEA"),
    ("1–2 days — or\u{1e}more…", "KWL3-VBJ7"),
    ("ŒUFS, Œufs, pro\u{fb01}t, formulæ\u{301}", "UB6R-AWLL"),
    ("ble\u{301} a\u{200d}\u{301} \u{fffc} 1,500.5 .5%", "CB2Q-V3YI"),
  )

  expect check_code(text) == code
}

// The store wouldn't open on a saved title or text that had stopped being valid.
test "any one character makes a title or a text, unless it's a space or Unicode ignores it" {
  set_time_limit(2m)
  for code in 0..=0x10ffff {
    c = Char.of(code) else continue
    is_valid = not c.is_space() and not unicode.is_default_ignorable(c)
    expect (Title.of(" {c}") is not none) == is_valid
    expect (WordingText.of("{c}\u{200b}") is not none) == is_valid
  }
}

// ## Spacing and amounts

// The numbers that someone would read out. A full stop that comes between a word and a digit ends
// the word, as in "No.5", and several make an ellipsis.
fn amounts(text: Str) -> List<Text> {
  pieces = text.split('.').list()
  var marked = ""
  for i, piece in pieces {
    is_point = i > 0
      and piece.chars.list().first()?.is_digit() == true
      and not pieces[i - 1].ends_with("é")
      and not (i > 1 and pieces[i - 1].is_empty())
    marked += if is_point { "." } else { " " }
    marked += piece.replace("é", " ").replace("$", " ")
  }

  unicode.words(marked).map(it => Text(it))
}

test "a space beside a mark makes different words just when it changes an amount" {
  var texts: List<Text> = [""]
  for _ in 0..5 {
    texts = texts.flat_map(text => ["é", "5", ".", "$", " "].map(it => "{text}{it}"))
  }

  for text in texts {
    for at, c in text.bytes {
      if c is not '.' | '$' { continue }
      for gap in [at, at + 1] {
        spaced = "{text[..gap]} {text[gap..]}"
        expect (comparable(spaced) == comparable(text)) == (amounts(spaced) == amounts(text))
      }
    }
  }
}
