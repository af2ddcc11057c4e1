// The words of a motion, and what makes two of them the very same.
import codec
import sha256
import unicode

pub type Title = Text
  where not tidied(it).is_empty() and it.char_count() <= 80, "Enter up to 80 characters."

pub type WordingText = Text
  where not tidied(it).is_empty() and it.char_count() <= 6_000,
    "Enter the wording, in up to 6,000 characters."

// An original's title names its resolution, and a variation's says what it changes. Only the text
// is voted on.
pub data Words { title: Title, text: WordingText }

// This changes with any edit at all, and nobody can find two edits that share one.
pub fn Words.fingerprint(self) -> Text { codec.hex(sha256.sha256("{@title.size} {@title}{@text}")) }

// A title and a text are saved as they were typed, but are only ever shown through `visible`.
pub fn Words.shown_title(self) -> Text { visible(@title) }

// For a form to start from. A part that would be left blank has no order to change, so it stays.
pub fn Words.shown(self) -> Words {
  Words {
    title: Title.of(@shown_title()) else @title,
    text: WordingText.of(visible(@text)) else @text,
  }
}

// A motion's words and marks, with one space between each. That leaves out how it was spaced and
// typeset, which a word processor or a PDF changes without being asked.
pub fn comparable(text: Str) -> Text {
  chars = spelled_out(tidied(plainly_set(text))).chars.list()
  var spaced = ""
  for i, c in chars {
    is_mark = unicode.is_punctuation_or_symbol(c) and not is_in_number(chars, i)
    spaced += if is_mark { " {c} " } else { "{c}" }
  }

  // Two hyphens are a dash. Since the spacing between them doesn't count, so is any run of dashes.
  var kept = List<Str>()
  for word in unicode.words(spaced) {
    if word != "-" or kept.last() != "-" { kept.push(word) }
  }

  kept.join(" ")
}

// "1,500" is one number, and "1, 500" is two.
// ".5" is a number too, but not in "No.5" or "Wait...5".
fn is_in_number(chars: [Char], at: Int) -> Bool {
  next = chars.get(at + 1) else return false
  previous = chars.get(at - 1) else ' '
  match chars[at] {
    ',' => previous.is_digit() and next.is_digit()
    '.' => unicode.is_digit(next) and previous != '.' and not ends_letter(previous)
    else => false
  }
}

// A letter may end in an accent that's a character of its own.
fn ends_letter(c: Char) -> Bool { unicode.is_letter(c) or unicode.mark_category(c) is not none }

// Unicode takes "œ" and "æ" for letters, and not for ligatures. A capital goes by the next letter,
// so this needs text that has been tidied.
fn spelled_out(text: Str) -> Text {
  if not ["œ", "æ", "Œ", "Æ"].any(it => text.contains(it)) { return text }
  chars = text.chars.list()
  var spelled = ""
  for i, c in chars {
    is_before_small = chars.get(i + 1) is some(next) and unicode.category(next) is :lowercase_letter
    match c {
      'œ' => spelled.add("oe")
      'æ' => spelled.add("ae")
      'Œ' => spelled.add(if is_before_small { "Oe" } else { "OE" })
      'Æ' => spelled.add(if is_before_small { "Ae" } else { "AE" })
      else => spelled.push_char(c)
    }
  }

  unicode.nfc(spelled)  // An accent may now join the "e".
}

fn plainly_set(text: Str) -> Text {
  var plain = ""
  for c in printable(text).chars {
    match c {
      '‚' | '\u{201b}' | '‹' | '›' | '\u{2bc}' => plain.push('\'')
      '„' | '\u{201f}' | '«' | '»' => plain.push('"')
      _ if is_dash(c) => plain.push('-')
      '…' | '\u{fb00}'..='\u{fb06}' => plain.add(unicode.nfkc("{c}"))  // ligatures, such as fi
      else => plain.push_char(c)
    }
  }

  plain
}

fn is_dash(c: Char) -> Bool {
  match c {
    '\u{2212}' | '\u{2d7}' | '\u{207b}' | '\u{208b}' | '\u{2796}' => true  // minus signs
    '\u{2043}' | '\u{2053}' => true  // the hyphen bullet and the swung dash
    else => unicode.category(c) is :dash_punctuation
  }
}

// A browser draws a box for a control character.
fn printable(text: Str) -> Text {
  var plain = ""
  for c in text.chars {
    match c {
      '\u{1e}' => plain.push('-')  // Word's no-break hyphen
      '\t' | '\n' | '\r' => plain.push_char(c)
      '\u{b}' | '\u{c}' | '\u{85}' => plain.push(' ')
      '\u{0}'..='\u{1f}' | '\u{7f}'..='\u{9f}' => {}  // the other control characters
      '\u{feff}' => {}  // invisible, but `unicode.words` would split a word at it
      else => plain.push_char(c)
    }
  }

  plain
}

// Leaves out the invisible characters, since most can change the order in which a browser draws the
// rest, and so make "$19" read "$91". The two joiners can't, and Persian and emoji need them.
pub fn visible(text: Str) -> Text {
  var shown = ""
  for c in printable(text).chars {
    match c {
      '\u{200c}' | '\u{200d}' => shown.push_char(c)
      '\u{fff9}'..='\u{fffc}' => {}  // a word processor's anchors for notes and pictures
      _ if unicode.is_default_ignorable(c) => {}
      else => shown.push_char(c)
    }
  }

  shown
}

// Saved titles and texts have to stay valid by this, so put anything stricter in `comparable`.
fn tidied(text: Str) -> Text {
  var plain = ""
  for c in text.chars {
    match c {
      '‘' | '’' => plain.push('\'')
      '“' | '”' => plain.push('"')
      _ if unicode.is_default_ignorable(c) => {}
      else => plain.push_char(c)
    }
  }

  unicode.words(unicode.nfc(plain)).join(" ")
}

// A short code for comparing the words on a screen with those on a printed paper. It's the same for
// two texts that are the same words.
pub fn check_code(text: Str) -> Text {
  code = codec.base32(sha256.sha256(comparable(text))[..5])
  "{code[..4]}-{code[4..]}"
}

// One for each line that isn't blank.
pub fn paragraphs(text: Str) -> List<Text> {
  text.lines()
    .map(line => unicode.words(visible(line)).join(" "))
    .filter(line => not line.is_empty())
}

// Wordings are lettered as a spreadsheet's columns are, from 1.
pub fn letter(number: Int) -> Text {
  var letters = "", rest = number
  while rest > 0 {
    letters = "{Char('A' + u8((rest - 1) % 26))}{letters}"
    rest = (rest - 1) / 26
  }

  letters
}

expect [1, 2, 26, 27, 52, 53].map(letter) == ["A", "B", "Z", "AA", "AZ", "BA"]
expect paragraphs(" One  two\r\n\n \nthree") == ["One two", "three"]
expect comparable(" the\u{a0}Pool’s\n\n“fair”\u{200b}  share ") == `the Pool ' s " fair " share`
expect comparable("cafe\u{301}") == comparable("café")
expect comparable("the Board") != comparable("the board")
expect comparable("oats, rye") != comparable("oats rye")
