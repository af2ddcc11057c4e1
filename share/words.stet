// A wording's title and text. They're saved as they were typed, and three jobs are done on them.
// - Validating says what may be saved. It can't get stricter, or saved rows wouldn't be read.
// - Comparing says which texts are the same words. A change to any of its answers changes check
//   codes that have been printed, and may make twins of saved wordings or branches.
// - Showing says what reaches the screen. It can change without spoiling saved rows or codes.
import codec
import sha256
import unicode

// An original's title names its resolution, and a variation's says what it changes. Only the text
// is voted on.
pub data Words { title: Title, text: WordingText }

// This changes with any edit at all, and nobody can find two edits that share one. Unsent minutes
// hold these, so their lines would be taken for edited if it were worked out in another way.
pub fn Words.fingerprint(self) -> Text { codec.hex(sha256.sha256("{@title.size} {@title}{@text}")) }

// Wordings are lettered as a spreadsheet's columns are, from 1.
pub fn letter(number: Int) -> Text {
  var letters = "", rest = number
  while rest > 0 {
    letters = "{Char('A' + u8((rest - 1) % 26))}{letters}"
    rest = (rest - 1) / 26
  }

  letters
}

expect [1, 2, 26, 27, 52, 53].map(letter) == ["A", "B", "Z", "AA", "AZ", "BA"]

// ## Invisible characters

// Each job has a column, which says whether it keeps them. Most can change the order in which a
// browser draws the rest, and so make "$19" read "$91". The two joiners can't, and Persian and
// emoji need them. Anchors are a word processor's, for notes and pictures. They're compared only
// so that printed check codes stay right.
table Invisible | is_content: Bool | is_compared: Bool | is_shown: Bool {
  control       | true             | false             | false
  anchor        | true             | true              | false
  joiner        | false            | false             | true
  ignorable     | false            | false             | false
}

fn invisible_kind(c: Char) -> Invisible? {
  match c {
    '\t' | '\n' | '\r' => none
    '\u{0}'..='\u{1f}' | '\u{7f}'..='\u{9f}' => :control
    '\u{fff9}'..='\u{fffc}' => :anchor
    '\u{200c}' | '\u{200d}' => :joiner
    else => if unicode.is_default_ignorable(c) { :ignorable } else { none }
  }
}

// Comparing and showing both begin with this, so a change to it can change check codes.
fn without_invisible(text: Str, keeps: fn(Invisible) -> Bool) -> Text {
  var kept = ""
  for c in text.chars {
    match c {
      '\u{1e}' => kept.push('-')                      // Word's no-break hyphen
      '\u{b}' | '\u{c}' | '\u{85}' => kept.push(' ')  // other kinds of line break
      _ if invisible_kind(c) is some(kind) and not keeps(kind) => {}
      else => kept.push_char(c)
    }
  }

  kept
}

// ## Validating

pub type Title = Text where has_content(it) and it.char_count() <= 80, "Enter up to 80 characters."

pub type WordingText = Text
  where has_content(it) and it.char_count() <= 6_000,
    "Enter the wording, in up to 6,000 characters."

fn has_content(text: Str) -> Bool {
  text.chars.any(c => not c.is_space() and invisible_kind(c)?.is_content != false)
}

// ## Comparing

// A text's words and marks, with one space between each. That leaves out how it was spaced and
// typeset, which a word processor or a PDF changes without being asked. Each step needs the one
// before it, so their order matters too.
pub fn comparable(text: Str) -> Text {
  kept = without_invisible(text, kind => kind.is_compared)
  comparable_spacing(comparable_letters(comparable_marks(kept)))
}

// A short code for comparing the words on a screen with those on a printed paper. It's the same for
// two texts that are the same words.
pub fn check_code(text: Str) -> Text {
  code = codec.base32(sha256.sha256(comparable(text))[..5])
  "{code[..4]}-{code[4..]}"
}

// Writes quotation marks, dashes and ellipses as a typewriter would.
fn comparable_marks(text: Str) -> Text {
  var plain = ""
  for c in text.chars {
    match c {
      '‘' | '’' | '‚' | '\u{201b}' | '‹' | '›' | '\u{2bc}' => plain.push('\'')
      '“' | '”' | '„' | '\u{201f}' | '«' | '»' => plain.push('"')
      '…' => plain.add("...")
      _ if is_dash(c) => plain.push('-')
      else => plain.push_char(c)
    }
  }

  plain
}

fn is_dash(c: Char) -> Bool {
  match c {
    '\u{2212}' | '\u{2d7}' | '\u{207b}' | '\u{208b}' | '\u{2796}' => true  // minus signs
    '\u{2043}' | '\u{2053}' => true  // the hyphen bullet and the swung dash
    else => unicode.category(c) is :dash_punctuation
  }
}

// Joins accents to their letters, and then splits ligatures. So "ǽ" stays whole however it's typed.
fn comparable_letters(text: Str) -> Text {
  joined = unicode.nfc(text)
  if not joined.chars.any(c => split_ligature(c, none) is not none) { return joined }
  chars = joined.chars.list()
  var split = ""
  for i, c in chars {
    if split_ligature(c, chars.get(i + 1)) is some(letters) {
      split.add(letters)
    } else {
      split.push_char(c)
    }
  }

  unicode.nfc(split)  // An accent may now join the last of a ligature's letters.
}

// Unicode takes "œ" and "æ" for letters, and not for ligatures. A capital goes by the next letter.
fn split_ligature(c: Char, next: Char?) -> Text? {
  is_before_small = next is some(following) and unicode.category(following) is :lowercase_letter
  match c {
    'œ' => "oe"
    'æ' => "ae"
    'Œ' => if is_before_small { "Oe" } else { "OE" }
    'Æ' => if is_before_small { "Ae" } else { "AE" }
    '\u{fb00}'..='\u{fb06}' => unicode.nfkc("{c}")  // fi and the rest of its kind
    else => none
  }
}

// Puts one space between each word or mark and the next.
fn comparable_spacing(text: Str) -> Text {
  chars = text.chars.list()
  var spaced = ""
  for i, c in chars {
    is_mark = unicode.is_punctuation_or_symbol(c) and not is_in_number(chars, i)
    spaced += if is_mark { " {c} " } else { "{c}" }
  }

  // Two hyphens are a dash. Since the spacing between them doesn't count, so is any run of dashes.
  var kept = List<Str>()
  for word in unicode.words(spaced) {
    if word != "-" or kept.last() != "-" { kept.push(word) }
  }

  kept.join(" ")
}

// "1,500" is one number, and "1, 500" is two.
// ".5" is a number too, but not in "No.5" or "Wait...5".
fn is_in_number(chars: [Char], at: Int) -> Bool {
  next = chars.get(at + 1) else return false
  previous = chars.get(at - 1) else ' '
  match chars[at] {
    ',' => previous.is_digit() and next.is_digit()
    '.' => unicode.is_digit(next) and previous != '.' and not ends_letter(previous)
    else => false
  }
}

// A letter may end in an accent that's a character of its own.
fn ends_letter(c: Char) -> Bool { unicode.is_letter(c) or unicode.mark_category(c) is not none }

expect comparable(" the\u{a0}Pool’s\n\n“fair”\u{200b}  share ") == `the Pool ' s " fair " share`
expect comparable("cafe\u{301}") == comparable("café")
expect comparable("the Board") != comparable("the board")
expect comparable("oats, rye") != comparable("oats rye")

// ## Showing

// A title or a text reaches the screen only through this.
pub fn for_showing(text: Str) -> Text { without_invisible(text, kind => kind.is_shown) }

pub fn Words.shown_title(self) -> Text { for_showing(@title) }

// For a form to start from. A part that would be left blank has no order to change, so it stays.
pub fn Words.shown(self) -> Words {
  Words {
    title: Title.of(@shown_title()) else @title,
    text: WordingText.of(for_showing(@text)) else @text,
  }
}

// One for each line that isn't blank.
pub fn paragraphs(text: Str) -> List<Text> {
  text.lines()
    .map(line => unicode.words(for_showing(line)).join(" "))
    .filter(line => not line.is_empty())
}

// Whether it has only spaces and invisible characters, though an anchor counts as something here.
pub fn shows_nothing(text: Str) -> Bool {
  unicode.trim(without_invisible(text, kind => kind is :anchor)).is_empty()
}

expect paragraphs(" One  two\r\n\n \nthree") == ["One two", "three"]
