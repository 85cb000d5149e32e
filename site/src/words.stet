// Splits English text into words as they look, in a form that ignores case, accents, hyphens and
// plurals.
import text_search
import unicode
import ./glyphs
import ./prose
import ./story { Span }

// What stands between two words. A `dash` has a space on each side, or is "--" or an ellipsis.
pub type Joint = plain | hyphen | dash | blank_line

pub data Word {
  span: Span,
  lower: Text,
  stem: Text,           // `lower` without its plural ending.
  follows_stop: Bool,   // Whether a sentence may end just before it.
  follows_pause: Bool,  // Whether a clause may.
  joint: Joint,         // To the word before it.
}

// This is a guess from its ending alone.
pub fn Word.looks_plural(self) -> Bool {
  @lower.ends_with("men")
    or (@lower.ends_with("s") and not ["ss", "us", "is"].any(it => @lower.ends_with(it)))
}

// A word runs through unseen characters, but doesn't begin or end with one. The rest of the text
// isn't read once there are `most` words.
pub fn split(text: Str, most: Size = Size.max_items()) -> List<Word> {
  var words = List<Word>(), start: Size? = none
  for (at, c) in unicode.char_indices(text) {
    if is_letter(c) {
      if start is none { start = at }
    } else if not glyphs.is_unseen(c) and start.take() is some(from) {
      add_word(edit words, text, Span { start: from, end: at })
      if words.size == most { break }
    }
  }

  if start is some(from) {
    add_word(edit words, text, Span { start: from, end: text.size })
  }

  words
}

// The words in part of a text, with their places in the whole of it.
pub fn within(text: Str, span: Span) -> List<Word> {
  split(span.of(text)).map(word => Word { ..word, span: word.span.shifted(span.start) })
}

pub spec fn is_plain_letter(byte: u8) -> Bool { byte is 'a'..='z' | 'A'..='Z' | '0'..='9' }

pub fn has_any(text: Str) -> Bool {
  claim every byte in text.bytes {
    if is_plain_letter(byte) { result }
  }

  not unicode.split_prefix_where(text, c => not is_letter(c)).1.is_empty()
}

fn is_letter(c: Char) -> Bool {
  if Int(c) < 128 { c is 'a'..='z' | 'A'..='Z' | '0'..='9' } else { unicode.is_word_char(c) }
}

const clause_marks: List<Text> = [",", ";", ":", "(", ")", "—"]

fn add_word(edit words: List<Word>, text: Str, run: Span) {
  span = Span { ..run, end: run.start + glyphs.trim_end(run.of(text)).size }
  gap = glyphs.as_seen(text[(words.last()?.span.end else 0)..span.start])
  follows_stop = gap.size > 1 and gap.bytes.any(c => c is '.' | '!' | '?')
  follows_pause = follows_stop or (gap.size > 1 and clause_marks.any(mark => gap.contains(mark)))
  lower = fold(span.of(text))
  joint = joint_of(gap)
  words.push(Word { span, stem: singular(lower), lower, follows_stop, follows_pause, joint })
}

fn joint_of(gap: Str) -> Joint {
  if gap == " " { return :plain }
  if prose.has_blank_line(gap) { return :blank_line }
  parts = unicode.split_where(gap, c => c.is_space())
  is_spaced = parts.size > 2
    and parts[1..parts.size - 1].any(part => not part.is_empty() and part.chars.all(is_dash))
  if is_spaced or gap.contains("--") or gap.contains("…") or parts.join("").contains("...") {
    return :dash
  }

  if gap.chars.any(is_dash) { :hyphen } else { :plain }
}

fn is_dash(c: Char) -> Bool { c is '-' | '\u{2010}'..='\u{2015}' | '−' }

fn fold(word: Str) -> Text {
  if word.bytes.all(c => c < 128) { return word.lower_ascii() }
  var plain = ""
  for c in unicode.nfd(unicode.lower(glyphs.as_seen(word))).chars {
    if not (0x300 <= Int(c) <= 0x36f) { plain.push_char(c) }
  }

  plain
}

const endings_that_take_es: List<Text> = ["ss", "sh", "ch", "x"]

// This needn't be good English. It only has to give a word and its plural the same answer.
fn singular(word: Str) -> Text {
  if word.size <= 3 or word.ends_with("ss") { return word }
  if word.strip_suffix("ies") is some(root) { return "{root}y" }
  if word.strip_suffix("ie") is some(root) { return "{root}y" }
  if word.strip_suffix("men") is some(root) { return "{root}man" }
  if word.strip_suffix("es") is some(root) and takes_es(root) { return root }
  word.trim_suffix("s")
}

fn takes_es(word: Str) -> Bool { endings_that_take_es.any(ending => word.ends_with(ending)) }

// `singular` doesn't know these, and has to stay as it is, since wordings are saved with its keys.
const irregular_endings: List<(Text, Text)> = [
  ("person", "people"),
  ("wife", "wives"),
  ("child", "children"),
  ("us", "uses"),
]

// A phrase's plural, if that has another key.
fn irregular_plural(phrase: Str) -> Text? {
  if ends_in_two_initials(phrase) { return "{phrase}s" }
  for (one, several) in irregular_endings {
    if phrase.strip_suffix(one) is some(start) { return "{start}{several}" }
  }

  none
}

// Undoes `irregular_plural`, except for an ending alone, since "people" may name a department.
pub fn irregular_singular(phrase: Str) -> Text? {
  if phrase.strip_suffix("s") is some(start) and ends_in_two_initials(start) { return start }
  for (one, several) in irregular_endings {
    if phrase.strip_suffix(several) is some(start) and not start.is_empty() {
      return "{start}{one}"
    }
  }

  none
}

// The other number of a phrase, if that has another key.
pub fn variants(phrase: Str) -> List<Text> {
  [irregular_plural(phrase), irregular_singular(phrase)].filter_map(it => it)
}

fn ends_in_two_initials(phrase: Str) -> Bool {
  (_, capitals) = unicode.split_suffix_where(phrase, c => c is 'A'..='Z')
  capitals.size == 2
}

pub fn plural(phrase: Str) -> Text {
  if irregular_plural(phrase) is some(several) { return several }
  if takes_es(phrase) { return "{phrase}es" }
  if phrase.strip_suffix("y") is some(root) and not "aeiou".has(root.bytes.last() else 'a') {
    return "{root}ies"
  }

  if phrase.ends_with("s") { phrase } else { "{phrase}s" }
}

// Two phrases with the same key are the same phrase. The key is empty if there are no words.
pub fn key(phrase: Str) -> Text { split(phrase).map(word => word.stem).join(" ") }

// Whether a list of choices shows a label, once something has been typed in its field.
pub fn is_found_by(label: Str, typed: Str) -> Bool {
  text_search.contains(glyphs.as_seen(label), glyphs.as_seen(typed))
}

// What a key leaves out that can change a phrase's meaning, as in "<5 years" or "C++".
pub fn signs(phrase: Str) -> Text {
  var found = ""
  for c in phrase.chars {
    if c is '<' | '>' | '≤' | '≥' | '=' | '+' | '#' { found.push_char(c) }
  }

  found
}

// A story says "a manager" in one place and "the manager" in another, so phrases have no article.
pub fn without_article(phrase: Str) -> Text {
  trimmed = unicode.trim(phrase)
  (start, some(rest)) = glyphs.trim_start(trimmed).cut(' ') else return trimmed
  first = glyphs.as_seen(start)

  // A capital A may be a name, as in "A wing".
  if first == "a" or first.lower_ascii() is "an" | "the" { rest.trim() } else { trimmed }
}

// What to look for in a story, for one of a column's phrases. The A of "A manager" is an article.
// It's part of the name in "A wing", if another wing has another letter.
pub fn name(entered: Str, column: [Text]) -> Text {
  phrase = Text(glyphs.as_seen(entered).trim())
  rest = phrase.strip_prefix("A ") else return phrase
  has_sibling = column.map(it => glyphs.as_seen(it)).any(it => {
    (letter, others) = it.trim().cut(' ')
    letter.size == 1 and letter != "A" and key(others else "") == key(rest)
  })

  if has_sibling or not has_any(rest.first_chars(1)) { phrase } else { rest }
}
