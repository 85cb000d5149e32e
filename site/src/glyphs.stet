// Reads text as it looks. What's pasted from a web page or a PDF has characters that don't show,
// and ligatures that show as several letters.
import unicode
import ./story { Span }

// It's none for a character that looks like what it is. The first row has the soft hyphen, the
// zero-width space and the word joiner.
table look(c: Char) -> Str? {
  '\u{ad}' or '\u{200b}' or '\u{2060}' => ""
  'ﬀ'                                  => "ff"
  'ﬁ'                                  => "fi"
  'ﬂ'                                  => "fl"
  'ﬃ'                                  => "ffi"
  'ﬄ'                                  => "ffl"
  'ﬅ' or 'ﬆ'                           => "st"
  else                                 => none
}

pub fn is_unseen(c: Char) -> Bool { look(c) == "" }

pub fn is_in_word(c: Char) -> Bool { unicode.is_word_char(c) or is_unseen(c) }

pub fn is_as_seen(text: Str) -> Bool { text.chars.all(c => look(c) is none) }

pub fn as_seen(text: Str) -> Text {
  if is_as_seen(text) { return text }
  var seen = ""
  for c in text.chars {
    if look(c) is some(letters) { seen.add(letters) } else { seen.push_char(c) }
  }

  seen
}

pub fn with_spaces_for_unseen(text: Str) -> Text { unicode.split_where(text, is_unseen).join(" ") }

pub fn skip_unseen(text: Str) -> Str { unicode.split_prefix_where(text, is_unseen).1 }

// Where the first character that shows is.
pub fn first_letter(text: Str) -> Span {
  claim result.end <= text.size

  start = unicode.split_prefix_where(text, is_unseen).0.size
  Span { start, end: start + text[start..].first_chars(1).size }
}

// These two drop blanks, and the unseen characters among them.
pub fn trim_start(text: Str) -> Str { unicode.split_prefix_where(text, is_space_or_unseen).1 }

pub fn trim_end(text: Str) -> Str { unicode.split_suffix_where(text, is_space_or_unseen).0 }

pub fn shows_nothing(text: Str) -> Bool { trim_start(text).is_empty() }

fn is_space_or_unseen(c: Char) -> Bool { c.is_space() or is_unseen(c) }

// Widens a span over the unseen characters on each side.
pub fn widened(text: Str, span: Span) -> Span {
  require span.lies_in(text)
  claim result.contains(span) and result.lies_in(text)
  tested claim every c in text[result.start..span.start].chars { is_unseen(c) }
  tested claim every c in text[span.end..result.end].chars { is_unseen(c) }

  (_, before) = unicode.split_suffix_where(text[..span.start], is_unseen)
  (after, _) = unicode.split_prefix_where(text[span.end..], is_unseen)
  Span { start: span.start - before.size, end: span.end + after.size }
}
