// Finds the paragraph or the sentence round a place in a text.
import unicode
import ./glyphs
import ./story { Span }

pub fn paragraph_at(text: Str, at: Size) -> Span {
  claim result.start <= at <= result.end <= text.size
  claim every i in result.start..result.end { text[i] != '\n' }

  start = if text.bytes[..at].find_last('\n') is some(found) { found + 1 } else { 0 }
  end = if text.bytes[at..].find('\n') is some(found) { at + found } else { text.size }
  Span { start, end }
}

// Whether there's a line of only blanks between two of a text's line breaks.
pub fn has_blank_line(text: Str) -> Bool {
  lines = text.split('\n').list()
  lines.size > 2 and lines[1..lines.size - 1].any(line => glyphs.trim_start(line).is_empty())
}

// A caret just after a sentence, or in the spaces that follow, is still in it.
pub fn sentence_at(text: Str, at: Size) -> Span {
  claim paragraph_at(text, at).contains(result)

  paragraph = paragraph_at(text, at)
  var start = at - glyphs.skip_unseen(text[paragraph.start..at]).size
  loop {
    length = first_sentence_size(text[start..paragraph.end])
    next = paragraph.end - glyphs.trim_start(text[start + length..paragraph.end]).size
    if at < next or next == paragraph.end { return Span { start, end: start + length } }
    start = next
  }
}

// The selected words, or the caret's sentence if nothing is selected. It's none if that's blank.
pub fn passage_at(text: Str, selection: Span) -> Span? {
  if not selection.lies_in(text) { return none }
  span = if selection.size() == 0 { sentence_at(text, selection.start) } else { selection }
  chosen = span.of(text)
  if chosen.is_blank() { return none }
  Span { start: span.end - chosen.trim_start().size, end: span.start + chosen.trim_end().size }
}

// Widens a span over the spaces and line breaks on each side.
pub fn with_blanks(text: Str, span: Span) -> Span {
  claim result.contains(span) and result.end <= text.size
  claim every at in result.start..result.end { span.has(at) or text[at] <= ' ' }

  Span {
    start: text[..span.start].trim_end().size,
    end: text.size - text[span.end..].trim_start().size,
  }
}

// Ways to divide a text, from the coarsest. A sentence runs on past "U.S.", or into lower case,
// though it may really have ended there. A piece ends wherever a sentence could.
pub type Unit = paragraph | sentence | piece

// Divides a span as if it were the whole text, and leaves out the blanks between the parts.
pub fn divide(text: Str, span: Span, unit: Unit) -> List<Span> {
  var parts = List<Span>(), rest = glyphs.trim_start(span.of(text))
  while not rest.is_empty() {
    size = match unit {
      :paragraph => rest.cut('\n').0.trim_end().size
      :sentence => first_sentence_size(rest)
      :piece => first_piece_size(rest)
    }

    start = span.end - rest.size
    parts.push(Span { start, end: start + size })
    rest = glyphs.trim_start(rest[size..])
  }

  parts
}

// A title alone isn't a piece, and nor is the "she asked" after a quotation.
fn first_piece_size(text: Str) -> Size {
  for at, byte in text.bytes {
    if byte != ' ' { continue }
    (bare, closing) = unicode.split_suffix_where(text[..at], c => c is ')' | ']' | '”' | '"' | '’')
    is_stopped = [".", "!", "?", "…"].any(stop => bare.ends_with(stop)) and bare.has(' ')
    if is_stopped and (closing.is_empty() or not starts_in_lower_case(text[at..])) { return at }
  }

  text.size
}

fn first_sentence_size(text: Str) -> Size {
  for at, byte in text.bytes {
    if byte == ' ' and ends_sentence(text[..at]) and not starts_in_lower_case(text[at..]) {
      return glyphs.trim_end(text[..at]).size
    }
  }

  glyphs.trim_end(text).size
}

pub fn ends_sentence(text: Str) -> Bool {
  // This is asked at every space, and most come after a letter.
  if text.bytes.last() is some('a'..='z') { return false }

  (start, end) = text.cut_last(' ')
  ending = glyphs.as_seen(end else start)
  bare = ending.trim_suffix(")").trim_suffix("”").trim_suffix("\"").trim_suffix("’")
  if bare.ends_with("!") or bare.ends_with("?") { return true }
  last_word = bare.strip_suffix(".") else return false
  not (last_word is "Mr" | "Ms" | "Mrs" | "Mx" | "Dr" | "St" | "U.S")
}

// Whether a sentence seems to go on past a line break.
pub fn runs_on(text: Str, line_break: Size) -> Bool {
  line = glyphs.trim_end(paragraph_at(text, line_break).of(text))
  not line.is_empty() and not ends_sentence(line)
}

fn starts_in_lower_case(text: Str) -> Bool {
  glyphs.as_seen(glyphs.trim_start(text).first_chars(1)).get(0) is some('a'..='z')
}
