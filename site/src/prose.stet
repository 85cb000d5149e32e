// Finds the paragraph or the sentence round a place in a text.
import unicode
import ./story { Span }

pub fn paragraph_at(text: Str, at: Size) -> Span {
  claim result.start <= at <= result.end <= text.size
  claim every i in result.start..result.end { text[i] != '\n' }

  start = if text.bytes[..at].find_last('\n') is some(found) { found + 1 } else { 0 }
  end = if text.bytes[at..].find('\n') is some(found) { at + found } else { text.size }
  Span { start, end }
}

// A caret just after a sentence, or in the spaces that follow, is still in it.
pub fn sentence_at(text: Str, at: Size) -> Span {
  claim paragraph_at(text, at).contains(result)

  paragraph = paragraph_at(text, at)
  var start = paragraph.start
  loop {
    length = first_sentence_size(text[start..paragraph.end])
    next = paragraph.end - text[start + length..paragraph.end].trim_start().size
    if at < next or next == paragraph.end { return Span { start, end: start + length } }
    start = next
  }
}

// The selected words, or the caret's sentence if nothing is selected. It's none if that's blank.
pub fn passage_at(text: Str, selection: Span) -> Span? {
  if not selection.lies_in(text) { return none }
  span = if selection.size() == 0 { sentence_at(text, selection.start) } else { selection }
  chosen = span.of(text)
  if chosen.is_blank() { return none }
  Span { start: span.end - chosen.trim_start().size, end: span.start + chosen.trim_end().size }
}

// Widens a span over the spaces and line breaks on each side.
pub fn with_blanks(text: Str, span: Span) -> Span {
  claim result.contains(span) and result.end <= text.size
  claim every at in result.start..result.end { span.has(at) or text[at] <= ' ' }

  Span {
    start: text[..span.start].trim_end().size,
    end: text.size - text[span.end..].trim_start().size,
  }
}

// Ways to divide a text, from the coarsest. A sentence runs on past "U.S.", or into lower case,
// though it may really have ended there. A piece ends wherever a sentence could.
pub type Unit = paragraph | sentence | piece

// Divides a span as if it were the whole text, and leaves out the blanks between the parts.
pub fn divide(text: Str, span: Span, unit: Unit) -> List<Span> {
  var parts = List<Span>(), rest = span.of(text).trim_start()
  while not rest.is_empty() {
    size = match unit {
      :paragraph => rest.cut('\n').0.trim_end().size
      :sentence => first_sentence_size(rest)
      :piece => first_piece_size(rest)
    }

    start = span.end - rest.size
    parts.push(Span { start, end: start + size })
    rest = rest[size..].trim_start()
  }

  parts
}

// A title alone isn't a piece, and nor is the "she asked" after a quotation.
fn first_piece_size(text: Str) -> Size {
  for at, byte in text.bytes {
    if byte != ' ' { continue }
    (bare, closing) = unicode.split_suffix_where(text[..at], c => c is ')' | ']' | '”' | '"' | '’')
    is_stopped = [".", "!", "?", "…"].any(stop => bare.ends_with(stop)) and bare.has(' ')
    if is_stopped and (closing.is_empty() or not starts_in_lower_case(text[at..])) { return at }
  }

  text.size
}

fn first_sentence_size(text: Str) -> Size {
  for at, byte in text.bytes {
    if byte == ' ' and ends_sentence(text[..at]) and not starts_in_lower_case(text[at..]) {
      return at
    }
  }

  text.trim_end().size
}

pub fn ends_sentence(text: Str) -> Bool {
  bare = text.trim_suffix(")").trim_suffix("”").trim_suffix("\"").trim_suffix("’")
  if bare.ends_with("!") or bare.ends_with("?") { return true }
  before_stop = bare.strip_suffix(".") else return false
  (start, end) = before_stop.cut_last(' ')
  last_word = end else start
  not (last_word is "Mr" | "Ms" | "Mrs" | "Mx" | "Dr" | "St" | "U.S")
}

fn starts_in_lower_case(text: Str) -> Bool { text.trim_start().get(0) is some('a'..='z') }
