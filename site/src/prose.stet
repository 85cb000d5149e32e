// Divides a text into units. The page can't always know where a sentence ends, so each job has the
// unit whose mistakes do it the least harm.
// - A line ends at a line break. Drafts are compared line by line.
// - A paragraph ends at a blank line, and so does a quotation.
// - A sentence runs on past one line break, and past "U.S.". It's what a click picks, and where an
//   unlinked pronoun looks for its source.
// - A sentence in a line ends at any line break too, as a headline does. Cards use it to give
//   capitals, and pasting to find light edits.
// - A stretch also ends at "U.S." before a capital. It's the least that "Someone else" marks.
// - A piece ends at almost any stop, even an ellipsis or one before lower case. It's the least that
//   a pasted draft is searched for, word for word.
import unicode
import ./glyphs
import ./story { Span }

pub fn line_at(text: Str, at: Size) -> Span {
  claim result.start <= at <= result.end <= text.size
  claim every i in result.start..result.end { text[i] != '\n' }

  start = if text.bytes[..at].find_last('\n') is some(found) { found + 1 } else { 0 }
  end = if text.bytes[at..].find('\n') is some(found) { at + found } else { text.size }
  Span { start, end }
}

pub fn paragraph_at(text: Str, at: Size) -> Span {
  var span = line_at(text, at)
  while span.start > 0 {
    above = line_at(text, span.start - 1)
    if glyphs.shows_nothing(above.of(text)) { break }
    span = Span { ..span, start: above.start }
  }

  while span.end < text.size {
    below = line_at(text, span.end + 1)
    if glyphs.shows_nothing(below.of(text)) { break }
    span = Span { ..span, end: below.end }
  }

  span
}

// Whether there's a line of only blanks between two of a text's line breaks.
pub fn has_blank_line(text: Str) -> Bool {
  lines = text.split('\n').list()
  lines.size > 2 and lines[1..lines.size - 1].any(glyphs.shows_nothing)
}

// A sentence runs on past one line break, since pasted text is often wrapped.
pub fn sentence_at(text: Str, at: Size) -> Span {
  var span = sentence_in_line_at(text, at)
  if span.size() == 0 { return span }
  while wrap_at(text, span.start) is some(gap) {
    span = Span { ..span, start: sentence_in_line_at(text, gap.start).start }
  }

  while wrap_at(text, span.end) is some(gap) {
    span = Span { ..span, end: sentence_in_line_at(text, gap.end).end }
  }

  span
}

// The blanks round a place, if they have a line break that a sentence runs on past.
fn wrap_at(text: Str, at: Size) -> Span? {
  (before, after) = (glyphs.trim_end(text[..at]), glyphs.trim_start(text[at..]))
  gap = Span { start: before.size, end: text.size - after.size }
  if before.is_empty() or after.is_empty() or gap.of(text).count("\n") != 1 { return none }
  if ends_sentence(before, after) { none } else { gap }
}

// Whether a place is at the start of a line that no sentence runs on to.
pub fn begins_unwrapped_line(text: Str, at: Size) -> Bool {
  end = glyphs.trim_end(text[..at]).size
  text[end..at].has('\n') and wrap_at(text, at) is none
}

// Whether the line at a place has words that no stop ends. Unlike `wrap_at`, this doesn't read the
// next line, so a stop ends a sentence even before lower case, or as "Jan." before a number.
pub fn line_lacks_stop(text: Str, at: Size) -> Bool {
  line = glyphs.trim_end(line_at(text, at).of(text))
  not line.is_empty() and not ends_sentence(line, "")
}

pub fn sentence_in_line_at(text: Str, at: Size) -> Span {
  claim line_at(text, at).contains(result)

  between_ends(text, at, ends_sentence)
}

// As much of the sentence round a place as can't really be another.
pub fn stretch_at(text: Str, at: Size) -> Span {
  between_ends(text, at, (before, after) => ends_sentence(before, after) or may_end(before, after))
}

// The text round a place as far as an end on each side, or its line's. A caret just after an end,
// or in the spaces that follow, goes with the text before it.
fn between_ends(text: Str, at: Size, is_end: fn(Str, Str) -> Bool) -> Span {
  claim line_at(text, at).contains(result)

  line = line_at(text, at)
  first = at - glyphs.skip_unseen(text[line.start..at]).size
  var start = first + start_after_last_end(text[first..line.end], at - first, is_end)
  loop {
    length = size_to_first_end(text[start..line.end], is_end)
    next = line.end - glyphs.trim_start(text[start + length..line.end]).size
    if at < next or next == line.end { return Span { start, end: start + length } }
    start = next
  }
}

// The selected words, or the caret's sentence if nothing is selected. It's none if that's blank.
pub fn passage_at(text: Str, selection: Span) -> Span? {
  if not selection.lies_in(text) { return none }
  span = if selection.size() == 0 { sentence_at(text, selection.start) } else { selection }
  chosen = span.of(text)
  if chosen.is_blank() { return none }
  Span { start: span.end - chosen.trim_start().size, end: span.start + chosen.trim_end().size }
}

// The sentences that lie wholly in a span, measured from its start.
pub fn whole_sentences(text: Str, span: Span) -> List<Span> {
  var found = List<Span>(), rest = glyphs.trim_start(span.of(text))
  while not rest.is_empty() {
    (start, size) = (span.end - rest.size, sentence_at(rest, 0).end)

    // A quotation's first sentence is whole without the mark before it.
    opening = unicode.split_suffix_where(text[..start], c => c is '“' | '‘' | '"' | '\'' | '(').0
    if could_be_boundary(text, opening.size) and could_be_boundary(text, start + size) {
      found.push(Span { start: 0, end: size }.shifted(start - span.start))
    }

    rest = glyphs.trim_start(rest[size..])
  }

  found
}

// Whether one sentence could end at a place, and another begin. She chose the place by cutting
// there, so an ellipsis will do. There needn't be a space, since a sentence that has been moved can
// land hard against its neighbor.
fn could_be_boundary(text: Str, at: Size) -> Bool {
  (before, after) = (glyphs.trim_end(text[..at]), glyphs.trim_start(text[at..]))
  gap = text[before.size..text.size - after.size]
  if before.is_empty() or after.is_empty() or has_blank_line(gap) { return true }
  if starts_in_lower_case(after) { return gap.has('\n') and ends_sentence(before, "") }
  ends_sentence(before, after)
    or may_end(before, after)
    or gap.has('\n')
    or without_closing_marks(before).ends_with("…")
}

// Widens a span over the spaces and line breaks on each side.
pub fn with_blanks(text: Str, span: Span) -> Span {
  claim result.contains(span) and result.end <= text.size
  claim every at in result.start..result.end { span.has(at) or text[at] <= ' ' }

  Span {
    start: text[..span.start].trim_end().size,
    end: text.size - text[span.end..].trim_start().size,
  }
}

// Ways to divide a draft. Each is for dividing what the one before it gives.
pub type Unit = line | sentence_in_line | piece

// Divides a span as if it were the whole text, and leaves out the blanks between the units.
pub fn divide(text: Str, span: Span, unit: Unit) -> List<Span> {
  var units = List<Span>(), rest = glyphs.trim_start(span.of(text))
  while not rest.is_empty() {
    size = match unit {
      :line => rest.cut('\n').0.trim_end().size
      :sentence_in_line => size_to_first_end(rest, ends_sentence)
      :piece => first_piece_size(rest)
    }

    start = span.end - rest.size
    units.push(Span { start, end: start + size })
    rest = glyphs.trim_start(rest[size..])
  }

  units
}

// A title alone isn't a piece, and nor is the "she asked" after a quotation.
fn first_piece_size(text: Str) -> Size {
  for at, byte in text.bytes {
    if byte != ' ' { continue }
    (bare, closing) = unicode.split_suffix_where(text[..at], closes_piece)
    is_stopped = [".", "!", "?", "…"].any(stop => bare.ends_with(stop)) and bare.has(' ')
    if is_stopped and (closing.is_empty() or not starts_in_lower_case(text[at..])) { return at }
  }

  text.size
}

// This isn't `is_closing_mark`, which has "'" and the signs for footnotes, and leaves "]" to be
// read with its "[". So "it.[1]" ends a sentence, but doesn't end a piece inside one.
fn closes_piece(c: Char) -> Bool { c is ')' | ']' | '”' | '"' | '’' }

fn size_to_first_end(text: Str, is_end: fn(Str, Str) -> Bool) -> Size {
  for at in 0..text.size {
    if is_space_at(text, at) and is_end(text[..at], text[at..]) {
      return glyphs.trim_end(text[..at]).size
    }
  }

  glyphs.trim_end(text).size
}

// Where the text goes on after the last end before a place. A line may hold a whole story, so this
// works back from the place.
fn start_after_last_end(line: Str, place: Size, is_end: fn(Str, Str) -> Bool) -> Size {
  claim result <= place

  for at in reverse 0..place {
    if not is_space_at(line, at) or not is_end(line[..at], line[at..]) { continue }
    next = line.size - glyphs.trim_start(line[at..]).size
    if next <= place and next < line.size { return next }
  }

  0
}

// The no-break and thin spaces begin with the last two of these bytes. U+3000 and U+1680 don't.
fn is_space_at(text: Str, at: Size) -> Bool {
  text[at] is ' ' | '\t'
    or (text[at] is 0xc2 | 0xe2 and text[at..].first_chars(1).chars.any(c => c.is_space()))
}

// Whether a sentence ends between two texts. The first has no blank at its end.
fn ends_sentence(before: Str, after: Str) -> Bool {
  // This is asked at every space, and most come after a letter.
  if before.bytes.last() is some('a'..='z') { return false }

  bare = without_closing_marks(before)
  bare.bytes.last() is some('.' | '!' | '?')
    and not starts_in_lower_case(after)
    and not may_end(before, after)
    and not is_shortened(last_word(before), glyphs.trim_start(after))
}

const titles: List<Text> = [
  "Mr.", "Ms.", "Mrs.", "Mx.", "Dr.", "St.", "Gov.", "Sen.", "Rep.", "Prof.",
]

const short_months: List<Text> = [
  "Jan.", "Feb.", "Mar.", "Apr.", "Jun.", "Jul.", "Aug.", "Sep.", "Sept.", "Oct.", "Nov.", "Dec.",
]

const days_and_months: List<Text> = [
  "Monday", "Tuesday", "Wednesday", "Thursday", "Friday", "Saturday", "Sunday", "January",
  "February", "March", "April", "May", "June", "July", "August", "September", "October", "November",
  "December",
]

// Whether a word's full stop only shortens it, to judge by what comes next.
fn is_shortened(word: Text, rest: Str) -> Bool {
  if short_months.has(word) { return rest.get(0) is some('0'..='9') }
  if not ["a.m.", "p.m."].any(it => word.lower_ascii().ends_with(it)) { return titles.has(word) }
  next = glyphs.as_seen(unicode.split_prefix_where(rest, glyphs.is_in_word).0)
  days_and_months.has(next) or short_months.has("{next}.")
}

// The page can't know whether a sentence ends here, so it lets it run on.
fn may_end(before: Str, after: Str) -> Bool {
  bare = without_closing_marks(before)
  bare.ends_with(".") and last_word(bare) == "U.S." and not starts_in_lower_case(after)
}

// Drops the quotation marks, brackets and footnotes that can come after a stop.
fn without_closing_marks(text: Str) -> Str {
  var rest = unicode.split_suffix_where(text, is_closing_mark).0
  while rest.strip_suffix("]") is some(inside) {
    (start, note) = inside.cut_last('[')
    is_footnote = note is some(it) and it.bytes.last() is some('0'..='9' | 'a'..='z')
    rest = unicode.split_suffix_where(if is_footnote { start } else { inside }, is_closing_mark).0
  }

  rest
}

fn is_closing_mark(c: Char) -> Bool {
  c is ')' | '”' | '"' | '’' | '\'' | '*' | '†' | '¹' | '²' | '³' | '⁰' | '⁴'..='⁹'
    or glyphs.is_unseen(c)
}

// It has the word's stops, and may be in round brackets.
fn last_word(text: Str) -> Text {
  inside = unicode.split_suffix_where(text, c => c == ')' or glyphs.is_unseen(c)).0
  glyphs.as_seen(unicode.split_suffix_where(inside, c => c == '.' or glyphs.is_in_word(c)).1)
}

fn starts_in_lower_case(text: Str) -> Bool {
  glyphs.as_seen(glyphs.trim_start(text).first_chars(1)).get(0) is some('a'..='z')
}
