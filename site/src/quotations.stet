// Finds whether words are in a quotation. In doubt they are, since brackets that aren't needed do
// less harm than changing what someone said.
import unicode
import ./glyphs
import ./prose
import ./story { Span }

data Mark { at: Size, is_double: Bool, opens: Bool }

// A quotation that runs over several paragraphs opens again in each, so one paragraph is enough.
pub fn has(text: Str, at: Size) -> Bool {
  paragraph = unwrapped_paragraph_at(text, at)
  marks = marks_in(glyphs.as_seen(paragraph.of(text)))
  place = glyphs.as_seen(text[paragraph.start..at]).size
  [true, false].any(is_double => enclose(marks.filter(it => it.is_double == is_double), place))
    or is_between_double_marks(text, at)
}

// A wrapped line may happen to end a sentence, so a pair of marks outweighs that. A blank line
// still ends a quotation.
fn is_between_double_marks(text: Str, at: Size) -> Bool {
  (earlier, latest) = text[..at].cut_last_text("\n\n")
  (before, after) = (latest else earlier, text[at..].cut_text("\n\n").0)
  var to_mark = unicode.split_suffix_where(before, c => not is_double_mark(c)).0
  if to_mark.next_back() is none { return false }
  (rest, from_mark) = unicode.split_prefix_where(after, c => not is_double_mark(c))
  opens_at(text, at - before.size + to_mark.size) == true
    and not from_mark.is_empty()
    and opens_at(text, at + rest.size) == false
}

fn is_double_mark(c: Char) -> Bool { c is '“' | '”' | '"' }

fn opens_at(text: Str, at: Size) -> Bool? {
  var before = unicode.split_suffix_where(text[..at], glyphs.is_unseen).0, rest = text[at..]
  opens(before.next_back() else ' ', try rest.next_char(), text[at..])
}

// The mark in "workers’ pay" seems to close a quotation, so one that closes later outweighs it.
fn enclose(marks: [Mark], at: Size) -> Bool {
  (before, after) = (marks.filter(it => it.at < at), marks.filter(it => it.at >= at))
  has_unpaired(before.reversed(), opens: true)
    or (before.any(it => it.opens) and has_unpaired(after, opens: false))
}

// `marks` go outward from a place. One of them opens or closes with no nearer mark to pair with.
fn has_unpaired(marks: [Mark], opens: Bool) -> Bool {
  var waiting = 0
  for mark in marks {
    waiting += if mark.opens == opens { -1 } else { 1 }
    if waiting < 0 { return true }
  }

  false
}

fn marks_in(text: Str) -> List<Mark> {
  var marks = List<Mark>(), previous: Char = ' '
  for (at, c) in unicode.char_indices(text) {
    if opens(previous, c, text[at..]) is some(it) {
      marks.push(Mark { at, is_double: is_double_mark(c), opens: it })
    }

    previous = c
  }

  marks
}

// Whether the mark that `rest` begins with opens a quotation or closes one. It's none for an
// apostrophe, or any other character.
fn opens(previous: Char, c: Char, rest: Str) -> Bool? {
  match c {
    '“' | '‘' => true
    '”' => false
    '’' if not is_before_word(rest) => false
    '\'' if is_before_word(rest) and unicode.is_word_char(previous) => none
    '"' | '\'' => is_before_word(rest) or previous.is_space() or previous == '('
    else => none
  }
}

fn is_before_word(rest: Str) -> Bool {
  rest.first_chars(2)[rest.first_chars(1).size..].chars.any(unicode.is_word_char)
}

// Text from an e-mail or a PDF has line breaks in the middle of its sentences.
fn unwrapped_paragraph_at(text: Str, at: Size) -> Span {
  var span = prose.paragraph_at(text, at)
  while span.start > 0 and prose.runs_on(text, span.start - 1) {
    span = Span { ..span, start: prose.paragraph_at(text, span.start - 1).start }
  }

  while span.end < text.size and prose.runs_on(text, span.end) {
    span = Span { ..span, end: prose.paragraph_at(text, span.end + 1).end }
  }

  span
}
