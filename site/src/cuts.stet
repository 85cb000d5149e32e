// Cuts a detail from a sentence, along with what would be left hanging without it.
import unicode
import ./glyphs
import ./grammar
import ./mentions { Mention, Phrases }
import ./story { Span, Splice }
import ./words
import ./workplace { Workplace }

// `words` has the detail, and its preposition if that goes too.
pub data Cut { words: Span, splice: Splice }

pub type Edit = put(Splice) | cut(Cut)

pub fn Edit.splice(self) -> Splice {
  match self {
    :put(splice) => splice
    :cut(cut) => cut.splice
  }
}

// The words that a detail is taken to describe, if it comes just before one.
pub fn nouns(workplace: Workplace) -> Phrases {
  var phrases: List<Text> = ["ward", "unit", "team", "department", "office", "staff"]
  if workplace.columns.keys().first() is some(id) {
    phrases.append(workplace.phrases(id).map(it => it.phrase))
    phrases.push(workplace.columns.get(id)?.catch_all else "")
  }

  Phrases(phrases)
}

// A detail that's only the start of a word, as in "oncology’s", describes something too.
pub fn describes_next(text: Str, detail: Span, nouns: Phrases) -> Bool {
  (joiner, rest) = unicode.split_prefix_where(text[glyphs.widened(text, detail).end..], is_joiner)
  if not joiner.is_empty() { return starts_with_word(rest) }
  next = text[after_blanks(text, detail.end)..]
  starts_with_word(next) and nouns.has_start_of(next)
}

// No part of what's `mentioned` is taken for a preposition.
pub fn cut(text: Str, old_words: Span, mentioned: [Mention], is_describing: Bool) -> Edit {
  require old_words.lies_in(text)

  detail = glyphs.widened(text, old_words)
  if grammar.needs_brackets(text, detail) {
    return :put(Splice { span: detail, text: grammar.gap })
  }

  taken = if is_describing { detail } else { with_preposition(text, detail, mentioned) }
  if (taken == detail or grammar.starts_sentence(text, taken.start))
      and grammar.move_up(text, taken) is some(splice) {
    return :put(splice)
  }

  start = if text[..taken.start].ends_with(" ") { taken.start - 1 } else { taken.start }
  :cut(Cut { words: taken, splice: Splice { span: Span { ..taken, start }, text: "" } })
}

fn with_preposition(text: Str, detail: Span, mentioned: [Mention]) -> Span {
  last = word_before(text, detail.start) else return detail
  first = if spelling(last.of(text)) == "the" {
    word_before(text, last.start) else return detail
  } else {
    last
  }

  lead = Span { start: first.start, end: detail.start }
  if not is_preposition(lead.of(text)) or mentioned.any(it => it.span.overlaps(lead)) {
    return detail
  }

  Span { ..detail, start: lead.start }
}

fn is_preposition(lead: Str) -> Bool {
  spelling(lead).trim_suffix(" the") is "in" | "on" | "at" | "from" | "of" | "with" | "since"
}

fn spelling(phrase: Str) -> Text { words.split(phrase).map(word => word.lower).join(" ") }

// It has all of a word such as "check-in".
fn word_before(text: Str, at: Size) -> Span? {
  end = before_blanks(text, at)
  (rest, word) = unicode.split_suffix_where(text[..end], c => grammar.is_in_word(c) or c == '-')
  if end == at or word.is_empty() { none } else { Span { start: rest.size, end } }
}

// These two pass over one line break, since pasted text is often wrapped, but not a blank line.
fn before_blanks(text: Str, at: Size) -> Size {
  line = unicode.split_suffix_where(text[..at], is_blank).0
  above = unicode.split_suffix_where(line.strip_suffix("\n") else return line.size, is_blank).0
  if above.is_empty() or above.ends_with("\n") { line.size } else { above.size }
}

fn after_blanks(text: Str, at: Size) -> Size {
  rest = unicode.split_prefix_where(text[at..], is_blank).1
  below = unicode.split_prefix_where(rest.strip_prefix("\n") else rest, is_blank).1
  text.size - (if below.is_empty() or below.starts_with("\n") { rest.size } else { below.size })
}

fn is_blank(c: Char) -> Bool { c is ' ' | '\t' | '\u{a0}' or glyphs.is_unseen(c) }

fn is_joiner(c: Char) -> Bool { c is '-' | '’' | '\'' }

fn starts_with_word(text: Str) -> Bool { words.has_any(glyphs.first_letter(text).of(text)) }
