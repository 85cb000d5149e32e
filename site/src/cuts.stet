// Cuts a detail from a sentence, along with what would be left hanging without it.
import unicode
import ./glyphs
import ./grammar
import ./mentions { Mention, Phrases }
import ./prose
import ./story { Span, Splice, Story }
import ./words
import ./workplace { Workplace }

// What came after a cut's place. The edits go from the end of the story, so it may have gone by the
// time that the words before it are reached.
pub type Sequel =
  | described  // A noun, which the detail described.
  | comma      // A comma that the cut took.
  | aside      // A preposition or a bracket that the cut took.
  | other

// `words` has the detail, and its preposition if that goes too.
pub data Cut { words: Span, splice: Splice, sequel: Sequel }

pub type Edit =
  | put(Splice)      // New words, or a gap, take the detail's place.
  | cut(Cut)         // Nothing does.
  | move_up(Splice)  // The next word does, and so gets its capital or the right article.

pub fn Edit.splice(self) -> Splice {
  match self {
    :put(splice) | :move_up(splice) => splice
    :cut(cut) => cut.splice
  }
}

pub fn Edit.applied_to(self, story: Story) -> Story {
  match self {
    :put(splice) | :move_up(splice) => story.spliced(splice)
    :cut(cut) => story.shortened(cut.splice)
  }
}

// The words that a detail is taken to describe, if it comes just before one.
pub fn nouns(workplace: Workplace) -> Phrases {
  var phrases: List<Text> = ["ward", "unit", "team", "department", "office", "staff"]
  if workplace.columns.keys().first() is some(id) {
    phrases.append(workplace.phrases(id).map(it => it.phrase))
    phrases.push(workplace.columns.get(id)?.catch_all else "")
  }

  Phrases(phrases)
}

// A detail that's only the start of a word, as in "oncology’s", describes something too.
pub fn is_before_noun(text: Str, detail: Span, nouns: Phrases) -> Bool {
  (joiner, rest) = unicode.split_prefix_where(text[glyphs.widened(text, detail).end..], is_joiner)
  if not joiner.is_empty() { return starts_with_word(rest) }
  next = text[after_blanks(text, detail.end)..]
  starts_with_word(next) and nouns.has_start_of(next)
}

// This passes a cut's sequel to the words just before it, so that cuts side by side are tidied as
// one.
fn sequel_at(text: Str, at: Size, later: Edit?) -> Sequel? {
  some(:cut(cut)) = later else return none
  if after_blanks(text, at) >= cut.splice.span.start { cut.sequel } else { none }
}

// Whether a cut has closed a gap that kept some words from going with the next one.
pub fn ended_phrase(text: Str, span: Span, later: Edit?) -> Bool {
  sequel_at(text, span.end, later) is some(:comma | :aside)
}

// An edit takes no word but these, a cut's preposition, and the article and the next word that
// `grammar.keeps_to` allows. If it takes any from a quotation, it leaves square brackets.
pub spec fn keeps_to_detail(text: Str, old_words: Span, mentioned: [Mention], made: Edit) -> Bool {
  opaque
  text.size <= Size.max_items()
    and old_words.lies_in(text)
    and if glyphs.widened(text, old_words) returns detail {
      match made {
        :put(splice) => grammar.marks_any_quotation(text, detail, splice)
          and grammar.keeps_to(text, detail, splice)
        :move_up(splice) =>
          keeps_to_brackets(text, detail, splice) and not grammar.needs_brackets(text, detail)
        :cut(cut) => adds_only_preposition(text, detail, cut.words)
          and has_no_mention(mentioned, cut.words.start, detail.start)
          and takes_no_other_word(text, cut.words, cut.splice)
          and not grammar.needs_brackets(text, cut.words)
      }
    }
}

spec fn keeps_to_brackets(text: Str, detail: Span, splice: Splice) -> Bool {
  if text.size > Size.max_items() or not detail.lies_in(text) { return false }
  aside = with_brackets(text, detail)
  adds_only_marks(text, detail, aside) and grammar.keeps_to(text, aside, splice)
}

spec fn adds_only_preposition(text: Str, detail: Span, wider: Span) -> Bool {
  wider == detail
    or (wider.end == detail.end
      and text.size <= Size.max_items()
      and text.slice(wider.start, detail.start) is some(lead)
      and any word in ["in", "on", "at", "from", "of", "with", "since"] {
        spelling(lead) == word or spelling(lead) == word + " the"
      })
}

// The next word's first letter may be taken too, if its capital is put back.
spec fn takes_no_other_word(text: Str, span: Span, splice: Splice) -> Bool {
  (splice.text is "" | " " and adds_only_marks(text, span, splice.span))
    or (text.size <= Size.max_items()
      and are_marks(text, splice.span.start, span.start)
      and any at in span.end..=splice.span.end {
        are_marks(text, span.end, at)
          and text.slice(at, splice.span.end) is some(letter)
          and splice.text == grammar.capitalized(letter)
      })
}

spec fn adds_only_marks(text: Str, span: Span, wider: Span) -> Bool {
  wider.contains(span)
    and are_marks(text, wider.start, span.start)
    and are_marks(text, span.end, wider.end)
}

// The blanks beyond ASCII, such as the unseen characters, are left to tests.
spec fn are_marks(text: Str, start: Int, end: Int) -> Bool {
  0 <= start <= end <= text.size and every at in start..end {
    text[at] is ' ' | '\t' | '\n' | ',' | '(' | ')' or text[at] >= 128
  }
}

// No part of what's `mentioned` is taken for a preposition. `later` is the edit just before this
// one, and `is_before_noun` is about the text as it was before any.
pub fn cut(
  text: Str,
  old_words: Span,
  mentioned: [Mention],
  is_before_noun: Bool,
  later: Edit?,
) -> Edit {
  require old_words.lies_in(text)
  claim keeps_to_detail(text, old_words, mentioned, result)
    and result.splice().span.contains(old_words)

  detail = glyphs.widened(text, old_words)
  is_describing = sequel_at(text, detail.end, later).map(it => it == :described) else is_before_noun
  taken = if is_describing { detail } else { with_preposition(text, detail, mentioned) }
  if grammar.needs_brackets(text, taken) { return :put(Splice { span: detail, text: grammar.gap }) }

  reach = Reach(text, detail, taken, later)
  if reach.is_adjective(text) and grammar.move_up(text, reach.aside) is some(splice) {
    return :move_up(splice)
  }

  splice = close_up(text, reach.phrase, reach.is_first)
  :cut(Cut { words: taken, splice, sequel: reach.sequel(is_describing) })
}

// How much a cut takes. Each span has the one before it.
data Reach {
  detail: Span,
  taken: Span,     // With its preposition.
  aside: Span,     // With the round brackets that would be left empty.
  phrase: Span,    // With the commas that only set it apart.
  is_first: Bool,  // Whether it opens its sentence.
  next: Sequel?,   // That of a cut just after it.
}

fn Reach.new(text: Str, detail: Span, taken: Span, later: Edit?) -> Reach {
  aside = with_brackets(text, taken)
  next = sequel_at(text, aside.end, later)
  is_first = opens_sentence(text, taken)
  phrase = with_commas(text, aside, is_first, next == :comma)
  Reach { detail, taken, aside, phrase, is_first, next }
}

// Whether the detail has a capital or an article that belongs to the next word, as in "Female
// nurses" or "an oncology nurse".
fn Reach.is_adjective(self, text: Str) -> Bool {
  if @is_first {
    return @phrase == @detail and @next is not some(:comma | :aside)
  }

  @taken == @detail and grammar.has_article(text, @aside)
}

fn Reach.sequel(self, is_describing: Bool) -> Sequel {
  if @phrase.start < @aside.start or @next == :comma { return :comma }
  if @aside != @detail or @next == :aside { return :aside }
  if is_describing { :described } else { :other }
}

spec fn has_no_mention(mentioned: [Mention], start: Int, end: Int) -> Bool {
  every at in start..end {
    every mention in mentioned { not mention.span.has(at) }
  }
}

fn with_preposition(text: Str, detail: Span, mentioned: [Mention]) -> Span {
  claim adds_only_preposition(text, detail, result)
    and has_no_mention(mentioned, result.start, detail.start)

  last = word_before(text, detail.start) else return detail
  first = if spelling(last.of(text)) == "the" {
    word_before(text, last.start) else return detail
  } else {
    last
  }

  lead = Span { start: first.start, end: detail.start }
  if not is_preposition(lead.of(text)) or mentioned.any(it => it.span.overlaps(lead)) {
    return detail
  }

  Span { ..detail, start: lead.start }
}

fn is_preposition(lead: Str) -> Bool {
  spelling(lead).trim_suffix(" the") is "in" | "on" | "at" | "from" | "of" | "with" | "since"
}

fn spelling(phrase: Str) -> Text { words.split(phrase).map(word => word.lower).join(" ") }

fn with_brackets(text: Str, span: Span) -> Span {
  require span.lies_in(text)
  claim adds_only_marks(text, span, result)

  start = mark_before(text, span.start, "(") else return span
  Span { start, end: mark_after(text, span.end, ")") else return span }
}

fn with_commas(text: Str, span: Span, is_first: Bool, has_lost_comma: Bool) -> Span {
  require span.lies_in(text)
  claim adds_only_marks(text, span, result)

  comma_end = mark_after(text, span.end, ",")
  end = comma_end else span.end
  if is_first or opens_clause(text, span.start) { return Span { ..span, end } }
  start = mark_before(text, span.start, ",") else return span
  if comma_end is not none or has_lost_comma or closes_clause(text, span.end) {
    Span { start, end }
  } else {
    span
  }
}

fn mark_before(text: Str, at: Size, mark: Str) -> Size? {
  (try text[..before_blanks(text, at)].strip_suffix(mark)).size
}

fn mark_after(text: Str, at: Size, mark: Str) -> Size? {
  text.size - (try text[after_blanks(text, at)..].strip_prefix(mark)).size
}

// A comma that ends a quotation is never taken, so it counts as one of these.
const opening_marks: List<Text> = ["(", "[", ";", ":", "—", ",”", ",\"", ",’", ",'"]
const closing_marks: List<Text> = [".", "!", "?", ",", ";", ":", ")", "]"]

fn opens_clause(text: Str, at: Size) -> Bool {
  opening_marks.any(mark => mark_before(text, at, mark) is not none)
}

fn closes_clause(text: Str, at: Size) -> Bool {
  next = after_blanks(text, at)
  initial = text[next..].first_chars(1)
  is_closed(initial)
    or initial is "—" | "…"
    or (text[at..next].has('\n') and initial.chars.any(unicode.is_upper))
}

// Whether no space belongs just before the rest of a text.
fn is_closed(rest: Str) -> Bool {
  rest.is_empty() or rest.starts_with("\n") or closing_marks.any(mark => rest.starts_with(mark))
}

// A line can begin in the middle of a sentence, and so can what follows "Inc.". So this asks more
// than `grammar.starts_sentence_or_line` does, and goes by the span's own first letter too.
fn opens_sentence(text: Str, span: Span) -> Bool {
  if not grammar.starts_sentence_or_line(text, span.start) { return false }
  initial = glyphs.as_seen(glyphs.first_letter(span.of(text)).of(span.of(text)))
  line = prose.line_at(text, span.start)
  if words.has_any(text[line.start..span.start]) { return not initial.chars.any(unicode.is_lower) }
  initial.chars.any(unicode.is_upper)
    or line.start == 0
    or not prose.line_lacks_stop(text, line.start - 1)
}

// Takes a phrase out, with the blanks on one side of it or on both.
fn close_up(text: Str, phrase: Span, is_first: Bool) -> Splice {
  claim takes_no_other_word(text, phrase, result)

  (start, end) = (before_blanks(text, phrase.start), after_blanks(text, phrase.end))
  (left, right) = (text[start..phrase.start], text[phrase.end..end])
  (has_left, has_right) =
    (not glyphs.skip_unseen(left).is_empty(), not glyphs.skip_unseen(right).is_empty())
  rest = text[end..]
  if is_closed(rest) or (not has_right and not needs_space(rest)) {
    return deletion(if is_first and left.has('\n') { phrase.start } else { start }, end)
  }

  if is_first { return with_capital(text, Span { ..phrase, end }) }
  if (if has_left { left.has('\n') or not has_right } else { opens_clause(text, start) }) {
    return deletion(phrase.start, end)
  }

  if not has_right { return Splice { span: Span { start, end }, text: " " } }
  deletion(start, phrase.end + kept_blank(right))
}

// Where a run of blanks has its line break, or else its last space.
fn kept_blank(blanks: Str) -> Size {
  if blanks.find('\n') is some(at) { return at }
  var seen = unicode.split_suffix_where(blanks, glyphs.is_unseen).0
  _ = seen.next_back()
  seen.size
}

fn needs_space(rest: Str) -> Bool {
  starts_with_word(rest) or ["(", "[", "“", "‘", "\""].any(mark => rest.starts_with(mark))
}

fn deletion(start: Size, end: Size) -> Splice { Splice { span: Span { start, end }, text: "" } }

// Deletes a span, and gives the next word a capital. One that opens a quotation is left as it is.
fn with_capital(text: Str, span: Span) -> Splice {
  letter = text[span.end..].first_chars(1)
  capital = grammar.capitalized(letter)
  if capital == letter { return deletion(span.start, span.end) }
  Splice { span: Span { ..span, end: span.end + letter.size }, text: capital }
}

// It has all of a word such as "check-in".
fn word_before(text: Str, at: Size) -> Span? {
  end = before_blanks(text, at)
  (rest, word) = unicode.split_suffix_where(text[..end], c => glyphs.is_in_word(c) or c == '-')
  if end == at or word.is_empty() { none } else { Span { start: rest.size, end } }
}

// These two pass over one line break, since pasted text is often wrapped, but not a blank line.
fn before_blanks(text: Str, at: Size) -> Size {
  claim are_marks(text, result, at)

  line = unicode.split_suffix_where(text[..at], is_plain_blank).0
  above =
    unicode.split_suffix_where(line.strip_suffix("\n") else return line.size, is_plain_blank).0
  if above.is_empty() or above.ends_with("\n") { line.size } else { above.size }
}

fn after_blanks(text: Str, at: Size) -> Size {
  claim are_marks(text, at, result)

  rest = unicode.split_prefix_where(text[at..], is_plain_blank).1
  below = unicode.split_prefix_where(rest.strip_prefix("\n") else rest, is_plain_blank).1
  text.size - (if below.is_empty() or below.starts_with("\n") { rest.size } else { below.size })
}

// A cut takes no other space, such as a thin one, though `glyphs.trim_start` passes over them all.
fn is_plain_blank(c: Char) -> Bool { c is ' ' | '\t' | '\u{a0}' or glyphs.is_unseen(c) }

fn is_joiner(c: Char) -> Bool { c is '-' | '’' | '\'' }

fn starts_with_word(text: Str) -> Bool { words.has_any(glyphs.first_letter(text).of(text)) }
