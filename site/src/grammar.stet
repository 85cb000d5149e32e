// Puts one phrase in the place of another, and mends the English round it.
import unicode
import ./gendered { GenderedWord }
import ./glyphs
import ./prose
import ./quotations
import ./story { Span, Splice }
import ./words

pub const gap = "[…]"

// In a quotation, the change goes in square brackets, since a reporter mustn't put words in
// someone's mouth.
pub fn replace(text: Str, old_words: Span, phrase: Str) -> Splice {
  require old_words.lies_in(text)
  claim keeps_to_widened(text, old_words, result)
  claim marks_any_quotation(text, glyphs.widened(text, old_words), result)

  span = glyphs.widened(text, old_words)
  splice = with_article_and_capital(text, span, phrase)
  if needs_brackets(text, span) { Splice { ..splice, text: "[{splice.text}]" } } else { splice }
}

pub fn needs_brackets(text: Str, span: Span) -> Bool {
  words.within(text, span).any(word => is_spoken(text, word.span.start))
}

// What's in square brackets is the reporter's own, unless they opened outside the quotation.
fn is_spoken(text: Str, at: Size) -> Bool {
  quotations.has(text, at)
    and not (open_bracket(text, at) is some(start) and quotations.has(text, start))
}

// Marks a gap in the place of some words. Unlike a cut, this leaves the words on each side alone,
// and never joins two sentences.
pub fn omit(text: Str, old_words: Span) -> Splice {
  require old_words.lies_in(text)
  claim keeps_to_widened(text, old_words, result)
  claim marks_any_quotation(text, glyphs.widened(text, old_words), result)

  is_in_one_sentence = prose.sentence_at(text, old_words.start).contains(old_words)
  Splice {
    span: glyphs.widened(text, old_words),
    text: if is_in_one_sentence { gap } else { "\n\n{gap}" },
  }
}

// The unseen characters on each side of some words go with them.
pub spec fn keeps_to_widened(text: Str, old_words: Span, splice: Splice) -> Bool {
  text.size <= Size.max_items()
    and old_words.lies_in(text)
    and splice.span.contains(old_words)
    and if glyphs.widened(text, old_words) returns span { keeps_to(text, span, splice) }
}

pub spec fn marks_any_quotation(text: Str, span: Span, splice: Splice) -> Bool {
  (splice.text.has('[') and splice.text.ends_with("]"))
    or (text.size <= Size.max_items() and not needs_brackets(text, span))
}

// Besides the span, a splice takes in only the article before it, and the word after it. That word
// stays, though its first letter may become a capital.
pub spec fn keeps_to(text: Str, span: Span, splice: Splice) -> Bool {
  splice.span.contains(span)
    and splice.span.end <= text.size
    and is_article_or_nothing(text, splice.span.start, span.start)
    and (splice.span.end == span.end
      or (word_after(text, span) is some(next)
        and splice.span.end == next.end
        and splice.text.bytes.ends_with(after_first_letter(next.of(text)))))
}

spec fn is_article_or_nothing(text: Str, start: Size, end: Size) -> Bool {
  start == end
    or (text.size <= Size.max_items()
      and text.slice(start, end) is some(part)
      and if glyphs.as_seen(part) returns seen { seen is "a " | "an " | "A " | "An " })
}

spec fn after_first_letter(word: Str) -> [u8] {
  if word.size <= Size.max_items() { word.bytes[glyphs.first_letter(word).end..] } else { [] }
}

// Puts the next word in the place of some that are cut, so that it gets their article or capital.
pub fn move_up(text: Str, span: Span) -> Splice? {
  require span.lies_in(text)
  claim if result is some(splice) { keeps_to(text, span, splice) }

  next = try word_after(text, span)
  with_article_and_capital(text, Span { start: span.start, end: next.end }, next.of(text))
}

fn with_article_and_capital(text: Str, span: Span, phrase: Str) -> Splice {
  claim result.span.start <= span.start and result.span.end == span.end
  claim is_article_or_nothing(text, result.span.start, span.start)
  claim result.text.bytes.ends_with(after_first_letter(phrase))

  if article_before(text, span.start) is some(start) {
    article = with_capital_at(text, start, article_for(glyphs.as_seen(phrase)))
    return Splice { span: Span { start, end: span.end }, text: "{article} {phrase}" }
  }

  Splice { span, text: with_capital_at(text, span.start, phrase) }
}

pub fn has_article(text: Str, span: Span) -> Bool { article_before(text, span.start) is not none }

// Where the "a" or "an" that's just before a place begins.
fn article_before(text: Str, at: Size) -> Size? {
  claim if result is some(start) { start <= at and is_article_or_nothing(text, start, at) }

  start = unicode.split_suffix_where(try text[..at].strip_suffix(" "), glyphs.is_in_word).0.size
  match glyphs.as_seen(text[start..at]) {
    "a " | "an " | "An " => start
    "A " if starts_sentence_or_line(text, start) => start
    else => none
  }
}

fn article_for(phrase: Str) -> Str {
  lower = phrase.lower_ascii()
  if ["uni", "use", "uti", "eu", "one"].any(start => lower.starts_with(start)) { return "a" }
  if ["hour", "honest", "honor"].any(start => lower.starts_with(start)) { return "an" }
  first = phrase.get(0) else return "a"

  // Initials are said letter by letter, as in "an HR officer".
  is_initials = phrase.get(1) is some('A'..='Z')
  vowel_sounds = if is_initials { "AEFHILMNORSX" } else { "aeiouAEIOU" }
  if vowel_sounds.has(first) { "an" } else { "a" }
}

// Whether no word comes before a place in its sentence, or in its line if the sentence is wrapped.
pub fn starts_sentence_or_line(text: Str, at: Size) -> Bool {
  letter = text.size - glyphs.skip_unseen(text[at..]).size
  words.split(text[prose.sentence_in_line_at(text, letter).start..letter]).is_empty()
}

// A phrase gets a capital if it's to begin a sentence.
fn with_capital_at(text: Str, at: Size, phrase: Str) -> Text {
  claim result.bytes.ends_with(after_first_letter(phrase))

  if starts_sentence_or_line(text, at) { capitalized(phrase) } else { phrase }
}

// Of a ligature's letters, only the first gets a capital.
pub fn capitalized(phrase: Str) -> Text {
  claim result.bytes.ends_with(after_first_letter(phrase))

  first = glyphs.first_letter(phrase)
  letters = glyphs.as_seen(first.of(phrase))
  capital = unicode.upper(letters.first_chars(1)) + letters[letters.first_chars(1).size..]
  phrase[..first.start] + capital + phrase[first.end..]
}

// Where the square brackets that are round a place open.
fn open_bracket(text: Str, at: Size) -> Size? {
  (before, some(inside)) = text[..at].cut_last('[') else return none
  (rest, some(_)) = text[at..].cut(']') else return none
  if inside.has(']') or inside.has('\n') or rest.has('[') { none } else { before.size }
}

// The word that comes after a span and one space.
fn word_after(text: Str, span: Span) -> Span? {
  claim if result is some(next) {
    next.start == span.end + 1
      and next.end <= text.size
      and text[span.end] == ' '
      and not text.bytes[next.start..next.end].has(' ')
  }

  rest = try text[span.end..].strip_prefix(" ")
  (word, _) = unicode.split_prefix_where(rest.cut(' ').0, glyphs.is_in_word)
  if not words.has_any(word) {
    none
  } else {
    Span { start: span.end + 1, end: span.end + 1 + word.size }
  }
}

// What can stand in for a gendered word at this place in a text.
pub fn neutral(text: Str, place: Span, word: GenderedWord) -> Str {
  span = glyphs.widened(text, place)
  rest = glyphs.as_seen(text[span.end..].cut(' ').0)
  if word is :she | :he and ["’d", "'d", "’ll", "'ll"].any(ending => rest.starts_with(ending)) {
    return "they"
  }

  if word == :her and word_after(text, span) is some(next) and can_be_owned(next.of(text)) {
    return "the source’s"
  }

  word.neutral
}

// This tells "her badge" from "told her to leave".
fn can_be_owned(word: Str) -> Bool {
  not words_after_an_object.words().list().has(glyphs.as_seen(word))
}

const words_after_an_object = "a about after again an and as at because before but by for from how if in into it not of off on or out over so that the this to twice up what when where whether why with"
