// Finds every place where a text gives a detail, whomever it's about.
import ./crowd { Detail, Topic }
import ./gendered { GenderedWord }
import ./glyphs
import ./story { Span }
import ./words { Joint, Word }
import ./workplace { Wording, Workplace }

pub type Form = gendered(GenderedWord) | phrase(is_plural: Bool)

pub data Mention { span: Span, detail: Detail, form: Form } where span.start < span.end

pub fn Mention.is_pronoun(self) -> Bool { @form is :gendered(word) and word.is_pronoun }

// They come in the text's order. Those of different topics may overlap.
pub fn find(text: Str, workplace: Workplace) -> List<Mention> {
  all_words = words.split(text)
  var found = gender_mentions(text, all_words, workplace.gender_wordings)
  for column, _ in workplace.columns {
    found.append(
      phrase_mentions(text, all_words, patterns(:column(column), workplace.phrases(column)))
    )
  }

  found.sort_by(mention => mention.span.start)
  found
}

// A built-in word keeps its meaning. It's only left out if it's a noun in a longer phrase of hers
// that says the same, as in "cleaning lady".
fn gender_mentions(text: Str, all_words: [Word], wordings: [Wording]) -> List<Mention> {
  built_in = all_words.filter_map(built_in_mention)
  own = phrase_mentions(text, all_words, patterns(:gender, wordings))
    .filter(phrase => not built_in.any(word => word.span == phrase.span))
  built_in.filter(
    word => word.is_pronoun()
      or not own.any(phrase => phrase.span.contains(word.span) and phrase.detail == word.detail)
  ) + own
}

fn built_in_mention(word: Word) -> Mention? {
  known = try GenderedWord.from_name(word.lower)
  detail = Detail { topic: :gender, kinds: [known.gender.name] }
  Mention { span: word.span, detail, form: :gendered(known) }
}

// Phrases to look for, which are read as a column's are.
pub type Phrases { by_first_word: Map<Text, List<Pattern>> }

pub fn Phrases.new(phrases: [Text]) -> Phrases {
  Phrases {
    by_first_word: patterns(:column(0), phrases.map(phrase => Wording { phrase, kinds: [] })),
  }
}

// Whether a text's first words are one of the phrases.
pub fn Phrases.has_start_of(self, text: Str) -> Bool {
  [first] = words.split(text, most: 1) else return false
  candidates = @by_first_word.get(first.stem) else return false
  candidates.any(it => it.begins(text, words.split(text, most: it.words.size)))
}

// A variant is another spelling of a phrase, which the reporter didn't enter.
data Pattern { phrase: Text, words: List<Word>, detail: Detail, is_variant: Bool }

// A topic's phrases by their first word, with the longest first, so that "assistant manager"
// isn't read as "assistant". Her own phrases come before variants of the same length.
fn patterns(topic: Topic, wordings: [Wording]) -> Map<Text, List<Pattern>> {
  var by_first_word = Map<Text, List<Pattern>>()
  entered = wordings.map(it => it.phrase)
  phrases = wordings.map(it => Wording { ..it, phrase: words.name(it.phrase, entered) })
  for i, wording in phrases + phrases.flat_map(variants) {
    parts = words.split(wording.phrase)
    first = parts.first() else continue
    detail = Detail { topic, kinds: wording.kinds.sorted() }
    pattern = Pattern {
      phrase: wording.phrase,
      words: parts,
      detail,
      is_variant: i >= phrases.size,
    }

    by_first_word.get_or_insert(first.stem, []).push(pattern)
  }

  for _, edit list in by_first_word { list.sort_by(pattern => -pattern.words.size) }
  by_first_word
}

fn variants(wording: Wording) -> List<Wording> {
  words.variants(wording.phrase).map(phrase => Wording { ..wording, phrase })
}

fn phrase_mentions(
  text: Str,
  all_words: [Word],
  by_first_word: Map<Text, List<Pattern>>,
) -> List<Mention> {
  var found = List<Mention>(), covered_to = 0
  for at, word in all_words {
    candidates = by_first_word.get(word.stem) else continue
    pattern = candidates.first_where(it => it.begins(text, all_words[at..])) else continue
    last = all_words[at + pattern.words.size - 1]

    // Phrases that only overlap both count, but one that's inside a longer one doesn't.
    if last.span.end <= covered_to { continue }
    covered_to = last.span.end
    is_plural = last.lower.size > pattern.words[pattern.words.size - 1].lower.size
      or words.irregular_singular(pattern.phrase) is not none
      or (pattern.detail.topic == :gender and last.looks_plural())
    span = Span { start: word.span.start, end: last.span.end }
    found.push(Mention { span, detail: pattern.detail, form: :phrase(is_plural) })
  }

  found
}

fn Pattern.begins(self, text: Str, rest: [Word]) -> Bool {
  if rest.size < @words.size { return false }
  for i, wanted in @words {
    word = rest[i]
    if word.stem != wanted.stem { return false }
    if i > 0 and word.follows_stop and not wanted.follows_stop { return false }
    if i > 0 and word.follows_pause and not wanted.follows_pause { return false }
    if i > 0 and not is_read_across(word.joint, wanted.joint) { return false }
    spelled = wanted.span.of(@phrase)
    if @needs_capitals(spelled) and glyphs.as_seen(word.span.of(text)) != spelled { return false }
  }

  true
}

table is_read_across(in_story: Joint, in_phrase: Joint) -> Bool {
  :blank_line | _      => false
  :dash       | :plain => false
  _           | _      => true
}

// Without this, a department called IT would be found all through a story, and so would "WAs".
fn Pattern.needs_capitals(self, word: Str) -> Bool {
  word is "IT" | "OR" | "US" | "AM" | "A" or (@is_variant and word.get(1) is some('A'..='Z'))
}
