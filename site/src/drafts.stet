// Compares a part of one draft with a part of the next, and finds where each sentence now stands.
import ./alignment { Candidate, Match }
import ./prose
import ./story { Span }
import ./words

// What a match that stands word for word counts for, in deciding which have moved.
const kept_weight = 1000

pub data Comparison {
  kept: List<Match> = [],  // All that stands word for word, and as many times as it did.
  moved: List<Match> = [],  // Those of `kept` that have changed places, in the new text's order.
  edited: List<Match> = [],  // Other sentences that have most of their words, and haven't moved.
  added: List<Span> = [],  // The rest of the new text's sentences.
  removed: List<Span> = [],  // The rest of the old text's.
  edited_and_moved: List<Match> = [],  // Each is one of `removed`, and the one of `added` like it.
}

// A text, and the parts of it that have no match yet.
data Side { text: Str, unmatched: List<Span> }

pub fn compare(
  before: Str,
  replaced: Span,
  after: Str,
  pasted: Span,
  finest: prose.Unit = :piece,
) -> Comparison {
  // A lone letter isn't matched, since it may be the first of a word that's being typed.
  if pasted.size() == 1 {
    return Comparison { added: prose.divide(after, pasted, finest) }
  }

  var earlier = Side { text: before, unmatched: [replaced] }
  var later = Side { text: after, unmatched: [pasted] }
  var kept = List<Match>()

  // Lines go first, since they tell apart the copies of a sentence that's repeated.
  for unit in prose.Unit.all {
    earlier.divide(unit)
    later.divide(unit)
    kept.append(take_same(edit earlier, edit later))
    if unit == finest { break }
  }

  kept.sort_by(it => it.after.start)
  similar = alike(earlier, later, kept)
  staying = alignment.heaviest(kept.map(pair => Candidate { pair, weight: kept_weight }) + similar)
  (is_kept, is_staying) = (Set.of(kept), Set.of(staying))
  edited = staying.filter(it => not is_kept.has(it))
  set_aside(edit earlier, edit later, edited)
  Comparison {
    kept,
    moved: kept.filter(it => not is_staying.has(it)),
    edited,
    added: later.unmatched,
    removed: earlier.unmatched,
    edited_and_moved: unrivaled(similar.map(it => it.pair), earlier, later),
  }
}

// The pairs of unmatched sentences in which neither is like any other, since order can't settle it.
fn unrivaled(pairs: [Match], earlier: Side, later: Side) -> List<Match> {
  (olds, news) = (Set.of(earlier.unmatched), Set.of(later.unmatched))
  open = pairs.filter(it => olds.has(it.before) and news.has(it.after))
  open.filter(
    it => open.all(other => other == it or (other.before != it.before and other.after != it.after))
  )
}

fn Side.divide(edit self, unit: prose.Unit) {
  @unmatched = @unmatched.flat_map(span => prose.divide(@text, span, unit))
}

fn Side.copies(self) -> Map<Text, List<Span>> {
  var by_text = Map<Text, List<Span>>()
  for span in @unmatched { by_text.get_or_insert(span.of(@text), []).push(span) }
  by_text
}

// Copies are matched in order, unless one has come or gone, since then only its place says which.
fn take_same(edit earlier: Side, edit later: Side) -> List<Match> {
  var matches = List<Match>()
  new_copies = later.copies()
  for text, olds in earlier.copies() {
    news = new_copies.get(text) else continue
    if news.size != olds.size { continue }
    for i, before in olds { matches.push(Match { before, after: news[i] }) }
  }

  set_aside(edit earlier, edit later, matches)
  matches
}

fn set_aside(edit earlier: Side, edit later: Side, matches: [Match]) {
  (befores, afters) = (Set.of(matches.map(it => it.before)), Set.of(matches.map(it => it.after)))
  earlier.unmatched.retain(span => not befores.has(span))
  later.unmatched.retain(span => not afters.has(span))
}

// Each pair of sentences that have most of their words in common. One counts for more than a kept
// sentence, since it's only followed if it stays, and for nearly two if they're very alike. It
// counts for one more if their lines have a kept sentence in common.
fn alike(earlier: Side, later: Side, kept: [Match]) -> List<Candidate> {
  var candidates = List<Candidate>()
  related = Set.of(kept.map(it => (earlier.line_start(it.before), later.line_start(it.after))))
  new_lines = later.unmatched.map(span => later.line_start(span))
  news = later.vocabularies()
  var places = Map<Text, List<Int>>()
  for i, (_, new_words) in news {
    for word in new_words { places.get_or_insert(word, []).push(i) }
  }

  for (before, old_words) in earlier.vocabularies() {
    var shared = List.filled(news.size, 0)
    for word in old_words {
      for i in places.get(word) else [] { shared[i] += 1 }
    }

    old_line = earlier.line_start(before)
    for i, (after, new_words) in news {
      size = max(old_words.size, new_words.size)
      if shared[i] * 2 <= size { continue }
      bonus = if related.has((old_line, new_lines[i])) { kept_weight } else { 0 }
      weight = (2 * kept_weight - 1) * shared[i] / size + bonus
      candidates.push(Candidate { pair: Match { before, after }, weight })
    }
  }

  candidates
}

fn Side.line_start(self, sentence: Span) -> Size { prose.line_at(@text, sentence.start).start }

fn Side.vocabularies(self) -> List<(Span, Set<Text>)> {
  @unmatched.map(span => (span, vocabulary(span.of(@text))))
}

// A line without words, such as a row of stars, is only like its own copies.
pub fn vocabulary(text: Str) -> Set<Text> {
  Set.of(if words.has_any(text) { words.split(text).map(word => word.lower) } else { [Text(text)] })
}
