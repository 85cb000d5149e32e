// Finds where the sentences of some text stand in a draft that's pasted over it.
import diff
import ./prose
import ./story { Span }
import ./words

// Where a sentence or a paragraph was in the old text, and where it is in the new.
pub data Match { before: Span, after: Span }

pub data Tracing {
  kept: List<Match> = [],    // All that stands word for word.
  moved: List<Match> = [],   // Those of `kept` that have changed places, in the new text's order.
  edited: List<Match> = [],  // Sentences that have most of their old words, and haven't moved.
  added: List<Span> = [],    // The rest of the new text's sentences.
}

// A text, and the parts of it that have no match yet.
data Side { text: Str, unmatched: List<Span> }

pub fn trace(before: Str, replaced: Span, after: Str, pasted: Span) -> Tracing {
  // A lone letter isn't matched, since it may be the first of a word that's being typed.
  if pasted.size() == 1 { return Tracing { added: prose.divide(after, pasted, :piece) } }

  var earlier = Side { text: before, unmatched: [replaced] }
  var later = Side { text: after, unmatched: [pasted] }
  var kept = List<Match>()

  // Paragraphs go first, since they tell apart the copies of a sentence that's repeated.
  for unit in prose.Unit.all {
    earlier.divide(unit)
    later.divide(unit)
    kept.append(take_same(edit earlier, edit later))
  }

  kept.sort_by(it => it.after.start)
  similar = alike(earlier, later)
  staying = in_place(kept, similar)
  edited = similar.filter(it => staying.has(it))
  Tracing {
    kept,
    moved: kept.filter(it => not staying.has(it)),
    edited,
    added: later.unmatched.filter(span => not edited.any(it => it.after == span)),
  }
}

fn Side.divide(edit self, unit: prose.Unit) {
  @unmatched = @unmatched.flat_map(span => prose.divide(@text, span, unit))
}

fn Side.copies(self) -> Map<Text, List<Span>> {
  var by_text = Map<Text, List<Span>>()
  for span in @unmatched { by_text.get_or_insert(span.of(@text), []).push(span) }
  by_text
}

// Copies are matched in order, unless one has come or gone, since nothing would say which.
fn take_same(edit earlier: Side, edit later: Side) -> List<Match> {
  var matches = List<Match>()
  new_copies = later.copies()
  for text, olds in earlier.copies() {
    news = new_copies.get(text) else continue
    if news.size != olds.size { continue }
    for i, before in olds { matches.push(Match { before, after: news[i] }) }
  }

  (befores, afters) = (Set.of(matches.map(it => it.before)), Set.of(matches.map(it => it.after)))
  earlier.unmatched.retain(span => not befores.has(span))
  later.unmatched.retain(span => not afters.has(span))
  matches
}

// Sentences that have most of their words in common, with the most alike matched first.
fn alike(earlier: Side, later: Side) -> List<Match> {
  var candidates = List<(Int, Match)>()
  news = later.vocabularies(except: earlier)
  var places = Map<Text, List<Int>>()
  for i, (_, new_words) in news {
    for word in new_words { places.get_or_insert(word, []).push(i) }
  }

  for (before, old_words) in earlier.vocabularies(except: later) {
    var shared = List.filled(news.size, 0)
    for word in old_words {
      for i in places.get(word) else [] { shared[i] += 1 }
    }

    for i, (after, new_words) in news {
      differing = max(old_words.size, new_words.size) - shared[i]
      if shared[i] > differing { candidates.push((differing, Match { before, after })) }
    }
  }

  var matches = List<Match>(), befores = Set<Span>(), afters = Set<Span>()
  for (_, it) in candidates.sorted_by(((differing, _)) => differing) {
    if befores.has(it.before) or afters.has(it.after) { continue }
    befores.add(it.before)
    afters.add(it.after)
    matches.push(it)
  }

  matches
}

// The words of each unmatched sentence, apart from those that the other side has copies of.
fn Side.vocabularies(self, except: Side) -> List<(Span, Set<Text>)> {
  repeated = except.copies()
  @unmatched
    .filter(span => not repeated.has(span.of(@text)))
    .map(span => (span, Set.of(words.split(span.of(@text)).map(word => word.lower))))
}

// The most matches that are in the same order in both texts. If two have swapped, either could be
// the one that moved. An edited one counts double, since it's only followed if it stays.
fn in_place(kept: [Match], similar: [Match]) -> Set<Match> {
  votes = (kept + similar).map(it => (it, 1)) + similar.map(it => (it, 2))
  old_order = votes.sorted_by(((it, _)) => it.before.start)
  new_order = votes.sorted_by(((it, _)) => it.after.start)
  var staying = Set<Match>()
  for change in diff.items(old_order, new_order) {
    if change is :same(at, _) { staying.add(old_order[at].0) }
  }

  staying
}
