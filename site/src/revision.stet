// Says what a paste did to the paragraphs that it touches. They're compared whole, since a selection
// can begin or end in the middle of a sentence.
import ./alignment { Match }
import ./drafts
import ./prose
import ./story { Span, Splice }

pub data Revision {
  unchanged: List<Match> = [],
  new_paragraphs: List<Span> = [],  // Those that take no old text's place.
}

pub fn of(before: Str, splice: Splice, after: Str) -> Revision {
  // To type over a selection or delete it, or to paste with none, isn't to revise.
  if splice.span.size() == 0 or splice.text.char_count() <= 1 { return Revision {} }

  (replaced, pasted) = (widened(before, splice.span), widened(after, splice.new_span()))
  tracing = drafts.trace(before, replaced, after, pasted, finest: :sentence)
  is_same = Set.of(tracing.edited.filter(it => it.before.of(before) == it.after.of(after)))
  unchanged = tracing.kept + is_same.keys()
  edited = tracing.edited.filter(it => not is_same.has(it))
  olds = prose.divide(before, replaced, :paragraph)
  news = prose.divide(after, pasted, :paragraph)

  old_numbers = Map.of(List.filled_by(olds.size, i => i), i => (olds[i].start, i))
  old_starts = Map.of(unchanged, it => (it.after.start, it.before.start))
  origins = news.map(span => {
    number = try old_numbers.get(try old_starts.get(span.start))
    if olds[number].of(before) == span.of(after) { some(number) } else { none }
  })

  Revision {
    unchanged,
    new_paragraphs: insertions(news, origins, olds.size)
      .filter(span => not edited.any(it => it.after.overlaps(span))),
  }
}

fn widened(text: Str, span: Span) -> Span {
  Span {
    start: prose.paragraph_at(text, span.start).start,
    end: prose.paragraph_at(text, span.end).end,
  }
}

// The runs of changed paragraphs that can't be a rewrite, since the unchanged paragraph on each side
// has lost no neighbor there. `origins` has the old number of each paragraph that's unchanged.
fn insertions(paragraphs: [Span], origins: [Int?], old_count: Int) -> List<Span> {
  // What lies beyond either end counts as an unchanged paragraph.
  standing = Set.of(origins.filter_map(it => it) + [-1, old_count])
  var runs = List<Span>(), first = 0, previous = -1
  for i, origin in origins + [some(old_count)] {
    next = origin else continue
    if first < i and standing.has(previous + 1) and standing.has(next - 1) {
      runs.push(Span { start: paragraphs[first].start, end: paragraphs[i - 1].end })
    }

    first = i + 1
    previous = next
  }

  runs
}
