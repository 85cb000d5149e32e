// Says what a paste did to the lines that it touches. They're compared whole, since a selection can
// begin or end in the middle of a sentence, and half of one can't show that it was lightly edited.
import diff
import ./alignment { Match }
import ./drafts
import ./prose
import ./story { Span, Splice }
import ./words

// A sentence that was lightly edited and not moved, or as much of it as was selected.
pub data Edit { sentence: Match, words_left: List<Match>, is_beside_cut: Bool }

// The first three are as in `drafts.Comparison`.
pub data Revision {
  kept: List<Match> = [],
  edited: List<Edit> = [],
  edited_and_moved: List<Match> = [],  // Only those that were selected whole.
  added_lines: List<Span> = [],        // Each run of lines that takes no old text's place.
}

// To type one character over a selection or delete it, or to paste with none, isn't to revise.
pub fn is_paste_over_text(splice: Splice) -> Bool {
  splice.span.size() > 0 and splice.text.char_count() > 1
}

pub fn of(before: Str, splice: Splice, after: Str) -> Revision {
  if not is_paste_over_text(splice) { return Revision {} }

  (replaced, pasted) = (whole_lines(before, splice.span), whole_lines(after, splice.new_span()))
  compared = drafts.compare(before, replaced, after, pasted, finest: :sentence_in_line)
  is_same = Set.of(compared.edited.filter(it => it.before.of(before) == it.after.of(after)))
  kept = compared.kept + is_same.keys()
  changed = compared.edited.filter(it => not is_same.has(it))
  edited = changed.filter_map(it => {
    sentence = Match {
      before: try it.before.intersection(splice.span),
      after: try it.after.intersection(splice.new_span()),
    }

    some(Edit {
      sentence,
      words_left: words_left(before, after, sentence),
      is_beside_cut: is_beside_cut(before, after, it, compared.removed),
    })
  })

  olds = prose.divide(before, replaced, :line)
  news = prose.divide(after, pasted, :line)
  added_lines = insertions(news, origins(before, olds, after, news, kept), olds.size)
    .filter(span => not changed.any(it => it.after.overlaps(span)))
  edited_and_moved = compared.edited_and_moved.filter(
    it => splice.span.contains(it.before) and splice.new_span().contains(it.after)
  )
  Revision { kept, edited, edited_and_moved, added_lines }
}

fn whole_lines(text: Str, span: Span) -> Span {
  Span { start: prose.line_at(text, span.start).start, end: prose.line_at(text, span.end).end }
}

// The words that are still in order, and any that's once in each version, wherever it has gone.
fn words_left(before: Str, after: Str, sentence: Match) -> List<Match> {
  (olds, news) = (words.within(before, sentence.before), words.within(after, sentence.after))

  // A word is the same if it has only gained or lost a capital, which leaves its size as it was.
  old_keys = olds.map(word => word.span.of(before).lower_ascii())
  new_keys = news.map(word => word.span.of(after).lower_ascii())
  diff.items(old_keys, new_keys).filter_map(change => {
    (i, j) = match change {
      :same(was, now) => (was, now)
      :added(now) if is_once(old_keys, new_keys[now]) and is_once(new_keys, new_keys[now]) =>
        (try old_keys.find(new_keys[now]), now)
      else => return none
    }

    some(Match { before: olds[i].span, after: news[j].span })
  })
}

fn is_once(keys: [Text], key: Str) -> Bool { keys.count(it => it == key) == 1 }

// A neighbor was merged and not cut, if the sentence has gained most of the words it had to give.
fn is_beside_cut(before: Str, after: Str, sentence: Match, removed: [Span]) -> Bool {
  around = prose.with_blanks(before, sentence.before)
  removed.filter(span => span.end == around.start or span.start == around.end).any(neighbor => {
    had = drafts.vocabulary(sentence.before.of(before))
    to_give = drafts.vocabulary(neighbor.of(before)).difference(had)
    to_give.intersection(drafts.vocabulary(sentence.after.of(after))).size * 2 <= to_give.size
  })
}

// For each new line, which of the old ones it is, if it's unchanged.
fn origins(before: Str, olds: [Span], after: Str, news: [Span], kept: [Match]) -> List<Int?> {
  old_starts = Map.of(kept, it => (it.after.start, it.before.start))
  news.map(span => {
    start = try old_starts.get(span.start)
    number = olds.partition_point(it => it.end <= start)
    if olds[number].of(before) == span.of(after) { some(number) } else { none }
  })
}

// The runs of changed lines that can't be a rewrite, since the unchanged line on each
// side has lost no neighbor there.
fn insertions(lines: [Span], numbers: [Int?], old_count: Int) -> List<Span> {
  // What lies beyond either end counts as an unchanged line.
  standing = Set.of(numbers.filter_map(it => it) + [-1, old_count])
  var runs = List<Span>(), first = 0, previous = -1
  for i, number in numbers + [some(old_count)] {
    next = number else continue
    if first < i and standing.has(previous + 1) and standing.has(next - 1) {
      runs.push(Span { start: lines[first].start, end: lines[i - 1].end })
    }

    first = i + 1
    previous = next
  }

  runs
}
