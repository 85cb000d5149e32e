type Place = Int where 0 <= it <= 4
type Weight = Int where 1 <= it <= 4
type Drawn = List<(Place, Place, Weight)> where it.size <= 8

fn candidate(before: Place, after: Place, weight: Int) -> Candidate {
  pair = Match {
    before: Span { start: before, end: before + 1 },
    after: Span { start: after, end: after + 1 },
  }

  Candidate { pair, weight }
}

fn precedes(first: Match, second: Match) -> Bool {
  first.before.end <= second.before.start and first.after.end <= second.after.start
}

// Tries each candidate as the first.
fn most_weight(candidates: [Candidate]) -> Int {
  candidates
      .map(
        first => first.weight + most_weight(candidates.filter(it => precedes(first.pair, it.pair)))
      )
      .max()
    else 0
}

test "the matches are in order, and no others that are weigh more" (drawn: Drawn) {
  by_pair = Map.of(drawn, ((before, after, weight)) => (candidate(before, after, 0).pair, weight))
  candidates = by_pair.map((pair, weight) => Candidate { pair, weight })
  matches = heaviest(candidates)
  for i in 1..matches.size { expect precedes(matches[i - 1], matches[i]) }
  expect matches.sum(it => by_pair.get(it) else panic("it's no candidate"))
    == most_weight(candidates)
}

test "a tie goes to the earlier place in either text" {
  first = candidate(0, 0, 1)
  expect heaviest([candidate(1, 0, 1), first]) == [first.pair]
  expect heaviest([candidate(0, 1, 1), first]) == [first.pair]
}
