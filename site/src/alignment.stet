// Of all the ways to pair parts of two texts, finds the best that has them in the same order.
import ./story { Span }

// Where a word, a sentence or a line was in the old text, and where it is in the new.
pub data Match { before: Span, after: Span }

pub data Candidate { pair: Match, weight: Int }

// Some candidates that are in order. `previous` is the chain that's left without the last of them.
data Chain { last: Match, weight: Int, previous: Size? }

// The candidates with the most weight that are in order in both texts, and have no part in common.
// A tie goes to the earlier place.
pub fn heaviest(candidates: [Candidate]) -> List<Match> {
  var chains = List<Chain>()

  // The chains that are worth extending. Each ends later in the new text, and weighs more.
  var best = List<Size>()
  for it in candidates.sorted_by(it => (it.pair.before.start, -it.pair.after.start)) {
    place = best.partition_point(i => chains[i].last.after.start < it.pair.after.start)
    previous: Size? = if place > 0 { best[place - 1] } else { none }
    weight = it.weight + (previous.map(i => chains[i].weight) else 0)
    rival = best.get(place).map(i => chains[i])
    if rival is some(chain) and chain.last.after == it.pair.after and chain.weight >= weight {
      continue
    }

    best.remove_range(place, best.partition_point(i => chains[i].weight <= weight))
    best.insert(place, chains.size)
    chains.push(Chain { last: it.pair, weight, previous })
  }

  var matches = List<Match>(), next: Size? = best.last()
  while next is some(i) {
    matches.push(chains[i].last)
    next = chains[i].previous
  }

  matches.reversed()
}
