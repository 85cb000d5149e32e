// Gathers what the published stories say about a source. Each is read on its own, so no phrase,
// quotation or pronoun carries into the next.
import ./clues
import ./crowd { Detail }
import ./mentions { Mention }
import ./story { SourceId, Story }
import ./workplace { Workplace }

// One of the stories. A published one is given by its position, from 0.
pub type Place = published(Size) | draft

// A mention, and the story that it's in.
pub data Sighting { place: Place, mention: Mention }

// A story, and all of its mentions.
pub data Reading { story: Story, found: List<Mention> }

// All that's been published about a source. `details` has each once, in the order of learning them.
pub type Printed {
  pub readonly source: SourceId,
  pub readonly sightings: List<Sighting>,
  pub readonly details: List<Detail>,
}
  claim every sighting in @sightings { @details.has(sighting.mention.detail) }
  claim every detail in @details {
    any sighting in @sightings { sighting.mention.detail == detail }
  }

pub fn readings(published: [Story], workplace: Workplace) -> List<Reading> {
  claim result.size == published.size
  claim every i, story in published {
    result[i].story == story
      and mentions.find(story.text, workplace) returns _
      and result[i].found == mentions.find(story.text, workplace)
  }

  published.map(story => Reading { story, found: mentions.find(story.text, workplace) })
}

pub fn printed(stories: [Reading], source: SourceId) -> Printed {
  claim result.source == source

  claim every it in stories { clues.about(it.story, it.found, source) returns _ }

  // Each of the source's mentions is there under its own story, and nothing else is.
  claim every i, it in stories {
    every mention in clues.about(it.story, it.found, source) {
      result.sightings.has(Sighting { place: :published(i), mention })
    }
  }

  claim every sighting in result.sightings { is_published(sighting, stories, source) }

  var sightings = List<Sighting>()
  for i, it in stories {
    sightings.append(at(:published(i), clues.about(it.story, it.found, source)))
  }

  Printed { source, sightings, details: clues.details(sightings.map(it => it.mention)) }
}

spec fn is_published(sighting: Sighting, stories: [Reading], source: SourceId) -> Bool {
  sighting.place is :published(i)
    and i < stories.size
    and clues.about(stories[i].story, stories[i].found, source).has(sighting.mention)
}

pub fn at(place: Place, mentioned: [Mention]) -> List<Sighting> {
  mentioned.map(mention => Sighting { place, mention })
}

// Names the stories that some sightings are in, which are in order, as in "stories 1 to 3, 5 and
// the draft".
pub fn names(sightings: [Sighting]) -> Text {
  var runs = List<(Int, Int)>()
  for sighting in sightings {
    :published(index) = sighting.place else continue
    if edit runs.last() is some(run) and index <= run.1 {
      run.1 = index + 1
    } else {
      runs.push((index + 1, index + 1))
    }
  }

  var parts = runs.flat_map(((first, last)) => numbers(first, last))
  if not parts.is_empty() {
    parts[0] = if runs[0].0 == runs[runs.size - 1].1 {
      "story {parts[0]}"
    } else {
      "stories {parts[0]}"
    }
  }

  if sightings.any(it => it.place == :draft) { parts.push("the draft") }
  last = parts.pop() else return ""
  if parts.is_empty() { last } else { "{parts.join(", ")} and {last}" }
}

fn numbers(first: Int, last: Int) -> List<Text> {
  if last - first > 1 {
    ["{first} to {last}"]
  } else {
    List.filled_by(last - first + 1, i => "{first + i}")
  }
}
