// Links the pronouns that a rewording would move, so that they count as they did.
import ./clues
import ./mentions { Mention }
import ./story { SourceId, Span, Story, Subject }

// `span` is the pronoun's place in the reworded story.
pub data PronounLink { span: Span, sources: List<SourceId> }

// `before` and `after` have the same pronouns, in the original and in the reworded story. One that
// counted toward nobody has no source to be linked to, so this can't always hold it.
pub fn add(
  edit story: Story,
  after: [Mention],
  original: Story,
  before: [Mention],
) -> List<PronounLink> {
  claim is_same_apart_from(result, story, old story)
  claim every link in result {
    any pronoun in after { pronoun.span == link.span }
  }

  var added = List<PronounLink>()
  if before.size != after.size { return added }
  everyone = original.sources()
  var waiting = List.filled_by(before.size, i => i)
  counted = before.map(pronoun => clues.counted_toward(original, pronoun, everyone))

  // A new link can move other pronouns in its turn.
  loop {
    moved = waiting.filter(i => clues.counted_toward(story, after[i], everyone) != counted[i])
    if moved.is_empty() { return added }
    waiting.retain(i => not moved.has(i))
    for i in moved {
      link = PronounLink { span: after[i].span, sources: counted[i] }
      set_sources(edit story, link, everyone)
      added.push(link)
    }
  }
}

fn set_sources(edit story: Story, link: PronounLink, everyone: [SourceId]) {
  claim is_same_apart_from([link], story, old story)

  for source in everyone {
    if link.sources.has(source) {
      story.link(link.span, :source(source))
    } else {
      story.unlink(link.span, :source(source))
    }
  }
}

// The two stories have the same text, and the same links on all but these pronouns.
pub spec fn is_same_apart_from(links: [PronounLink], story: Story, other: Story) -> Bool {
  story.text == other.text and every at: Int {
    every subject: Subject {
      story.is_about(at, subject) == other.is_about(at, subject)
        or any link in links { link.span.has(at) }
    }
  }
}
