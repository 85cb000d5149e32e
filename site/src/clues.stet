// Decides which of a story's mentions are about which source, and adds them up.
import ./crowd { Detail }
import ./mentions { Mention }
import ./prose
import ./story { Link, SourceId, Span, Splice, Story, Subject, place_after }
import ./workplace { Workplace }

part proofs/clues

// Every mention of a source, from anywhere in the story.
pub fn about(story: Story, found: [Mention], source: SourceId) -> List<Mention> {
  // Nothing that's in one of the source's passages is missed, even if only part of it is.
  claim every mention in found {
    every link in story.links {
      if link.subject == :source(source) and link.span.overlaps(mention.span) {
        result.has(mention)
      }
    }
  }

  // Nor is a pronoun that's in nobody's passage, if this source was the last to be spoken of.
  claim every mention in found {
    if mention.is_pronoun() and not is_linked(story, mention) and was_last(story, source, mention) {
      result.has(mention)
    }
  }

  // Outside the source's passages, only a pronoun that's in nobody's can count.
  claim every mention in result {
    found.has(mention)
      and (is_linked_to(story, mention, source)
        or (mention.is_pronoun() and not is_linked(story, mention)))
  }

  // These let the lemmas take one mention at a time.
  claim every mention in found { is_about(story, mention, source) returns _ }
  claim every mention in found { result.has(mention) == is_about(story, mention, source) }

  found.filter(mention => is_about(story, mention, source))
}

fn is_about(story: Story, mention: Mention, source: SourceId) -> Bool {
  is_linked_to(story, mention, source) or is_carried_to(story, mention, source)
}

spec fn was_last(story: Story, source: SourceId, mention: Mention) -> Bool {
  any link in story.links {
    link.subject == :source(source)
      and link.span.end <= mention.span.start
      and every other in story.links {
        other.subject == :someone_else
          or other.span.end <= link.span.end
          or other.span.end > mention.span.start
      }
  }
}

fn is_linked(story: Story, mention: Mention) -> Bool {
  claim result == any link in story.links { link.span.overlaps(mention.span) }

  story.links.any(link => link.span.overlaps(mention.span))
}

fn is_linked_to(story: Story, mention: Mention, source: SourceId) -> Bool {
  story.links.any(link => link.subject == :source(source) and link.span.overlaps(mention.span))
}

// Readers tie a pronoun to the last person described, or to one later in its own sentence. Someone
// else's passage in between doesn't stop that, since a wrong guess here would hide a detail.
fn is_carried_to(story: Story, pronoun: Mention, source: SourceId) -> Bool {
  if not pronoun.is_pronoun() or is_linked(story, pronoun) { return false }
  sentence = prose.sentence_at(story.text, pronoun.span.start)
  story.links.any(
    link => link.subject == :source(source)
      and (link.span.shares_text(sentence) or is_last_before(story, link, pronoun.span.start))
  )
}

fn is_last_before(story: Story, link: Link, at: Int) -> Bool {
  link.span.end <= at
    and not story.links.any(
      other => other.subject != :someone_else and link.span.end < other.span.end <= at
    )
}

// The mentions that count toward no source, and that she hasn't said are about someone else.
pub fn loose(story: Story, found: [Mention], sources: [SourceId]) -> List<Mention> {
  // No detail is passed over in silence. It's linked, or it counts toward a source, or it's here.
  claim every mention in found {
    result.has(mention)
      == (not is_linked(story, mention)
        and every source in sources { not is_about(story, mention, source) })
  }

  found.filter(
    mention => not is_linked(story, mention)
      and not sources.any(source => is_carried_to(story, mention, source))
  )
}

// The sentences that some mentions are in, each once.
pub fn sentences(text: Str, mentioned: [Mention]) -> List<Span> {
  Set.of(mentioned.map(it => prose.sentence_at(text, it.span.start))).keys()
}

// For each of the pronouns among some mentions, in order, whether it counts toward a source.
pub fn pronouns_about(story: Story, found: [Mention], source: SourceId) -> List<Bool> {
  found.filter(mention => mention.is_pronoun()).map(pronoun => is_about(story, pronoun, source))
}

// Those of some sources that a mention counts toward.
pub fn counted_toward(story: Story, mention: Mention, sources: [SourceId]) -> List<SourceId> {
  sources.filter(source => is_about(story, mention, source))
}

// The different details that a reader learns, in order: those `known` already, and then any others
// that these mentions give.
pub fn details(mentioned: [Mention], known: [Detail] = []) -> List<Detail> {
  claim known.size <= result.size and result[..known.size] == known
  claim every detail in known { result.has(detail) }
  claim every mention in mentioned { result.has(mention.detail) }
  claim every detail in result {
    known.has(detail) or any mention in mentioned { mention.detail == detail }
  }

  var distinct: List<Detail> = known
  for mention in mentioned {
    if not distinct.has(mention.detail) { distinct.push(mention.detail) }
  }

  distinct
}

// Reads a story from scratch, and adds all that it says about a source to what's been published.
pub fn details_about(
  story: Story,
  workplace: Workplace,
  source: SourceId,
  published: [Detail] = [],
) -> List<Detail> {
  details(about(story, mentions.find(story.text, workplace), source), known: published)
}

// How many people fit all that a story says about a source, and all that's been published.
pub fn count(
  story: Story,
  workplace: Workplace,
  source: SourceId,
  published: [Detail] = [],
) -> Int {
  spec known = details(about(story, mentions.find(story.text, workplace), source), known: published)
  claim result == crowd.fitting_all(workplace.groups(), known)
  claim result <= crowd.fitting_all(workplace.groups(), published)

  crowd.count(workplace.groups(), details_about(story, workplace, source, published: published))
}

// Reading the story from scratch doesn't panic.
pub spec fn can_be_read(story: Story, workplace: Workplace, source: SourceId) -> Bool {
  about(story, mentions.find(story.text, workplace), source) returns _
}

// The story, read on its own, gives this detail about the source.
pub spec fn says(story: Story, workplace: Workplace, source: SourceId, detail: Detail) -> Bool {
  can_be_read(story, workplace, source)
    and any mention in about(story, mentions.find(story.text, workplace), source) {
      mention.detail == detail
    }
}

// All that a story said about a source is still said after a change to it.
pub spec fn keeps_details(
  before: Story,
  after: Story,
  workplace: Workplace,
  source: SourceId,
) -> Bool {
  not can_be_read(after, workplace, source) or every detail: Detail {
    if says(before, workplace, source, detail) { says(after, workplace, source, detail) }
  }
}

// Added text can change a detail that was there, as "assistant" does to "manager", or part a
// pronoun from the rest of its sentence. This says that it does neither to a source's.
pub spec fn leaves_details_whole(
  story: Story,
  addition: Splice,
  text: Str,
  workplace: Workplace,
  source: SourceId,
) -> Bool {
  every mention in about(story, mentions.find(story.text, workplace), source) {
    any moved in mentions.find(text, workplace) {
      is_read_again(story.text, addition, text, mention, moved)
    }
  }
}

spec fn is_read_again(
  before: Str,
  addition: Splice,
  after: Str,
  mention: Mention,
  moved: Mention,
) -> Bool {
  sentence = prose.sentence_at(before, mention.span.start)
  moved.detail == mention.detail
    and moved.is_pronoun() == mention.is_pronoun()
    and mention.span.end <= before.size
    and not mention.span.overlaps(addition.span)
    and moved.span.start == place_after(mention.span.start, addition)
    and moved.span.size() == mention.span.size()
    and every at in sentence.start..sentence.end {
      not mention.is_pronoun()
        or prose.sentence_at(after, moved.span.start).has(place_after(at, addition))
    }
}
