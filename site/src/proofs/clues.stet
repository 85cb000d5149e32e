// Shows that linking more to a source, or adding text, leaves each of their mentions theirs.
part of clues

// The source is spoken of before a place, and no other source is after that.
spec fn spoke_last(story: Story, source: SourceId, place: Int) -> Bool {
  any at in 0..place { speaks_last_at(story, source, at, place) }
}

spec fn speaks_last_at(story: Story, source: SourceId, at: Int, place: Int) -> Bool {
  story.is_about(at, :source(source)) and every later in at + 1..place {
    every other: SourceId { other == source or not story.is_about(later, :source(other)) }
  }
}

spec fn has_any_about(story: Story, span: Span, subject: Subject) -> Bool {
  any at in span.start..span.end { story.is_about(at, subject) }
}

spec fn is_unlinked(story: Story, span: Span) -> Bool {
  every at in span.start..span.end {
    every subject: Subject { not story.is_about(at, subject) }
  }
}

// What `is_about` asks of the links, in terms of whom each byte is about. An edit may split or
// join links, and says only what becomes of that.
spec fn is_about_by_bytes(story: Story, mention: Mention, source: SourceId) -> Bool {
  has_any_about(story, mention.span, :source(source))
    or (mention.is_pronoun()
      and is_unlinked(story, mention.span)
      and (has_any_about(story, prose.sentence_at(story.text, mention.span.start), :source(source))
        or spoke_last(story, source, mention.span.start)))
}

proof fn sharing_text(story: Story, span: Span, subject: Subject) {
  claim has_any_about(story, span, subject)
    == any link in story.links { link.subject == subject and link.span.shares_text(span) }

  prove every link in story.links {
    if link.subject == subject and link.span.shares_text(span) {
      story.is_about(max(link.span.start, span.start), subject)
    }
  }
}

proof fn being_unlinked(story: Story, mention: Mention) {
  claim is_unlinked(story, mention.span) == not is_linked(story, mention)

  prove every link in story.links {
    if link.span.overlaps(mention.span) {
      story.is_about(max(link.span.start, mention.span.start), link.subject)
    }
  }
}

proof fn last_link_speaks_last(story: Story, mention: Mention, source: SourceId, link: Link) {
  require not is_linked(story, mention)
  require story.links.has(link) and link.subject == :source(source)
  require is_last_before(story, link, mention.span.start)
  claim spoke_last(story, source, mention.span.start)

  prove speaks_last_at(story, source, link.span.end - 1, mention.span.start)
}

proof fn last_speaker_has_last_link(story: Story, mention: Mention, source: SourceId, at: Int) {
  require not is_linked(story, mention)
  require at < mention.span.start and speaks_last_at(story, source, at, mention.span.start)
  claim any link in story.links {
    link.subject == :source(source) and is_last_before(story, link, mention.span.start)
  }

  own = story.links.filter(
    it => it.subject == :source(source) and it.span.end <= mention.span.start
  )
  if own.max_by(it => it.span.end) is some(latest) {
    prove every other in story.links { story.is_about(other.span.end - 1, other.subject) }

    // The link that has `at` may not be the source's last, but their last is everyone's.
    prove is_last_before(story, latest, mention.span.start)
  }
}

proof fn about_by_bytes(story: Story, mention: Mention, source: SourceId) {
  require is_about(story, mention, source) returns _
  claim is_about(story, mention, source) == is_about_by_bytes(story, mention, source)

  sharing_text(story, mention.span, :source(source))
  being_unlinked(story, mention)
  if mention.is_pronoun() and not is_linked(story, mention) {
    place = mention.span.start
    prove every link in story.links {
      if link.subject == :source(source) and is_last_before(story, link, place) {
        spoke_last(story, source, place)
      }
    } by {
      last_link_speaks_last(story, mention, source, link)
    }

    prove every at in 0..place {
      if speaks_last_at(story, source, at, place) { is_about(story, mention, source) }
    } by {
      last_speaker_has_last_link(story, mention, source, at)
    }
  }
}

// `after` has the same text, and no new link but the source's, who has lost none.
pub spec fn links_more(before: Story, after: Story, source: SourceId) -> Bool {
  after.text == before.text and every at: Int {
    every subject: Subject {
      if subject == :source(source) {
        if before.is_about(at, subject) { after.is_about(at, subject) }
      } else {
        if after.is_about(at, subject) { before.is_about(at, subject) }
      }
    }
  }
}

proof fn linking_keeps_mention(before: Story, after: Story, mention: Mention, source: SourceId) {
  require links_more(before, after, source)
  require is_about(before, mention, source) returns _ and is_about(before, mention, source)
  require is_about(after, mention, source) returns _
  claim is_about(after, mention, source)

  // Put in terms of bytes, each way of being the source's only gains by their linking more.
  about_by_bytes(before, mention, source)
  about_by_bytes(after, mention, source)
}

pub proof fn linking_more(before: Story, after: Story, workplace: Workplace, source: SourceId) {
  require links_more(before, after, source)
  claim keeps_details(before, after, workplace, source)

  if mentions.find(before.text, workplace) returns found
      and about(before, found, source) returns _
      and about(after, found, source) returns _ {
    prove every mention in about(before, found, source) {
      about(after, found, source).has(mention)
    } by {
      linking_keeps_mention(before, after, mention, source)
    }
  }
}

// What `Story.apply` says of added text, by places in the new story.
spec fn is_added(before: Story, addition: Splice, after: Story) -> Bool {
  (start, size) = (addition.span.start, addition.text.size)
  addition.span.size() == 0
    and every at: Int {
      every source: SourceId {
        if start <= at < start + size and not before.is_about(start, :source(source)) {
          after.is_about(at, :source(source))
            == (before.is_about(start - 1, :source(source)) and at < start + first_line(addition))
        }
      }
    }
    and every at in 0..before.text.size + size {
      every subject: Subject {
        start <= at < start + size
          or after.is_about(at, subject)
            == before.is_about(if at < start { at } else { at - size }, subject)
      }
    }
}

spec fn first_line(addition: Splice) -> Int { addition.text.find('\n') else addition.text.size }

proof fn splicing_adds(before: Story, addition: Splice, after: Story) {
  require addition.span.size() == 0 and addition.span.lies_in(before.text)
  require before.spliced(addition) returns _ and after == before.spliced(addition)
  claim is_added(before, addition, after)
}

proof fn adding_keeps_last_speaker(
  before: Story,
  addition: Splice,
  after: Story,
  source: SourceId,
  mention: Mention,
  at: Int,
) {
  require is_added(before, addition, after)
  require is_unlinked(before, mention.span) and mention.span.end <= before.text.size
  require 0 <= at < mention.span.start and speaks_last_at(before, source, at, mention.span.start)
  claim spoke_last(after, source, place_after(mention.span.start, addition))

  (start, place) = (addition.span.start, place_after(mention.span.start, addition))
  if at + 1 != start {
    prove speaks_last_at(after, source, place_after(at, addition), place)
  } else if before.is_about(start, :source(source)) {
    prove speaks_last_at(after, source, place_after(start, addition), place)
  } else {
    prove speaks_last_at(after, source, at + first_line(addition), place)
  }
}

proof fn adding_keeps_mention(
  before: Story,
  addition: Splice,
  after: Story,
  source: SourceId,
  mention: Mention,
  moved: Mention,
) {
  require is_added(before, addition, after)
  require is_read_again(before.text, addition, after.text, mention, moved)
  require is_about(before, mention, source) returns _ and is_about(before, mention, source)
  require is_about(after, moved, source) returns _
  claim is_about(after, moved, source)

  // Put in terms of bytes, each way of being the source's just moves along with the text.
  about_by_bytes(before, mention, source)
  about_by_bytes(after, moved, source)
  prove every at in 0..before.text.size {
    if before.is_about(at, :source(source)) {
      after.is_about(place_after(at, addition), :source(source))
    }
  }

  if is_unlinked(before, mention.span) {
    prove every at in 0..mention.span.start {
      if speaks_last_at(before, source, at, mention.span.start) {
        spoke_last(after, source, moved.span.start)
      }
    } by {
      adding_keeps_last_speaker(before, addition, after, source, mention, at)
    }
  }
}

pub proof fn adding_text(
  before: Story,
  addition: Splice,
  after: Story,
  workplace: Workplace,
  source: SourceId,
) {
  require addition.span.size() == 0 and addition.span.lies_in(before.text)
  require before.spliced(addition) returns _ and after == before.spliced(addition)
  claim if leaves_details_whole(before, addition, after.text, workplace, source) {
    keeps_details(before, after, workplace, source)
  }

  splicing_adds(before, addition, after)
  if leaves_details_whole(before, addition, after.text, workplace, source)
      and about(before, mentions.find(before.text, workplace), source) returns _
      and about(after, mentions.find(after.text, workplace), source) returns _ {
    found = mentions.find(after.text, workplace)
    prove every mention in about(before, mentions.find(before.text, workplace), source) {
      any moved in about(after, found, source) { moved.detail == mention.detail }
    } by {
      prove every moved in found {
        if is_read_again(before.text, addition, after.text, mention, moved) {
          about(after, found, source).has(moved)
        }
      } by {
        adding_keeps_mention(before, addition, after, source, mention, moved)
      }
    }
  }
}
