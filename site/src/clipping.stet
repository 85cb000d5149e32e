// Remembers the links of text that's cut or dragged, and gives them back where it's pasted.
import ./prose
import ./splices
import ./story { SourceId, Span, Story, Subject }

// Text that was cut or dragged, with its links. `sentences` has those that it took whole.
pub data Clipping { passage: Story = Story(""), sentences: List<Span> = [] }

pub fn Clipping.of(story: Story, cut: Span) -> Clipping {
  claim result.passage.text == story.text[cut.start..cut.end]
  claim has_links_of(story, result.passage, Span { start: 0, end: cut.size() }, cut.start)

  var passage = Story(cut.of(story.text))
  if cut.size() > 0 {
    passage.relink(Span { start: 0, end: cut.size() }, story.links_in(cut, 0))
  }

  Clipping { passage, sentences: prose.whole_sentences(story.text, cut) }
}

pub fn Clipping.without(self, source: SourceId) -> Clipping {
  var rest = self
  rest.passage.drop_links(link => link.subject == :source(source))
  rest
}

// It's none if some text isn't what was cut. The blanks at its ends may differ, since a browser
// takes or adds them to keep a story's spacing, as Chromium does in a drag.
pub fn Clipping.pasted_as(self, text: Str) -> Clipping? {
  claim if text == @passage.text { result == self }
  claim if result is some(it) {
    it.passage.text == text and text.trim() == @passage.text.trim()
  }

  if text == @passage.text { return self }
  if text.is_blank() or text.trim() != @passage.text.trim() { return none }
  (from, to) = (without_blanks(@passage.text), without_blanks(text))
  var passage = Story(text)
  passage.relink(to, @passage.links_in(from, to.start))
  sentences = @sentences.map(
    it => Span { start: it.start - from.start, end: it.end - from.start }.shifted(to.start)
  )
  pasted = Clipping { passage, sentences }
  if pasted.is_worth_following() { pasted } else { none }
}

fn without_blanks(text: Str) -> Span {
  Span { start: text.size - text.trim_start().size, end: text.trim_end().size }
}

pub fn Clipping.linked_sentences(self) -> List<Span> {
  @sentences.filter(span => @passage.links.any(link => link.span.overlaps(span)))
}

// A whole sentence may be shorter than other passages, as "He ran." is.
pub fn Clipping.is_worth_following(self) -> Bool {
  @passage.text.size >= splices.min_passage_size
    or (@passage.text.char_count() > 1 and not @linked_sentences().is_empty())
}

// Adds the passage's links to any that it took on being pasted at `start`.
pub fn Clipping.restore_links(self, edit story: Story, start: Size) {
  claim story.text == old story.text
  claim has_sources_of(story, @passage, start)
  claim is_same_outside(story, old story, start, start + @passage.text.size)

  for link in @passage.links { story.link(link.span.shifted(start), link.subject) }
}

// Gives each whole sentence that has links exactly those. A neighbor's link goes from the blanks
// that were pasted too, or it would carry the next pronoun.
pub fn Clipping.restore_sentences(self, edit story: Story, start: Size) {
  claim story.text == old story.text
  claim every sentence in @linked_sentences() { has_links_of(story, @passage, sentence, start) }
  claim if has_sources_of(old story, @passage, start) { has_sources_of(story, @passage, start) }
  claim is_same_outside(story, old story, start, start + @passage.text.size)

  for sentence in @linked_sentences() {
    span = prose.with_blanks(@passage.text, sentence)
    links = @passage.links_in(span, start + span.start)
    story.relink(span.shifted(start), links)
  }
}

pub spec fn has_sources_of(story: Story, passage: Story, start: Int) -> Bool {
  every link in passage.links {
    every at in link.span.start..link.span.end {
      link.subject == :someone_else
        or passage.is_about(at, :someone_else)
        or story.is_about(start + at, link.subject)
    }
  }
}

// `passage` stands in the story at `start`, where this part of it has exactly the same links.
pub spec fn has_links_of(story: Story, passage: Story, part: Span, start: Int) -> Bool {
  every at in part.start..part.end {
    every subject: Subject {
      story.is_about(start + at, subject) == passage.is_about(at, subject)
    }
  }
}

spec fn is_same_outside(story: Story, other: Story, start: Int, end: Int) -> Bool {
  every at: Int {
    every subject: Subject {
      start <= at < end or story.is_about(at, subject) == other.is_about(at, subject)
    }
  }
}
