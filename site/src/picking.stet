// Decides which words a link button acts on.
import ./prose
import ./story { Span, Story, Subject }

pub fn passage(story: Story, selection: Span, _subject: Subject) -> Span? {
  prose.passage_at(story.text, selection)
}
