// Stories for generated tests. They have few words, so their paragraphs often begin and end alike.
import ./drawn_links { Linking, Passage }
import ./pasting_helpers { pasted }
import ./story { Span, Story }

pub type Word = the | a | manager | driver | said | she | logs | were | cold
pub type Words = List<Word> where it.size <= 5

pub data Sentence { first: Word, rest: Words, is_quoted: Bool }

pub fn Sentence.text(self) -> Text {
  words = ([@first] + @rest).map(word => Text(word.name)).join(" ")
  text = "{words[..1].upper_ascii()}{words[1..]}."
  if @is_quoted { "“{text}”" } else { text }
}

pub data Paragraph { first: Sentence, second: Sentence?, linking: Linking }

pub fn Paragraph.text(self) -> Text {
  if @second is some(second) { "{@first.text()} {second.text()}" } else { @first.text() }
}

pub fn Paragraph.passage(self) -> Passage { Passage { text: @text(), linking: @linking } }

// Pastes over all of a story but `head` bytes at its start and `tail` at its end, which the draft
// has too. An edge that's inside a character moves outward.
pub fn pasted_between(story: Story, draft: Str, head: Size, tail: Size) -> Story {
  var start = head, end = story.text.size - tail
  while not story.text.is_boundary(start) { start -= 1 }
  while not story.text.is_boundary(end) { end += 1 }
  pasted(story, Span { start, end }, draft[start..draft.size - (story.text.size - end)])
}
