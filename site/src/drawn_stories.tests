// Stories for generated tests. They have few words, so their paragraphs often begin and end alike.
import ./helpers { source_a, source_b }
import ./pasting_helpers { pasted }
import ./story { Span, Story, Subject }

pub type Word = the | a | manager | driver | said | she | logs | were | cold
pub type Words = List<Word> where it.size <= 5

pub data Sentence { first: Word, rest: Words, is_quoted: Bool }

pub fn Sentence.text(self) -> Text {
  words = ([@first] + @rest).map(word => Text(word.name)).join(" ")
  text = "{words[..1].upper_ascii()}{words[1..]}."
  if @is_quoted { "“{text}”" } else { text }
}

pub type Linking = unlinked | to_a | to_b | to_both | to_someone_else | first_word | run_on

pub data Paragraph { first: Sentence, second: Sentence?, linking: Linking }

pub fn Paragraph.text(self) -> Text {
  if @second is some(second) { "{@first.text()} {second.text()}" } else { @first.text() }
}

// Where each of these paragraphs is, once they're joined.
pub fn places(paragraphs: [Text]) -> List<Span> {
  var spans = List<Span>(), start = 0
  for text in paragraphs {
    spans.push(Span { start, end: start + text.size })
    start += text.size + 2
  }

  spans
}

pub fn story_of(paragraphs: [Text], linkings: [Linking]) -> Story {
  var story = Story(paragraphs.join("\n\n"))
  for i, whole in places(paragraphs) {
    opening = Span { ..whole, end: whole.start + paragraphs[i].cut(' ').0.size }
    links: List<(Span, Subject)> = match linkings[i] {
      :unlinked => []
      :to_a => [(whole, source_a)]
      :to_b => [(whole, source_b)]
      :to_both => [(whole, source_a), (whole, source_b)]
      :to_someone_else => [(whole, :someone_else)]
      :first_word => [(whole, source_a), (opening, :someone_else)]
      :run_on => [(Span { start: 0, end: whole.end }, source_a)]
    }

    for (span, subject) in links { story.link(span, subject) }
  }

  story
}

// Pastes over all of a story but `head` bytes at its start and `tail` at its end, which the draft
// has too. An edge that's inside a character moves outward.
pub fn pasted_between(story: Story, draft: Str, head: Size, tail: Size) -> Story {
  var start = head, end = story.text.size - tail
  while not story.text.is_boundary(start) { start -= 1 }
  while not story.text.is_boundary(end) { end += 1 }
  pasted(story, Span { start, end }, draft[start..draft.size - (story.text.size - end)])
}
