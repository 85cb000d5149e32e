// Ways to paste into a story, and the example story by its paragraphs.
import ./clipping { Clipping }
import ./example
import ./helpers { span_of }
import ./story { Span, Story }
import ./typing

// Puts text in the selection's place, on a page that remembers what was last cut.
pub fn pasted_with(story: Story, selected: Span, text: Str, edit clipping: Clipping) -> Story {
  whole = story.text[..selected.start] + text + story.text[selected.end..]
  typing.follow(story, whole, selected, selected.start + text.size, edit clipping)
}

// The same, when nothing has been cut.
pub fn pasted(story: Story, selected: Span, text: Str) -> Story {
  var clipping = Clipping {}
  pasted_with(story, selected, text, edit clipping)
}

pub fn redrafted(story: Story, text: Str) -> Story {
  pasted(story, Span { start: 0, end: story.text.size }, text)
}

pub const sample = example.open().story

// The example's paragraphs are numbered from 1.
pub fn paragraph(number: Int) -> Text { sample.text.split_text("\n\n")[number - 1] }

pub fn in_order(numbers: [Int]) -> Text { numbers.map(paragraph).join("\n\n") }

pub fn replaced(part: Str, text: Str) -> Story { pasted(sample, span_of(sample.text, part), text) }
