// What becomes of links when some or all of a story is selected and pasted over.
import ./example
import ./helpers { passages, source_a, source_b }
import ./story { Span, Story }
import ./typing { Clipping }

fn pasted(story: Story, selected: Span, text: Str) -> Story {
  var clipping = Clipping {}
  whole = story.text[..selected.start] + text + story.text[selected.end..]
  typing.follow(story, whole, selected.start + text.size, edit clipping)
}

fn redrafted(story: Story, text: Str) -> Story {
  pasted(story, Span { start: 0, end: story.text.size }, text)
}

const sample = example.open().story

// The example's paragraphs are numbered from 1.
fn paragraph(number: Int) -> Text { sample.text.split_text("\n\n")[number - 1] }

fn in_order(numbers: [Int]) -> Text { numbers.map(paragraph).join("\n\n") }

fn with_one_moved(from: Int, to: Int) -> List<Int> {
  var order: List<Int> = [1, 2, 3, 4, 5, 6, 7]
  order.insert(to, order.remove(from))
  order
}

// Expects a draft with the example's paragraphs in this order to have the example's links.
fn expect_example_links(draft: Text, order: [Int]) {
  revised = redrafted(sample, draft)
  paragraphs = draft.split_text("\n\n")
  for (subject, numbers) in [(source_a, [2, 6]), (source_b, [4, 4]), (:someone_else, [5, 5])] {
    var expected = List<Text>()
    for i, number in order {
      if numbers.has(number) { expected.push(paragraphs[i]) }
    }

    expect passages(revised, subject) == expected
  }
}

test "the example keeps its links whichever paragraph is moved, and wherever to" {
  order = with_one_moved(each(0..7), each(0..7))
  expect_example_links(in_order(order), order)
}

test "a draft can have both moved paragraphs and edited ones" {
  order = [1, 2, 3, 4, 6, 5, 7]
  draft = in_order(order).replace("nationwide", "national").replace("twice refused", "once refused")
  expect_example_links(draft, order)
}
