import ./helpers { hospital, linked, source_a, source_b }
import ./story { Span, Splice }

fn words_about(story: Story, source: SourceId) -> List<Text> {
  about(story, mentions.find(story.text, hospital()), source)
    .map(it => Text(it.span.of(story.text)))
}

fn loose_words(story: Story) -> List<Text> {
  loose(story, mentions.find(story.text, hospital()), [0, 1])
    .map(it => Text(it.span.of(story.text)))
}

test "details add up across paragraphs, and each source has its own" {
  text = "A manager spoke.\n\nA nurse agreed.\n\nThe first joined last spring, she said."
  story = linked(text, [
    ("A manager spoke.", source_a),
    ("A nurse agreed.", source_b),
    ("The first joined last spring, she said.", source_a),
  ])
  expect crowd.narrowing(hospital().groups(), details_about(story, hospital(), 0)) == [7, 3, 1]
  expect words_about(story, 1) == ["nurse"]
}

test "a pronoun outside any passage goes to the last source, and other details go loose" {
  text = "He began. A manager spoke.\n\nShe came long ago. A nurse agreed. His turn."
  story = linked(text, [("A manager spoke.", source_a), ("A nurse agreed.", source_b)])
  expect words_about(story, 0) == ["manager", "She"]
  expect words_about(story, 1) == ["nurse", "His"]
  expect loose_words(story) == ["He", "long ago"]
}

test "a pronoun goes to a source who comes later in its sentence" {
  story = linked("Though she was afraid, a manager spoke.", [("a manager", source_a)])
  expect words_about(story, 0) == ["she", "manager"]
}

test "someone else's passage is left out, and pronouns carry on past it" {
  text = "A manager spoke. The owner said he disagreed. She left."
  story =
    linked(text, [("A manager spoke.", source_a), ("The owner said he disagreed.", :someone_else)])
  expect words_about(story, 0) == ["manager", "She"]
  expect loose_words(story).is_empty()
}

test "a phrase that's only partly linked counts" {
  expect words_about(linked("joined last spring", [("joined la", source_a)]), 0) == ["last spring"]
}

table Sentence  | text: Str {
  manager       | "A manager spoke. "
  administrator | "So did the administrator. "
  nurse         | "“Nurses knew.” "
  spring        | "That was last spring. "
  she           | "She left. "
  he            | "They took his badge. "
  new_paragraph | "\n\n"
}

const place = hospital()
const staff = place.groups()

fn count_for_a(story: Story) -> Int { crowd.count(staff, details_about(story, place, 0)) }

test "writing on, and then linking more to a source, never adds to its crowd" (
  sentences: List<(Sentence, Bool?)>,
) {
  set_time_limit(120s)
  var story = Story(""), spans = List<Span>(), count = 61
  for (sentence, is_about_a) in sentences {
    end = story.text.size
    story.apply(Splice { span: Span { start: end, end }, text: sentence.text })
    spans.push(Span { start: end, end: story.text.size })
    expect count_for_a(story) <= count
    if is_about_a is some(is_a) {
      story.link(spans[spans.size - 1], if is_a { source_a } else { source_b })
    }

    count = count_for_a(story)
  }

  for span in spans {
    story.link(span, source_a)
    expect count_for_a(story) <= count
    count = count_for_a(story)
  }
}
