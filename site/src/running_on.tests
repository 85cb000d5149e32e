// Where a sentence runs on past a stop or a line break, for a click and for an unlinked pronoun.
import test_tabs { css }
import ./clues
import ./example
import ./helpers { linked, source_a, source_b, span_of }
import ./mentions
import ./notebook { Notebook }
import ./page_helpers { click_detail, counts, open_book }
import ./prose
import ./story { Span, Story }
import ./words

const times: List<Text> = [
  "on Jan. 5,", "at 5 a.m. Monday,", "with Gov. Lee,", "on Monday,\n", "on\nMonday,",
]

const first = "A driver saw the logs."

fn second(time: Str) -> Text {
  "After she came in {time} the manager in dry goods saw them too."
}

fn in_warehouse(story: Story) -> Notebook { Notebook { ..example.open(), story } }

test "a click links all of a sentence that has a date, a title or a line break" with test_tabs {
  set_time_limit(120s)
  sentence = second(each(times))
  tab = open_book(in_warehouse(Story("{first}\n\n{sentence}")))
  click_detail(tab, "driver")
  tab.click("About Source B")
  click_detail(tab, "manager")
  tab.click("About Source A")
  expect counts(tab) == ["Source A 4", "Source B 34"] and tab.is_visible("Too few people fit")
  expect tab.texts(css(".highlights .linked.tint-0")).join(" ") == sentence.words().list().join(" ")
}

test "an unlinked pronoun counts toward a source who comes after one of those" {
  book = in_warehouse(linked("{first}\n\n{second(each(times))}", [
    (first, source_b),
    ("the manager in dry goods", source_a),
  ]))
  expect book.count(0) == 4 and book.count(1) == 5
}

// The rest draws sentences from these, and wraps them anywhere.
const middles: List<Text> = [
  "on Jan. 5", "on Feb. 28", "in Sept. 2019", "by Dec. 1,", "(on Aug. 3)", "at 5 a.m. Monday",
  "at 11:30 p.m. Sunday,", "at 5 P.M. March 2", "at 5p.m. Oct. 9", "at 5 a.m. on Friday",
  "with Gov. Lee", "with then-Sen. Ortiz", "(with Rep. Diaz)", "with “Prof. Kim”", "with Dr. Hale",
  "with a U.S. Army nurse", "asking “Why?” again", "for 3.5 hours", "in Leeds", "late,",
]

// Each of these ends a sentence before "The".
const endings: List<Text> = [
  "too.", "in Jan.", "at 5 a.m.", "as a rep.", "saying “Gov.”", "saying 'no.'", "too.[1]", "too?",
]

const spaces: List<Text> = [" ", " ", "\n", " \n  ", "\u{a0}"]

type Picks = List<u8> where it.size <= 3

data Sentence { middles: Picks, ending: u8, spaces: List<u8>, ends_paragraph: Bool }
type Sentences = List<Sentence> where it.size <= 3

fn Sentence.space(self, place: Int) -> Text {
  if @spaces.is_empty() { " " } else { spaces[@spaces[place % @spaces.size] % spaces.size] }
}

fn Sentence.text(self) -> Text {
  middle = @middles.map(it => "{middles[it % middles.size]} ").join("")
  var text = "The"
  for i, word in "day she came {middle}a manager left {endings[@ending % endings.size]}".words() {
    text.add("{@space(i + 1)}{word}")
  }

  text
}

test "however a sentence is wrapped, a click picks just that, and its pronoun is its source's" (
  sentences: Sentences,
) {
  set_time_limit(120s)
  var text = "A headline\n\t\n", spans = List<Span>()
  for it in sentences {
    spans.push(Span { start: text.size, end: text.size + it.text().size })
    text.add(it.text() + (if it.ends_paragraph { "\n \n" } else { it.space(0) }))
  }

  found = mentions.find(text, example.warehouse())
  for span in spans {
    for word in words.within(text, span) {
      expect prose.passage_at(text, Span { ..word.span, end: word.span.start }) == span
    }

    var story = Story(text)
    story.link(span_of(span.of(text), "manager").shifted(span.start), source_a)
    own = clues.about(story, found, 0).filter(it => it.span.start < span.end)
    expect own.map(it => Text(it.span.of(text))) == ["she", "manager"]
  }
}
