// Which words a click picks, for the link buttons to act on.
import test_tabs { css }
import ./drawn_links { Passage, spans_of, story_of }
import ./helpers { infirmary, linked, source_a, span_of, subjects }
import ./page_helpers { click_detail, counts, open_book }
import ./picking
import ./story { Span }

test "to mark a spokesman's sentence leaves the source's next one theirs" with test_tabs {
  set_time_limit(120s)
  (his, gap) = each(
    ("A spokesman said, 'We deny it.'", " "),
    ("A spokesman denied it.[1]", " "),
    ("A spokesman denied it in the U.S.", " "),
    ("A spokesman denied it.", "\u{a0}"),
    ("A spokesman denied it at 5 a.m.", " "),
    ("A spokesman denied it", "\n"),
  )
  (first, last) = ("A nurse saw it.", "The nurse works in oncology.")
  story = linked("{first}\n\n{his}{gap}{last}", [(first, source_a), (last, source_a)])
  tab = open_book(infirmary(story))
  click_detail(tab, "spokesman")
  tab.click("About Someone else")
  expect counts(tab) == ["Source A 3"]
  expect tab.texts(css(".highlights .someone-else")) == [his]
  expect tab.attribute("About Someone else", "aria-pressed") == "true"

  tab.click("About Someone else")
  expect counts(tab) == ["Source A 3"] and tab.count(css(".highlights .someone-else")) == 0
}

test "a wrapped sentence is marked as far as a line that a source has any of" {
  (his, rest) = ("A spokesman for the U.S. Army\n  said he\ndenied it", "She is in oncology.")
  story = linked("A nurse knew\n{his}\n{rest}", [("nurse", source_a), ("oncology", source_a)])
  whole = span_of(story.text, his)
  for caret in carets_in(story.text, whole) {
    expect picking.passage(story, caret, :someone_else) == whole
  }

  // Words that she has selected are marked whoever has them.
  selected = Span { start: 0, end: story.text.size }
  expect picking.passage(story, selected, :someone_else) == selected
}

// The rest draws stories whose sentences are known, and clicks in each.
table Opening | text: Str {
  plain       | "The nurse"
  quoted      | "“We"
  number      | "40 of them"
  title       | "Dr. Hale"
}

// The page can't know whether a sentence ends at those that aren't `is_clear`.
table Ending | text: Str           | is_clear: Bool {
  stop       | "knew."             | true
  question   | "knew?"             | true
  curly      | "said ‘no.’”"       | true
  straight   | "said 'no.'"        | true
  nested     | "said 'no.'\""      | true
  bracket    | "knew (“it.”)"      | true
  footnote   | "knew.[1]"          | true
  footnotes  | "knew!”[2][note 3]" | true
  raised     | "knew.²"            | true
  time       | "knew at 5 a.m."    | true
  noun       | "knew the rep."     | true
  country    | "left the U.S."     | false
  in_quotes  | "said “U.S.”"       | false
}

table Gap | text: Str {
  space   | " "
  spaces  | "  "
  fixed   | "\u{a0}"
  tab     | "\t"
  line    | "\n"
  blank   | "\n \n"
}

data Sentence { opening: Opening, ending: Ending, gap: Gap, is_linked: Bool }
type Sentences = List<Sentence> where it.size <= 4

fn Sentence.passage(self) -> Passage {
  Passage {
    text: "{@opening.text} {@ending.text}",
    linking: if @is_linked { :to_a } else { :unlinked },
    gap: @gap.text,
  }
}

fn carets_in(text: Str, span: Span) -> List<Span> {
  List
    .filled_by(span.size() + 1, i => Span { start: span.start + i, end: span.start + i })
    .filter(it => it.lies_in(text))
}

test "a click marks all of its sentence, and takes no other sentence from a source" (
  sentences: Sentences,
) {
  set_time_limit(120s)
  passages = sentences.map(it => it.passage())
  (story, spans) = (story_of(passages), spans_of(passages))
  for span in spans {
    for caret in carets_in(story.text, span) {
      var marked = copy story
      marked.link(picking.passage(story, caret, :someone_else) else panic("none"), :someone_else)
      expect marked.is_all_about(span, :someone_else)
      for i, other in spans {
        if other != span and sentences[i].is_linked {
          expect subjects(marked, other) == subjects(story, other)
        }
      }
    }
  }
}

test "where the sentences' ends are clear, a click picks just one for any button" (
  drawn: Sentences,
) {
  set_time_limit(120s)
  passages = drawn.filter(it => it.ending.is_clear or it.gap == :blank).map(it => it.passage())
  (story, spans) = (story_of(passages), spans_of(passages))
  for span in spans {
    for caret in carets_in(story.text, span) {
      expect picking.passage(story, caret, source_a) == span
      expect picking.passage(story, caret, :someone_else) == span
    }
  }
}
