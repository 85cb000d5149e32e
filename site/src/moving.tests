// What becomes of links when text is dragged, or is cut and pasted.
import test_tabs { BrowserTab, css, open_tab }
import ./helpers { infirmary, linked, passages, source_a, source_b, span_of }
import ./page_helpers { counts, point_at_words, questions, select_paragraph }
import ./pasting_helpers { paragraph, sample }
import ./story { Span, Story }
import ./typing { Clipping }

fn open_example() -> BrowserTab {
  tab = open_tab("/")
  tab.resize(1280, 1400)
  tab
}

// Drags the selection by a detail in it, to the start of some words or the line above them.
fn drag(tab: BrowserTab, detail: Str, words: Str, is_above: Bool = false) {
  point_at_words(tab, detail, 5.0)
  tab.pointer_down()
  point_at_words(tab, detail, 15.0)
  point_at_words(tab, words, 1.0, if is_above { -26.0 } else { 0.0 })
  tab.pointer_up()
}

fn linked_to(tab: BrowserTab, tint: Int) -> Text {
  tab.texts(css(".highlights .linked.tint-{tint}")).join(" ").replace(" ,", ",")
}

test "a dragged paragraph keeps its link, and one Undo puts it back" with test_tabs {
  tab = open_example()
  select_paragraph(tab, 6)

  // Three clicks select the line break too.
  if each(true, false) { tab.press("shift+right") }
  drag(tab, "last spring", "She", is_above: true)
  expect tab.value("Story").contains("fired.\n{paragraph(6)}\n")
  expect counts(tab) == ["Source A 1", "Source B 29"] and questions(tab) == [paragraph(7)]
  expect linked_to(tab, 0) == "{paragraph(2)} {paragraph(6)}"
  tab.click("Undo")
  expect tab.value("Story") == sample.text and linked_to(tab, 0) == "{paragraph(2)} {paragraph(6)}"
}

test "a paragraph that's moved to the start of another source's isn't theirs" with test_tabs {
  tab = open_example()
  select_paragraph(tab, 6)
  if each(true, false) {
    drag(tab, "last spring", "A")
  } else {
    tab.press("ctrl+x")
    select_paragraph(tab, 4)
    tab.press("left")
    tab.paste("Story", paragraph(6))
  }

  expect tab.value("Story").contains(paragraph(6) + paragraph(4))
  expect counts(tab) == ["Source A 1", "Source B 29"] and linked_to(tab, 1) == paragraph(4)
}

test "someone else's paragraph is still theirs at the start of a source's" with test_tabs {
  tab = open_example()
  select_paragraph(tab, 5)
  drag(tab, paragraph(5), "The")
  expect tab.value("Story").contains(paragraph(5) + paragraph(6))
  expect counts(tab) == ["Source A 1", "Source B 29"]
  expect tab.texts(css(".highlights .someone-else")) == [paragraph(5)]
}

fn edited(story: Story, span: Span, text: Str, edit clipping: Clipping) -> Story {
  whole = story.text[..span.start] + text + story.text[span.end..]
  typing.follow(story, whole, span, span.start + text.size, edit clipping)
}

// Cuts some words, and pastes them after others.
fn moved(story: Story, words: Str, lead: Str) -> Story {
  var clipping = Clipping {}
  rest = edited(story, span_of(story.text, words), "", edit clipping)
  at = span_of(rest.text, lead).end
  edited(rest, Span { start: at, end: at }, words, edit clipping)
}

const nurse = "A nurse saw it. Nobody came."
const porter = "A porter in oncology agreed."

fn two_sources() -> Story {
  linked("{nurse}\n\n{porter}", [(nurse, source_a), (porter, source_b)])
}

test "a sentence that's pasted into another source's passage is its own source's alone" {
  story = moved(two_sources(), porter, each("came.", "saw it. "))
  expect passages(story, source_b) == [porter] and passages(story, source_a).join("") == nurse
  expect infirmary(story).count(0) == 17 and infirmary(story).count(1) == 11
}

test "part of a sentence joins the passage that it's pasted into, and keeps its own link too" {
  story = moved(two_sources(), "in oncology ", "A nurse ")
  expect infirmary(story).count(0) == 3 and infirmary(story).count(1) == 11
}
