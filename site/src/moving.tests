// What becomes of links when text is dragged, or is cut and pasted.
import test_tabs { BrowserTab, css, open_tab }
import ./clipping { Clipping }
import ./drawn_links { Linking, Passage, story_of }
import ./helpers { about_a, infirmary, linked, passages, source_a, source_b, span_of, subjects }
import ./page_helpers {
  counts, open_book, point_at_words, put_caret_before, questions, select_paragraph, select_words,
}
import ./pasting_helpers { paragraph, pasted_with, sample }
import ./picking
import ./prose
import ./story { Span, Story }
import ./words

fn open_example() -> BrowserTab {
  tab = open_tab("/")
  tab.resize(1280, 1400)
  tab
}

// Drags the selection by a detail in it, to the start of some words or some lines below that.
fn drag(tab: BrowserTab, detail: Str, target: Str, lines_down: F64 = 0.0) {
  point_at_words(tab, detail, 5.0)
  tab.pointer_down()
  point_at_words(tab, detail, 15.0)
  point_at_words(tab, target, 1.0, lines_down * 26.0)
  tab.pointer_up()
}

fn linked_to(tab: BrowserTab, tint: Int) -> Text {
  tab.texts(css(".highlights .linked.tint-{tint}")).join(" ").replace(" ,", ",")
}

test "a dragged paragraph keeps its link, and one Undo puts it back" with test_tabs {
  set_time_limit(120s)
  tab = open_example()
  select_paragraph(tab, 6)

  // Three clicks select the line break too.
  if each(true, false) { tab.press("shift+right") }
  drag(tab, "last spring", "She", lines_down: -1.0)
  expect tab.value("Story").contains("fired.\n{paragraph(6)}\n")
  expect counts(tab) == ["Source A 1", "Source B 29"] and questions(tab) == [paragraph(7)]
  expect linked_to(tab, 0) == "{paragraph(2)} {paragraph(6)}"
  tab.click("Undo")
  expect tab.value("Story") == sample.text and linked_to(tab, 0) == "{paragraph(2)} {paragraph(6)}"
}

test "a paragraph that's moved to the start of another source's isn't theirs" with test_tabs {
  set_time_limit(120s)
  tab = open_example()
  select_paragraph(tab, 6)
  if each(true, false) {
    drag(tab, "last spring", "A")
  } else {
    tab.press("ctrl+x")
    select_paragraph(tab, 4)
    tab.press("left")
    tab.paste("Story", paragraph(6))
  }

  expect tab.value("Story").contains(paragraph(6) + paragraph(4))
  expect counts(tab) == ["Source A 1", "Source B 29"] and linked_to(tab, 1) == paragraph(4)
}

test "someone else's paragraph is still theirs at the start of a source's" with test_tabs {
  set_time_limit(120s)
  tab = open_example()
  select_paragraph(tab, 5)
  drag(tab, paragraph(5), "The")
  expect tab.value("Story").contains(paragraph(5) + paragraph(6))
  expect counts(tab) == ["Source A 1", "Source B 29"]
  expect tab.texts(css(".highlights .someone-else")) == [paragraph(5)]
}

test "a sentence that's cut keeps its link, though another is dragged before it's pasted"
    with test_tabs {
  set_time_limit(120s)
  (first, second) = ("A nurse saw it.", "A porter agreed.")
  text = "{first}\n\n{second}\n\nNothing changed.\n\nThe end came."
  tab = open_book(infirmary(linked(text, [(first, source_a), (second, source_b)])))
  tab.resize(1280, 1400)
  select_words(tab, first)
  tab.press("ctrl+x")
  select_words(tab, second)
  drag(tab, "porter", "A", lines_down: 4.0)
  put_caret_before(tab, "Nothing")
  tab.paste("Story", first)
  expect tab.value("Story").trim() == "{first}Nothing changed.\n\n{second}The end came."
  expect linked_to(tab, 0) == first and linked_to(tab, 1) == second
  expect counts(tab) == ["Source A 17", "Source B 11"]
}

// Cuts some words, and pastes them after others.
fn moved(story: Story, part: Str, lead: Str) -> Story {
  var clipping = Clipping {}
  rest = pasted_with(story, span_of(story.text, part), "", edit clipping)
  at = span_of(rest.text, lead).end
  pasted_with(rest, Span { start: at, end: at }, part, edit clipping)
}

const nurse = "A nurse saw it. Nobody came."
const porter = "A porter in oncology agreed."

fn two_sources() -> Story {
  linked("{nurse}\n\n{porter}", [(nurse, source_a), (porter, source_b)])
}

test "a sentence that's pasted into another source's passage is its own source's alone" {
  story = moved(two_sources(), porter, each("came.", "saw it. "))
  expect passages(story, source_b) == [porter] and passages(story, source_a).join("") == nurse
  expect infirmary(story).count(0) == 17 and infirmary(story).count(1) == 11
}

test "part of a sentence joins the passage that it's pasted into, and keeps its own link too" {
  story = moved(two_sources(), "in oncology ", "A nurse ")
  expect infirmary(story).count(0) == 3 and infirmary(story).count(1) == 11
}

test "part of a sentence only takes its link along if it's 8 bytes or more" with test_tabs {
  set_time_limit(120s)
  (word, count, asked) = each(("oncology", 11, ""), ("porters", 14, "Who asked about porters?"))
  own = "The porters work in oncology."
  story = moved(linked("{own}\n\nWho asked about ?", [(own, source_b)]), word, "about ")
  expect passages(story, source_b).has(word) == (word == "oncology")
  tab = open_book(infirmary(story))
  expect counts(tab) == ["Source A 28", "Source B {count}"] and questions(tab).join("") == asked
}

test "a click runs on past an ellipsis, but a cut that ends at one has taken a whole sentence" {
  (ending, rest, is_whole) = each(("…", "Nobody came.", true), (";", "nobody came.", false))
  (first, part) = ("A nurse saw it.", "A porter in oncology just{ending}")
  second = "{part} {rest}"
  story = linked("{first}\n\n{second}", [(first, source_a), (second, source_b)])
  at = span_of(story.text, "came").start
  expect picking.passage(story, Span { start: at, end: at }, source_b)
    == span_of(story.text, second)

  after = moved(story, part, "")
  expect passages(after, source_b)[0] == part
  expect passages(after, source_a) == [if is_whole { first } else { part + first }]
  expect infirmary(after).count(0) == (if is_whole { 17 } else { 0 })
  expect infirmary(after).count(1) == 11
}

// The rest draws stories of these, and moves some of them anywhere.
const sentences: List<Text> = [
  "The manager spoke.", "He ran.", "“Why?” she asked.", "A driver\nrefused two loads.",
  "We left the U.S.", "It began on Jan. 5 at 5 a.m. Monday.", "One said, 'We deny it.'",
  "Ms. Hale knew.[1]", "The café was just…", "No!",
]

const gaps: List<Text> = [" ", "\n", "\n\n", "\u{a0}", "  "]

data Line { sentence: u8, gap: u8, linking: Linking }
type Lines = List<Line> where it.size <= 5

// No sentence comes twice, so each can be found by its text.
fn written(lines: [Line]) -> List<Passage> {
  Map
    .of(lines, it => (sentences[it.sentence % sentences.size], it))
    .map((text, it) => Passage { text, linking: it.linking, gap: gaps[it.gap % gaps.size] })
}

// A browser may take the blanks beside what's moved, and add others where it lands.
data Move { takes_blanks: Bool, lead: Blank, tail: Blank, place: u8, is_over_word: Bool }

table Blank | text: Str {
  nothing   | ""
  space     | " "
  line      | "\n"
}

test "wherever a linked sentence is moved, it and every other word keep exactly their links" (
  lines: Lines,
  chosen: u8,
  move: Move,
) {
  set_time_limit(120s)
  drawn = written(lines)
  (story, texts) = (story_of(drawn), drawn.map(it => it.text))
  if texts.is_empty() { return }
  text = texts[chosen % texts.size]
  span = span_of(story.text, text)
  if subjects(story, span).all(it => it.is_empty()) { return }
  var clipping = Clipping {}
  cut = if move.takes_blanks { prose.with_blanks(story.text, span) } else { span }
  rest = pasted_with(story, cut, "", edit clipping)

  at = rest.text.first_bytes(move.place % (rest.text.size + 1)).size
  over = if move.is_over_word {
    words.split(rest.text).first_where(it => it.span.end > at)?.span
  } else {
    none
  }

  place = over else Span { start: at, end: at }
  pasted = "{move.lead.text}{text}{move.tail.text}"
  after = pasted_with(rest, place, pasted, edit clipping)
  landed = Span { start: 0, end: text.size }.shifted(place.start + move.lead.text.size)
  expect subjects(after, landed) == subjects(story, span)
  if over is none {
    others = subjects(story, Span { start: 0, end: cut.start })
      + subjects(story, Span { start: cut.end, end: story.text.size })
    expect subjects(after, Span { start: 0, end: at })
        + subjects(after, Span { start: at + pasted.size, end: after.text.size })
      == others
  }
}

// With no space put in, each move leaves a sentence hard against its neighbor.
test "however often sentences are moved among the others, none changes its links" (
  lines: Lines,
  moves: List<(u8, u8)>,
) {
  set_time_limit(120s)
  drawn = written(lines.filter(it => it.linking != :unlinked))
  (original, texts) = (story_of(drawn), drawn.map(it => it.text))
  var story = original
  for (from, to) in moves {
    if texts.is_empty() or from % texts.size == to % texts.size { return }
    story = moved(story, texts[from % texts.size], texts[to % texts.size])
    for text in texts {
      expect subjects(story, span_of(story.text, text))
        == subjects(original, span_of(original.text, text))
    }
  }
}

const scraps: List<Text> = [
  "The", "it", "U.S.", "Jan.", "5", ".", "…", "“", "”", "'", "[", "1]", " ", " ", "\n", "\t",
  "\u{a0}", "\u{200b}", "\u{c}", "\u{1}",
]

type Scraps = List<u8> where it.size <= 12

test "any text can be clicked in, and any part of it moved, without losing its source" (
  drawn: Scraps,
  from: u8,
  to: u8,
  lead: Blank,
) {
  set_time_limit(120s)
  text = drawn.map(it => scraps[it % scraps.size]).join("")
  story = about_a(text)
  start = text.first_bytes(from % (text.size + 1)).size
  cut = Span { start, end: start + text[start..].first_bytes(to).size }
  if picking.passage(Story(text), Span { start, end: start }, :someone_else) is some(span) {
    expect span.lies_in(text) and span.size() > 0
  }

  var clipping = Clipping {}
  rest = pasted_with(story, cut, "", edit clipping)
  part = cut.of(text).trim()
  after = pasted_with(rest, Span { start: 0, end: 0 }, "{lead.text}{part}", edit clipping)
  if part.size >= 8 and not part.is_blank() {
    expect after.is_all_about(span_of(after.text, part), source_a)
  }
}
