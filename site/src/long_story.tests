// A story and a workplace that are larger than most. `stet profile` on this file times a keystroke.
import json
import test_tabs { css, open_blank_tab, wait }
import ./helpers { span_of }
import ./notebook { Notebook }
import ./page_helpers { headline, paste_draft }
import ./story { Span, Story }
import ./workplace { Column, Row, Wording, Workplace }

const paragraph = "“Workers at the plant were told to rewrite temperature logs in the weeks before a nationwide recall, according to people who saw the records,” said a role0 in the team0 unit. She joined in year0, and works the shift0 hours.\n\n"

// There's a row for each mix of kinds, which makes 120 rows and 600 people.
fn large_workplace() -> Workplace {
  var place = Workplace {}, period = 1
  for _ in 0..120 { _ = place.add_row(Row { women: 2, men: 3 }) }
  for (name, kinds) in [("role", 5), ("team", 4), ("year", 3), ("shift", 2)] {
    broad = Wording { phrase: "broad {name}", kinds: ["{name}0", "{name}1"] }
    column = place.add_column(Column { name, wordings: [broad] })
    for id, edit row in place.rows { row.kinds[column] = "{name}{id / period % kinds}" }
    period *= kinds
  }

  place
}

fn long_notebook() -> Notebook {
  var story = Story(paragraph.repeat(120))
  for i in 0..120 by 2 {
    span = Span { start: i * paragraph.size, end: (i + 1) * paragraph.size - 2 }
    story.link(span, :source(i % 3))
  }

  Notebook { ..notebook.blank(), story, workplace: large_workplace() }
}

test "a story of 5,000 words can be edited" with test_tabs {
  set_time_limit(120s)
  tab = open_blank_tab()
  tab.store(:local, "notebook", json.encode(long_notebook()))
  tab.visit("/")
  expect headline(tab) == "2 of 600 fit Source A"
  expect tab.count(css(".person")) == 300
    and tab.has_text(css("figcaption"), "300 more are out of view")
  counts = tab.texts(css(".suggestions .count b"))

  // Dropping the role, the team or the year gives 10, 8 or 6, and any two broad phrases give 8.
  expect counts == ["10", "8", "8", "8", "6"]
  tab.press_in("Story", "ctrl+home")
  for key in ["a", "b", "c"] { tab.press(key) }
  expect tab.count(css(".suggestions li")) == 0
  wait(1s)
  expect tab.texts(css(".suggestions .count b")) == counts
}

test "a story of 5,000 words keeps its links when it's pasted back in reverse" with test_tabs {
  set_time_limit(120s)
  paragraphs = List.filled_by(120, i => paragraph.trim().replace("Workers", "{i} workers"))
  var story = Story(paragraphs.join("\n\n"))
  story.link(span_of(story.text, paragraphs[100]), :source(0))
  tab = open_blank_tab()
  tab.store(:local, "notebook", json.encode(Notebook { ..long_notebook(), story }))
  tab.visit("/")
  tab.press_in("Story", "ctrl+a")
  tab.paste("Story", paragraphs.reversed().join("\n\n"))
  expect tab.texts(css(".highlights .linked")).first()?.starts_with("“100 workers") == true
  expect headline(tab) == "2 of 600 fit Source A"
}

test "a story of 5,000 words keeps its links when every paragraph is edited or cut" with test_tabs {
  set_time_limit(120s)
  paragraphs = List.filled_by(
    120,
    i => paragraph.trim().replace("Workers", "{i} workers").replace("hours", "hours on day {i}"),
  )
  var story = Story(paragraphs.join("\n\n"))
  story.link(span_of(story.text, paragraphs[100]), :source(0))
  story.link(span_of(story.text, paragraphs[99]), :source(1))
  tab = open_blank_tab()
  tab.store(:local, "notebook", json.encode(Notebook { ..long_notebook(), story }))
  tab.visit("/")
  draft = (paragraphs[..99] + paragraphs[100..]).join("\n\n")
  paste_draft(tab, draft.replace("nationwide", "national").replace("works", "covers"))
  linked = tab.texts(css(".highlights .linked"))
  expect linked.first()?.starts_with("“100 workers") == true
    and linked.last() == "hours on day 100."
  expect tab.count(css(".highlights .linked.tint-1")) == 0
  expect headline(tab) == "2 of 600 fit Source A"
}
