import test_tabs { BrowserTab, css, open_tab }
import ./example
import ./helpers { book_of, linked, source_a, source_b, span_of }
import ./page_helpers { card_counts, counts, headline, open_book }
import ./story { Splice }

with test_tabs

const first = "Use this: an employee"

test "each suggestion shows its changes and its count" {
  tab = open_tab("/")
  expect tab.texts(css(".suggestions .changes")) == [
    "a manager an employee ×2",
    "a manager a supervisor ×2 last spring last year",
    "a manager a supervisor ×2 She The source",
    "last spring some time ago",
    "She The source last spring last year",
  ]
  expect tab.texts(css(".suggestions .count b")) == ["13", "10", "8", "6", "6"]
}

test "using any suggestion gives the count that it showed" {
  for place, count in open_tab("/").texts(css(".suggestions .count b")) {
    tab = open_tab("/", browser: "browser {place}")
    tab.click(css(".suggestions li:nth-of-type({place + 1}) button"))
    expect headline(tab) == "{count} of 159 fit Source A"
    expect tab.count(css(".suggestions li")) == 0
    expect not tab.screen().lower_ascii().contains("safe")
  }
}

test "a card that's replaced in the middle of a press doesn't apply the one that took its place" {
  tab = open_tab("/")
  original = tab.value("Story")
  tab.type("Limit", "1")

  // The press takes the focus from the limit, and gentler cards then replace the one for 13.
  tab.point_at(first, 5, 5)
  tab.pointer_down()
  expect tab.texts(css(".suggestions .count b")) == ["4", "3", "3"]
  tab.pointer_up()
  expect tab.value("Story") == original
}

test "pointing at a suggestion shows its crowd, and changes nothing" {
  tab = open_tab("/")
  tab.hover(first)
  expect tab.count(css(".person.fits")) == 13 and headline(tab) == "1 of 159 fits Source A"
  tab.hover("Story")
  expect tab.count(css(".person.fits")) == 1
}

test "a limit that the whole staff can't pass gets no suggestions, and a reason" {
  tab = open_tab("/")
  tab.type("Limit", "159")
  tab.press("enter")
  expect tab.has_text(
    css(".suggestions"),
    "No wording can help, since the whole staff is only 159.",
  )
}

test "suggestions are for the source on show, and leave the other's passages alone" {
  tab = open_tab("/")
  tab.click("Show Source B, crowd of 29")
  tab.type("Limit", "29")
  tab.press("enter")
  expect tab.texts(css(".suggestions .count b")) == ["76", "34"]
  tab.click("Use this: the source")
  expect tab.texts(css(".sources .source")) == ["Source A 1", "Source B 34"]
  expect tab.value("Story").contains("A driver said the source twice")
  expect tab.value("Story").contains("spokesman said he was")
}

// Opens the example with some of its words replaced.
fn open_with(part: Str, text: Str) -> BrowserTab {
  var book = example.open()
  book.story.apply(Splice { span: span_of(book.story.text, part), text })
  open_book(book)
}

test "words that clash are quoted in place of suggestions, until one is marked someone else's" {
  tab = open_with("We were handed", "He handed us")
  expect headline(tab) == "0 of 159 fit Source A" and tab.is_visible("Nobody is known to fit")
  expect tab.count(css(".suggestions li")) == 0 and tab.texts(css(".clash q")) == ["He", "She"]
  expect tab.is_visible("These words can’t all be about one person:")
  expect tab.has_text(css(".suggestions"), "press “Someone else” above the story")

  tab.click("Select He in the story")
  expect tab.is_focused("Story") and tab.texts(css(".highlights .target")) == ["He"]
  tab.click("About Someone else")
  expect headline(tab) == "1 of 159 fits Source A" and tab.count(css(".clash")) == 0
  expect tab.texts(css(".suggestions .count b")) == ["13", "10", "8", "6", "6"]
  for place in 1..=5 {
    tab.click(css(".suggestions li:nth-of-type({place}) button"))
    expect tab.value("Story").contains("“He handed us blank sheets")
    tab.click("Undo")
  }
}

test "two kinds under one column clash, and other sources keep their suggestions" {
  tab = open_with("raised the matter", "told a packer")
  expect tab.texts(css(".sources .source")) == ["Source A 0", "Source B 29"]
  expect tab.count(css(".suggestions li")) == 0
  expect tab.texts(css(".clash span")) == ["manager ×2", "packer"]

  tab.click("Show Source B, crowd of 29")
  tab.type("Limit", "29")
  tab.press("enter")
  expect tab.texts(css(".suggestions .count b")) == ["76", "34"] and tab.count(css(".clash")) == 0
}

test "each clash is quoted by itself, without a broad phrase that suits both sides" {
  tab = open_with("raised the matter", "is a supervisor and told his shift lead")
  expect tab.count(css(".clash")) == 2
  expect tab.texts(css(".clash q")) == ["manager", "shift lead", "She", "his"]
}

test "a broader phrase for the same kind doesn't clash" {
  tab = open_with("The manager, who", "The supervisor, who")
  expect headline(tab) == "1 of 159 fits Source A" and tab.count(css(".clash")) == 0
  expect tab.texts(css(".suggestions .count b")) == ["13", "10", "8", "6", "6"]
}

test "a count of 0 without a clash keeps its suggestions" {
  tab = open_with("last spring", "last fall in cold storage")
  expect headline(tab) == "0 of 159 fit Source A" and tab.count(css(".clash")) == 0
  expect tab.count(css(".suggestions li")) == 5
}

test "where there's no other card, one links a pronoun to the source that it counted toward" {
  story = linked("Two people joined last spring. She left.", [
    ("Two people joined last", source_a),
    ("last spring", source_b),
  ])
  var book = book_of(story, 3, [("last spring", 1, 1), ("years ago", 8, 50)])
  book.workplace.set_kind(1, 1, "nurse")
  book.workplace.set_kind(2, 1, "porter")
  book.limits[1] = 5
  tab = open_book(book)
  expect counts(tab) == ["Source A 2", "Source B 1"] and card_counts(tab) == ["60"]
  expect tab.is_visible("This also links “She” to Source B, so that it counts as it did.")
  tab.click("Use this: cut last spring")
  expect tab.value("Story") == "Two people joined. She left."
  expect counts(tab) == ["Source A 60", "Source B 9"]
  expect tab.texts(css(".highlights .linked.tint-1")) == ["She"]
}
