import test_tabs { BrowserTab, css, open_tab }
import ./helpers { about_a, example_published }
import ./page_helpers {
  card_counts, choose, counts, headline, open_book, questions, start_follow_up, write_for_a,
}
import ./story { Story }

with test_tabs

fn follow_up_after(card: Str) -> BrowserTab {
  tab = open_tab("/")
  tab.click("Use this: {card}")
  start_follow_up(tab)
  tab
}

test "a follow-up keeps the counts, and its card rewords only the draft" {
  tab = open_tab("/")
  tab.click("Use this: an employee")
  published = tab.value("Story")
  start_follow_up(tab)
  expect tab.value("Story") == "" and tab.is_focused("Story")
  expect counts(tab) == ["Source A 13", "Source B 29"] and tab.value("Limit") == "5"
  tab.click("Show Source B, crowd of 29")
  expect headline(tab) == "29 of 159 fit Source B" and tab.value("Limit") == "10"

  write_for_a(tab, "A manager has now been questioned.")
  expect headline(tab) == "1 of 159 fits Source A" and tab.is_visible("This points to one person")
  expect card_counts(tab) == ["13"]
    and tab.texts(css(".steps li")) == [
      "Everyone there 159",
      "She Gender, in story 1 62",
      "last spring Joined, in story 1 13",
      "The published story alone leaves 13",
      "manager Role, in the draft 1",
    ]
  tab.click("Use this: An employee")
  expect tab.value("Story") == "An employee has now been questioned."
  expect headline(tab) == "13 of 159 fit Source A"
  tab.click("Published")
  expect tab.value("Published story") == published
}

test "a card leaves a pronoun that's already out" {
  tab = follow_up_after("a supervisor, last year")
  write_for_a(tab, "She is a manager who joined last spring.")
  expect headline(tab) == "1 of 159 fits Source A" and card_counts(tab) == ["10"]
  tab.click("Use this: a supervisor, last year")
  expect tab.value("Story") == "She is a supervisor who joined last year."
  expect headline(tab) == "10 of 159 fit Source A"
}

test "a pronoun doesn't carry over from a published story, and is asked about" {
  tab = follow_up_after("The source, last year")
  tab.type("Story", "She has since resigned.")
  expect counts(tab) == ["Source A 6", "Source B 29"]
  expect questions(tab) == ["She has since resigned."]
  tab.click(css(".question button", text: "Source A"))
  expect headline(tab) == "3 of 159 fit Source A" and card_counts(tab) == ["6"]
  expect tab.is_visible("Use this: The source")
}

test "the question gives the warnings, and no card takes back what's printed" {
  tab = open_tab("/")
  tab.click("Find She in the story")
  tab.click("About Someone else")
  expect headline(tab) == "3 of 159 fit Source A"
  tab.click("Start a follow-up")
  expect tab.has_text(
    css("dialog"),
    "a warning for Source A. In this draft, 1 sentence isn’t counted yet.",
  )
  tab.click("Start the follow-up")
  write_for_a(tab, "She spoke again.")
  expect headline(tab) == "1 of 159 fits Source A" and card_counts(tab).is_empty()
  expect tab.texts(css(".published-count")) == ["The published story alone leaves 3"]
  expect tab.texts(css(".suggestions .hint")) == [
    "What’s published already leaves 3, and your limit is 5. Rewording can’t take back what’s printed.",
  ]
  tab.click("Copy the story")
  expect tab.copied() == "She spoke again."
  expect tab.has_text(css(".toasts"), "still a warning for Source A.")
}

test "the question names every warned source, and counts sentences and not details" {
  var book = example_published(0)
  book.story = Story("A packer in dry goods left. So did a driver.")
  book.limits[0] = 13
  book.limits[1] = 29
  tab = open_book(book)
  choose(tab, "Start a follow-up…")
  expect tab.has_text(css("dialog"), "becomes published story 2")
  expect tab.has_text(
    css("dialog"),
    "Source A and Source B. In this draft, 2 sentences aren’t counted yet. 1 published sentence is waiting",
  )
}

test "a follow-up needs a yes and a draft that isn't blank, and one Undo takes it back" {
  tab = open_tab("/")
  (text, marks) = (tab.value("Story"), tab.texts(css(".linked, .someone-else")))
  tab.click("Start a follow-up")
  tab.click("Cancel")
  expect tab.value("Story") == text and tab.is_disabled("Undo")
  start_follow_up(tab)
  expect tab.is_disabled("Start a follow-up")
  tab.click("Undo")
  expect tab.value("Story") == text and tab.texts(css(".linked, .someone-else")) == marks
  expect tab.is_disabled("Undo") and tab.count(css(".published-note")) == 0
  tab.type("Story", " \n ")
  expect tab.is_disabled("Start a follow-up")
}

test "the published sentences that are waiting are counted beside the draft" {
  var book = example_published(0)
  book.add_published("A packer left. A driver in dry goods stayed.")
  tab = open_book(book)
  for note in [
    "3 published sentences are",
    "2 published sentences are",
    "1 published sentence is",
  ] {
    expect tab.texts(css(".published-note span")) == ["{note} waiting to be counted."]
    tab.click("Say who it’s about")
    tab.click(css(".question:first-of-type button", text: "Someone else"))
    tab.click("Your story")
  }

  expect tab.count(css(".published-note")) == 0
  expect tab.has_text(css(".small-print"), "anything published that you haven’t entered")
}

test "a detail leads to each of its places, story by story" {
  var book = example_published(0)
  book.published = [about_a("Nobody spoke."), about_a("A manager spoke."), about_a("So she left.")]
  book.story = about_a("Then her boss, the manager, left.")
  tab = open_book(book)
  expect tab.texts(css(".steps li"))[1..] == [
    "manager Role, 2 times, in story 2 and the draft 14",
    "she Gender, 2 times, in story 3 and the draft 6",
    "The published stories alone leave 6",
  ]
  tab.click("Find she in story 3")
  expect tab.is_focused("Published story") and tab.value("Published story") == "So she left."
  expect tab.texts(css(".highlights .target")) == ["she"]
  tab.click("Find manager in story 2")
  expect tab.is_focused("Published story") and tab.value("Published story") == "A manager spoke."
  tab.click("Find she in story 3")
  expect tab.is_focused("Story") and tab.texts(css(".highlights .target")) == ["her"]
}

test "a clash across stories says which story each word is in" {
  tab = follow_up_after("an employee")
  expect tab.is_visible("1 published sentence is waiting to be counted.")
  tab.click("Say who it’s about")
  tab.click("About Source B")
  expect counts(tab) == ["Source A 13", "Source B 13"]
  tab.click("Your story")
  write_for_a(tab, "He was questioned.")
  expect headline(tab) == "0 of 159 fit Source A" and card_counts(tab).is_empty()
  expect tab.texts(css(".clash span")) == ["She in story 1", "He in the draft"]
  expect not tab.has_text(css(".suggestions"), "can’t take back")

  tab.click("Select She in story 1")
  expect tab.count(css(".clash")) == 1
  tab.click("About Someone else")
  expect headline(tab) == "12 of 159 fit Source A" and tab.count(css(".clash")) == 0
}

test "published stories that clash get the note, and can't be taken back" {
  var book = example_published(0)
  book.published.push(about_a("He left."))
  tab = open_book(book)
  expect tab.texts(css(".clash span")) == ["She in story 1", "He in story 2"]
  expect tab.has_text(css(".suggestions"), "Rewording can’t take back what’s printed.")
}
