import test_tabs { css, open_tab, role }
import ./helpers { about_a, example_published }
import ./page_helpers { card_counts, counts, open_book, paste_in_story, questions, start_follow_up }
import ./story { Story }

with test_tabs

const field = "Published story"
const last_paragraph = "The driver, who was hired years ago, is now looking for other work."

test "with nothing published the tab says so, and asks nothing about the draft" {
  tab = open_tab("/")
  tab.click("Published")
  expect tab.is_visible("Nothing is published yet.") and questions(tab).is_empty()
}

test "published stories are numbered in order, and each is asked about by itself" {
  var book = example_published(0)
  book.add_published("\nA packer left.")
  book.story = Story("A shift lead spoke.")
  tab = open_book(book)
  expect questions(tab) == ["A shift lead spoke."]
  expect tab.texts(css(".uncounted"))
    == ["This leaves out 4 details that you haven’t linked to anyone."]
  tab.click("Published")
  expect tab.texts(css(".stories [role=tab]")) == [
    "1. Workers at Harborline Foods were told to rewrite… 1 waiting",
    "2. A packer left. 1 waiting",
  ]
  expect questions(tab) == [last_paragraph]
  expect tab.texts(css(".highlights .detail")) == ["She", "driver", "he", "last spring"]

  tab.click(css(".stories [role=tab]", showing: "packer"))
  expect tab.value(field) == "\nA packer left." and questions(tab) == ["A packer left."]
  expect tab.count(css(".highlights .detail")) == 0
  tab.click(css(".question button", text: "Someone else"))
  expect tab.texts(css(".highlights .someone-else")) == ["packer"] and questions(tab).is_empty()
  expect tab.texts(css(".stories small")) == ["1 waiting"]
}

test "typing, pasting and deleting in a published story change nothing" {
  book = example_published(0)
  tab = open_book(book)
  stored = tab.stored(:local, "notebook")
  tab.click("Published")
  for keys in [
    ["ctrl+end", "x"],
    ["left", "backspace"],
    ["ctrl+a", "delete"],
    ["ctrl+a", "ctrl+x"],
  ] {
    for key in keys { tab.press_in(field, key) }
    tab.paste(field, "A packer.")
    expect tab.value(field) == book.published[0].text
  }

  expect tab.stored(:local, "notebook") == stored and tab.is_disabled("Undo")
}

test "a published sentence is linked and unlinked as the draft's are, and that can be undone" {
  tab = open_book(example_published(0))
  tab.click("Published")
  for key in ["ctrl+end", "left"] { tab.press_in(field, key) }
  tab.click("About Source B")
  expect counts(tab) == ["Source A 13", "Source B 13"] and questions(tab).is_empty()
  tab.click("About Source B")
  expect counts(tab) == ["Source A 13", "Source B 29"] and questions(tab) == [last_paragraph]
  tab.press_in(field, "ctrl+z")
  expect counts(tab) == ["Source A 13", "Source B 13"]
  tab.click("Your story")
  expect tab.value("Story") == ""
}

test "no card is offered beside a published story, and the page says why" {
  var book = example_published(0)
  book.story = about_a("A manager spoke.")
  tab = open_book(book)
  expect card_counts(tab) == ["13"]
  tab.click("Published")
  expect card_counts(tab).is_empty() and tab.has_text(css(".suggestions"), "under Your story")
  tab.type("Limit", "13")
  tab.press("enter")
  expect tab.has_text(css(".suggestions"), "Rewording can’t take back what’s printed.")
}

test "copying gives the draft, even while a published story is on show" {
  var book = example_published(0)
  book.story = Story("A draft.")
  tab = open_book(book)
  tab.click("Published")
  tab.click("Copy the story")
  expect tab.copied() == "A draft."
}

test "a story that ran elsewhere counts once it's linked, and its removal can be undone" {
  tab = open_tab("/")
  (draft, marks) = (tab.value("Story"), tab.texts(css(".linked, .someone-else")))
  paste_in_story(tab, "The trucker works in dry goods.")
  expect counts(tab) == ["Source A 1", "Source B 29"]
  tab.click(css(".question button", text: "Source B"))
  expect counts(tab) == ["Source A 1", "Source B 16"]
  tab.click("Remove story 1")
  tab.click("Cancel")
  expect counts(tab) == ["Source A 1", "Source B 16"]
  tab.click("Remove story 1")
  tab.click("Remove")
  expect counts(tab) == ["Source A 1", "Source B 29"]
    and tab.is_visible("Nothing is published yet.")
  tab.click("Undo")
  expect counts(tab) == ["Source A 1", "Source B 16"]
  expect tab.texts(css(".highlights .detail.tint-1")) == ["trucker", "dry goods"]

  tab.click("Your story")
  start_follow_up(tab)
  expect tab.value("Story") == "" and counts(tab) == ["Source A 1", "Source B 16"]
  tab.click("Undo")
  expect tab.value("Story") == draft and tab.texts(css(".linked, .someone-else")) == marks
}

test "a blank story can't be pasted in, and one Undo takes back an addition" {
  tab = open_book(example_published(0))
  tab.click("Published")
  tab.click("Paste in a story")
  tab.paste("Its text", " \n")
  expect tab.is_disabled("Add the story")
  tab.click("Cancel")
  paste_in_story(tab, "A packer left.")
  expect tab.value(field) == "A packer left." and tab.is_visible("Story 2, as published")
  tab.click("Undo")
  expect tab.count(css(".stories [role=tab]")) == 1 and tab.is_visible("Story 1, as published")
}

test "a yes doesn't remove the story that another tab has moved into that place" {
  var book = example_published(0)
  book.add_published("A packer left.")
  (tab, other) = (open_book(book), open_tab("/"))
  for it in [tab, other] {
    it.click("Published")
    it.click("Remove story 1")
  }

  for it in [other, tab] { it.click("Remove") }
  for it in [tab, other] {
    expect it.texts(css(".stories [role=tab]")) == ["1. A packer left. 1 waiting"]
  }
}
