// What becomes of published stories as sources go, and as the work is saved, replaced or erased.
import json
import test_tabs { css, open_tab, role }
import ./example
import ./helpers { example_published }
import ./page_helpers {
  choose, counts, open_backup_in, open_book, open_saved, paste_in_story, select_paragraph,
  start_follow_up, write_for_a,
}

with test_tabs

test "new wording counts in a published story, and a removed source's letter inherits nothing" {
  tab = open_tab("/")
  tab.click("Use this: The source, last year")
  paste_in_story(tab, "The bride kept the logs.")
  tab.click("Published story")
  tab.click("About Source A")
  expect counts(tab) == ["Source A 6", "Source B 29"]
  for label in ["Wording", "Add a phrase to Gender"] { tab.click(label) }
  tab.type("Phrase", "bride")
  for label in ["A woman", "Save", "Your story"] { tab.click(label) }
  expect counts(tab) == ["Source A 3", "Source B 29"]

  tab.click("Remove Source A")
  expect tab.has_text(css("dialog"), "unlinks them in every story")
  tab.click("Remove")
  expect counts(tab) == ["Source B 29"]
  tab.click("Add a source")
  expect counts(tab) == ["Source A 159", "Source B 29"] and tab.value("Limit") == "5"
}

test "nor does it inherit a passage that was cut before" {
  tab = open_tab("/")
  passage = tab.value("Story").split_text("\n\n")[5]
  select_paragraph(tab, 6)
  tab.press("ctrl+x")
  for label in ["Remove Source A", "Remove", "Add a source"] { tab.click(label) }
  for key in ["ctrl+end", "enter"] { tab.press_in("Story", key) }
  tab.paste("Story", passage)
  expect counts(tab) == ["Source A 159", "Source B 29"]
}

test "published stories are there after a reload and in a backup, until they're erased" {
  tab = open_tab("/")
  tab.click("Use this: an employee")
  start_follow_up(tab)
  write_for_a(tab, "A manager has now been questioned.")
  paste_in_story(tab, "A secret ran elsewhere.")
  tab.reload()
  expect counts(tab) == ["Source A 1", "Source B 29"]
  choose(tab, "Download a backup")
  other = open_tab("/", browser: "laptop")
  open_backup_in(other, tab.downloads()[0].body)
  expect counts(other) == ["Source A 1", "Source B 29"]
  expect other.stored(:local, "notebook") == tab.stored(:local, "notebook")

  choose(tab, "Erase from this browser…")
  tab.click("Erase")
  expect tab.stored_keys(:local).is_empty() and tab.stored_keys(:session).is_empty()
  tab.click("Published")
  expect tab.is_visible("Nothing is published yet.") and tab.is_disabled("Undo")
}

test "starting a new story removes the published ones, and its question says so" {
  tab = open_book(example_published(0))
  choose(tab, "Start a new story")
  expect tab.has_text(css("dialog"), "and so will any published stories")
  tab.click("Replace")
  tab.click("Published")
  expect tab.is_visible("Nothing is published yet.")
}

test "saved work and a backup from before there were published stories open with no notice" {
  text = json.encode(example.open()).replace(`,"published":[]`, "").replace("spring,", "fall,  ")
  expect not text.contains("published")
  tab = open_saved(text)
  expect counts(tab) == ["Source A 2", "Source B 29"]
  paste_in_story(tab, "It ran.")
  open_backup_in(tab, text)
  tab.click("Replace")
  expect counts(tab) == ["Source A 2", "Source B 29"]
  tab.click("Published")
  expect tab.is_visible("Nothing is published yet.")
  expect tab.count(css(".unread")) == 0 and tab.stored_keys(:local) == ["notebook"]
}
