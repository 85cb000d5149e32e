// Steps and questions for the tests that open the page.
import json
import test_tabs { BrowserTab, css, open_blank_tab, open_tab }
import ./notebook { Notebook }

// Opens the page in a browser that has saved this text.
pub fn open_saved(text: Str) -> BrowserTab {
  tab = open_blank_tab()
  tab.store(:local, "notebook", text)
  tab.visit("/")
  tab
}

pub fn open_book(book: Notebook) -> BrowserTab { open_saved(json.encode(book)) }

pub fn headline(tab: BrowserTab) -> Text { tab.texts(css(".headline")).join("") }

// Puts the caret just before some words, as a person would with the arrow keys. They have to be
// near the story's end, or this is slow.
pub fn put_caret_before(tab: BrowserTab, words: Str) {
  (_, some(rest)) =
    tab.value("Story").cut_last_text(words) else panic("the story doesn't have {words}")
  tab.press_in("Story", "ctrl+end")
  for _ in 0..words.char_count() + rest.char_count() { tab.press("left") }
}

pub fn select_words(tab: BrowserTab, words: Str) {
  put_caret_before(tab, words)
  for _ in 0..words.char_count() { tab.press("shift+right") }
}

// Moves the pointer to the first highlight that has just these words, and then by `x` and `y`
// pixels from the left of its first letter.
pub fn point_at_words(tab: BrowserTab, words: Str, x: F64, y: F64 = 0.0) {
  field = tab.bounding_box("Story")
  mark = tab.bounding_boxes(css(".highlights mark", text: words))[0]
  tab.point_at("Story", mark.x - field.x + x, mark.y - field.y + 10.0 + y)
}

pub fn click_detail(tab: BrowserTab, words: Str) {
  point_at_words(tab, words, 12.0)
  tab.pointer_down()
  tab.pointer_up()
}

// Selects the text of one of the example's paragraphs, which are numbered from 1.
pub fn select_paragraph(tab: BrowserTab, number: Int) {
  tab.press_in("Story", "ctrl+home")
  for _ in 0..2 * (number - 1) { tab.press("ctrl+down") }
  tab.press("ctrl+shift+down")
  tab.press("shift+left")
}

pub fn paste_draft(tab: BrowserTab, draft: Str) {
  tab.press_in("Story", "ctrl+a")
  tab.paste("Story", draft)
}

pub fn counts(tab: BrowserTab) -> List<Text> { tab.texts(css(".sources .source")) }

pub fn card_counts(tab: BrowserTab) -> List<Text> { tab.texts(css(".suggestions .count b")) }

// The sentences under "Not counted yet".
pub fn questions(tab: BrowserTab) -> List<Text> { tab.texts(css(".question p")) }

pub fn choose(tab: BrowserTab, item: Str) {
  tab.click("More")
  tab.click(item)
}

pub fn start_follow_up(tab: BrowserTab) {
  tab.click("Start a follow-up")
  tab.click("Start the follow-up")
}

pub fn paste_in_story(tab: BrowserTab, text: Str) {
  tab.click("Published")
  tab.click("Paste in a story")
  tab.paste("Its text", text)
  tab.click("Add the story")
}

pub fn write_for_a(tab: BrowserTab, sentence: Str) {
  tab.type("Story", sentence)
  tab.click("About Source A")
}

pub fn open_backup_in(tab: BrowserTab, contents: [u8]) {
  tab.add_file("notes.json", "application/json", contents)
  choose(tab, "Open a backup…")
  tab.drop_files(css(".drop-zone"), ["notes.json"])
}

pub fn open_table() -> BrowserTab {
  tab = open_tab("/")
  tab.click("Head counts")
  tab
}

pub fn enter(tab: BrowserTab, field: Str, text: Str) {
  tab.type(field, text)
  tab.press("tab")
}
