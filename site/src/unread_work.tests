import test_tabs { BrowserTab, css, open_tab }
import ./page_helpers { choose, headline }

with test_tabs

const notice = "The page couldn’t read your saved work."
const download = "Download the old text"

// Cuts the end off what's saved, and gives what's left.
fn damage(tab: BrowserTab) -> Text {
  whole = tab.stored(:local, "notebook") else panic("nothing is saved")
  damaged = Text(whole[..whole.size - 40])
  tab.store(:local, "notebook", damaged)
  damaged
}

fn last_download(tab: BrowserTab) -> Text { tab.downloads().last()?.body.utf8() else "" }

test "she's told of saved work that can't be read, and can download it until she erases it" {
  tab = open_tab("/")
  expect not tab.is_visible(notice)
  tab.type("Story", "A “secret”.")
  damaged = damage(tab)
  tab.reload()
  expect tab.is_visible(notice) and headline(tab) == "1 of 159 fits Source A"
  tab.paste("Story", "Word ")
  tab.click(download)
  expect last_download(tab) == damaged
  choose(tab, "Erase from this browser…")
  tab.click("Erase")
  expect not tab.is_visible(notice) and tab.stored_keys(:local).is_empty()
  tab.click("More")
  expect not tab.screen().contains("Download the old")
}
