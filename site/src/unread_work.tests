import test_tabs { BrowserTab, css, open_tab }
import ./page_helpers { choose, headline }

with test_tabs

const notice = "The page couldn’t read your saved work."
const download = "Download the old text"

// Cuts the end off what's saved, and gives what's left.
fn damage(tab: BrowserTab) -> Text {
  whole = tab.stored(:local, "notebook") else panic("nothing is saved")
  damaged = Text(whole[..whole.size - 40])
  tab.store(:local, "notebook", damaged)
  damaged
}

fn last_download(tab: BrowserTab) -> Text { tab.downloads().last()?.body.utf8() else "" }

test "she's told of saved work that can't be read, and can download it until she erases it" {
  tab = open_tab("/")
  expect not tab.is_visible(notice)
  tab.type("Story", "A “secret”.")
  damaged = damage(tab)
  tab.reload()
  expect tab.is_visible(notice) and headline(tab) == "1 of 159 fits Source A"
  tab.paste("Story", "Word ")
  tab.click(download)
  expect last_download(tab) == damaged
  choose(tab, "Erase from this browser…")
  tab.click("Erase")
  expect not tab.is_visible(notice) and tab.stored_keys(:local).is_empty()
  tab.click("More")
  expect not tab.screen().contains("Download the old")
}

// All that the menu offers of old work.
fn downloadable(tab: BrowserTab) -> List<Text> {
  var texts = List<Text>()
  tab.click("More")
  labels = tab.texts(css("[role=menuitem]")).filter(label => label.starts_with("Download unread"))
  tab.press("escape")
  for label in labels {
    choose(tab, label)
    texts.push(last_download(tab))
  }

  texts.sorted()
}

type Step = damage | damage_again | write | reload | dismiss | fill_storage | erase
type Steps = List<Step> where it.size <= 7

fn follow(steps: [Step]) {
  tab = open_tab("/")
  var kept = Set<Text>(), is_owed = false, is_saved = true
  for i, step in [Step.damage] + steps {
    match step {
      :damage | :damage_again => {
        // A text that's overwritten from outside before the page has saved isn't the page's loss.
        if not is_saved { continue }
        text = if step == :damage { "\{“{i}" } else { "\{“0" }
        tab.store(:local, "notebook", text)
        kept.add(text)
        (is_owed, is_saved) = (true, false)
      }
      :write => {
        tab.type("Story", "Draft {i}")
        is_saved = true
      }
      :reload => tab.reload()
      :dismiss => if is_owed {
        tab.click("Dismiss this notice")
        is_owed = false
      }
      :fill_storage => {
        tab.set_storage_full(true)
        tab.type("Story", "Unsaved {i}")
        tab.set_storage_full(false)
      }
      :erase => {
        choose(tab, "Erase from this browser…")
        tab.click("Erase")
        kept = Set()
        (is_owed, is_saved) = (false, true)
      }
    }

    expect tab.is_visible(notice) == is_owed
  }

  expect downloadable(tab) == kept.keys().sorted()
}

test "the notice stays until it's dismissed, and each old text until it's erased" (steps: Steps) {
  set_time_limit(120s)
  follow(steps)
}

test "that holds through reloads, a full browser, and damage that comes again" {
  set_time_limit(120s)
  runs: List<List<Step>> = [
    [:write, :reload, :dismiss, :reload, :damage, :write, :reload],
    [:dismiss, :reload, :write, :damage_again, :write, :reload, :dismiss, :reload],
    [:fill_storage, :reload, :fill_storage, :dismiss, :write, :reload],
    [:dismiss, :erase, :damage_again, :write],
  ]
  follow(each(runs))
}
