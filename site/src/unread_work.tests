import json
import random
import test_tabs { BrowserTab, css, open_blank_tab, open_tab, wait }
import ./example
import ./page_helpers { choose, headline, open_saved }

with test_tabs

const notice = "The page couldn’t read your saved work."

// Cuts the end off what's saved, and gives what's left.
fn damage(tab: BrowserTab) -> Text {
  whole = tab.stored(:local, "notebook") else panic("nothing is saved")
  damaged = Text(whole[..whole.size - 40])
  tab.store(:local, "notebook", damaged)
  damaged
}

fn last_download(tab: BrowserTab) -> Text { tab.downloads().last()?.body.utf8() else "" }

test "she's told of saved work that can't be read, and can download it until she erases it" {
  tab = open_tab("/")
  expect not tab.is_visible(notice)
  tab.type("Story", "A “secret”.")
  damaged = damage(tab)
  tab.reload()
  expect tab.is_visible(notice) and headline(tab) == "1 of 159 fits Source A"
  tab.paste("Story", "Word ")
  tab.click("Download the old text")
  expect last_download(tab) == damaged
  choose(tab, "Erase from this browser…")
  tab.click("Erase")
  expect not tab.is_visible(notice) and tab.stored_keys(:local).is_empty()
  tab.click("More")
  expect tab.is_visible("Download a backup") and not tab.screen().contains("Download unread")
}

// All that the menu offers of old work.
fn downloadable(tab: BrowserTab) -> List<Text> {
  var texts = List<Text>()
  tab.click("More")
  labels = tab.texts(css("[role=menuitem]")).filter(label => label.starts_with("Download unread"))
  tab.press("escape")
  for label in labels {
    choose(tab, label)
    wait(200ms)  // A browser only begins so many downloads in a second.
    texts.push(last_download(tab))
  }

  texts.sorted()
}

type Step = damage | damage_again | write | reload | dismiss | fill_storage | erase

fn follow(steps: [Step]) {
  tab = open_tab("/")
  var kept = Set<Text>(), is_owed = false, is_saved = true
  for i, step in [Step.damage] + steps {
    match step {
      :damage | :damage_again => {
        // A text that's overwritten from outside before the page has saved isn't the page's loss.
        if not is_saved { continue }
        text = if step == :damage { "\{“{i}" } else { "\{“0" }
        tab.store(:local, "notebook", text)
        kept.add(text)
        (is_owed, is_saved) = (true, false)
      }
      :write => {
        tab.type("Story", "Draft {i}")
        is_saved = true
      }
      :reload => tab.reload()
      :dismiss => if is_owed {
        tab.click("Dismiss this notice")
        is_owed = false
      }
      :fill_storage => {
        tab.set_storage_full(true)
        tab.type("Story", "Unsaved {i}")
        tab.set_storage_full(false)
      }
      :erase => {
        choose(tab, "Erase from this browser…")
        tab.click("Erase")
        kept = Set()
        (is_owed, is_saved) = (false, true)
      }
    }

    expect tab.is_visible(notice) == is_owed
  }

  expect downloadable(tab) == kept.keys().sorted()
}

test "the notice stays until it's dismissed, and each old text until it's erased" {
  set_time_limit(120s)
  var rng = random.new(each(0..8))
  follow(List.filled_by(12, _ => Step.all[rng.below(Step.all.size)]))
}

test "that holds through reloads, a full browser, and damage that comes again" {
  set_time_limit(120s)
  runs: List<List<Step>> = [
    [:write, :reload, :dismiss, :reload, :damage, :write, :reload],
    [:dismiss, :reload, :write, :damage_again, :write, :reload, :dismiss, :reload],
    [:fill_storage, :reload, :fill_storage, :dismiss, :write, :reload],
    [:write, :fill_storage, :dismiss, :damage_again, :write],
    [:dismiss, :erase, :damage_again, :write],
  ]
  follow(each(runs))
}

test "no old text is dropped to make room for another" {
  set_time_limit(120s)
  tab = open_tab("/")
  texts = List.filled_by(12, i => "damaged {i}")
  for i, text in texts {
    tab.store(:local, "notebook", text)
    tab.type("Story", "Draft {i}")
  }

  expect downloadable(tab) == texts.sorted()
}

test "she's told of text that an earlier version set aside in silence" {
  tab = open_blank_tab()
  tab.store(:local, "notebook.unread", "An older secret")
  tab.visit("/")
  expect tab.is_visible(notice) and downloadable(tab) == ["An older secret"]
}

test "she's told when a save drops a part that the page couldn't read" {
  text = json.encode(example.open()).replace(`"rows"`, `"rose"`)
  tab = open_saved(text)
  tab.type("Story", "A draft")
  expect tab.is_visible(notice) and downloadable(tab) == [text]
}

test "work from before there were phrases for a gender opens with no notice" {
  text =
    json.encode(example.open()).replace(`,"gender_wordings":[]`, "").replace("spring,", "fall,  ")
  expect not text.contains("gender")
  tab = open_saved(text)
  expect headline(tab) == "2 of 159 fit Source A"
  tab.type("Story", "A draft")
  expect not tab.is_visible(notice) and tab.stored_keys(:local) == ["notebook"]
}

test "two tabs show the notice, and dismiss or erase it together" {
  (tab, other) = (open_tab("/"), open_tab("/"))
  tab.type("Story", "A draft")
  damaged = damage(tab)
  other.type("Story", "Another")
  expect tab.is_visible(notice) and other.is_visible(notice)
  tab.click("Dismiss this notice")
  expect not other.is_visible(notice) and downloadable(other) == [damaged]
  choose(tab, "Erase from this browser…")
  tab.click("Erase")
  expect downloadable(other).is_empty()
}
