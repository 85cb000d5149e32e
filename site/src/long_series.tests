// Twenty published stories of 1,350 words. `stet profile` on this file times the same keystrokes
// with them and without.
import test_tabs { css }
import ./example
import ./notebook { Notebook }
import ./page_helpers { card_counts, counts, open_book }
import ./story { Story }

with test_tabs

// The example ten times over, with its links.
fn long_story() -> Story {
  once = example.open().story
  var story = Story(List.filled(10, once.text).join("\n\n"))
  for i in 0..10 {
    for link in once.links {
      story.link(link.span.shifted(i * (once.text.size + 2)), link.subject)
    }
  }

  story
}

fn type_beside(published: Size) {
  tab = open_book(Notebook { ..example.open(), published: List.filled(published, long_story()) })
  expect counts(tab) == ["Source A 1", "Source B 29"]
  tab.press_in("Story", "ctrl+end")
  expect card_counts(tab).is_empty() == (published > 0)
  for c in "abcdefghijklmnopqrst".chars { tab.press("{c}") }
  expect tab.value("Story").ends_with("work.abcdefghijklmnopqrst")
}

test "the draft can be typed in with nothing published" { type_beside(0) }

test "the draft can be typed in beside twenty long stories" {
  set_time_limit(120s)
  type_beside(20)
}
