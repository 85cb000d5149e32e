// Which words a click picks, for the link buttons to act on.
import test_tabs { css }
import ./helpers { infirmary, linked, source_a }
import ./page_helpers { click_detail, counts, open_book }

test "to mark a spokesman's sentence leaves the source's next one theirs" with test_tabs {
  set_time_limit(120s)
  (his, gap) = each(
    ("A spokesman said, 'We deny it.'", " "),
    ("A spokesman denied it.[1]", " "),
    ("A spokesman denied it in the U.S.", " "),
    ("A spokesman denied it.", "\u{a0}"),
    ("A spokesman denied it at 5 a.m.", " "),
    ("A spokesman denied it", "\n"),
  )
  (first, last) = ("A nurse saw it.", "The nurse works in oncology.")
  story = linked("{first}\n\n{his}{gap}{last}", [(first, source_a), (last, source_a)])
  tab = open_book(infirmary(story))
  click_detail(tab, "spokesman")
  tab.click("About Someone else")
  expect counts(tab) == ["Source A 3"]
  expect tab.texts(css(".highlights .someone-else")) == [his]
  expect tab.attribute("About Someone else", "aria-pressed") == "true"

  tab.click("About Someone else")
  expect counts(tab) == ["Source A 3"] and tab.count(css(".highlights .someone-else")) == 0
}
