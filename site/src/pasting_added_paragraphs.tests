// What becomes of a paragraph that a pasted draft adds.
import test_tabs { css, open_tab }
import ./drawn_links { as_paragraphs, places, story_of }
import ./drawn_stories { Paragraph, pasted_between }
import ./helpers { passages, source_a, source_b, subjects }
import ./page_helpers { counts, paste_draft, questions }
import ./pasting_helpers { in_order, paragraph, redrafted, sample }
import ./story { Story }

const inspector =
  "“This should never have happened,” said the state’s chief inspector. She has ordered an audit."

// The example's paragraphs in some order, with new text where the order has a 0.
fn with_added(order: [Int], text: Str) -> Text {
  order.map(number => if number == 0 { text } else { paragraph(number) }).join("\n\n")
}

fn expect_example_links(story: Story) {
  expect passages(story, source_a).sorted() == [paragraph(2), paragraph(6)].sorted()
  expect passages(story, source_b) == [paragraph(4)]
  expect passages(story, :someone_else) == [paragraph(5)]
}

test "an added paragraph is asked about, and no suggestion changes it" with test_tabs {
  set_time_limit(120s)
  manager = "The plant’s general manager did not return calls."
  for (order, text, question) in [
    ([1, 0, 2, 3, 4, 5, 6, 7], inspector, "She has ordered an audit."),
    ([1, 2, 3, 4, 5, 0, 6, 7], manager, manager),
  ] {
    tab = open_tab("/", browser: "browser {order[1]}")
    paste_draft(tab, with_added(order, text))
    expect questions(tab) == [question, paragraph(7)]
    expect counts(tab) == ["Source A 1", "Source B 29"]
    expect tab.texts(css(".suggestions .count b")) == ["13", "10", "8", "6", "6"]
    for place in 1..=5 {
      tab.click(css(".suggestions li:nth-of-type({place}) button"))
      expect tab.value("Story").contains("\n\n{text}\n\n")
      tab.click("Undo")
    }
  }
}

test "an added detail counts toward nobody until she says whose it is" with test_tabs {
  added = "After joining last spring, the source began taking notes."
  tab = open_tab("/")
  paste_draft(tab, with_added([1, 2, 3, 0, 4, 5, 7], added))
  expect questions(tab) == [added, paragraph(7)]
  expect counts(tab) == ["Source A 6", "Source B 29"]
  tab.click(css(".question:first-of-type button", text: "Source A"))
  expect counts(tab) == ["Source A 1", "Source B 29"]
}

test "paragraphs that are added anywhere in the example have no link" {
  (recall, packer) =
    ("The recall covered 40,000 cases.", "A packer in cold storage described the same orders.")
  text = each(recall, packer, "{recall}\n\n{packer}", inspector)
  var order: List<Int> = [1, 2, 3, 4, 5, 6, 7]
  order.insert(each(0..8), 0)
  expect_example_links(redrafted(sample, with_added(order, text)))
}

test "a source's sentence that's split, or rewritten where it stands, stays theirs" with test_tabs {
  for i, text in [
    "The manager joined last spring.\n\nShe raised the matter twice in writing, and got no reply.",
    "Hired last spring, the manager complained twice in writing. Nobody replied.",
  ] {
    draft = with_added([1, 2, 3, 4, 5, 0, 7], text)
    expect passages(redrafted(sample, draft), source_a) == [paragraph(2), text]
    tab = open_tab("/", browser: "browser {i}")
    paste_draft(tab, draft)
    expect counts(tab) == ["Source A 1", "Source B 29"] and questions(tab) == [paragraph(7)]
  }
}

test "an added copy of a paragraph has no link, and the paragraph keeps its own" {
  (copied, place) = (each(1..=7), each(0..8))
  var order: List<Int> = [1, 2, 3, 4, 5, 6, 7]
  order.insert(place, copied)
  paragraphs = order.map(paragraph)
  revised = redrafted(sample, in_order(order))
  old_places = places([1, 2, 3, 4, 5, 6, 7].map(paragraph))

  // Of two copies that stand side by side, the second is the new one.
  added = if place == copied - 1 { copied } else { place }
  for i, span in places(paragraphs) {
    if i == added {
      expect subjects(revised, span).all(it => it.is_empty())
    } else {
      expect subjects(revised, span) == subjects(sample, old_places[order[i] - 1])
    }
  }
}

test "a paragraph that's added has no link while any other is moved" {
  var order: List<Int> = [1, 2, 3, 4, 5, 6, 7]
  order.insert(each(0..7), order.remove(each(0..7)))
  order.insert(each(0..8), 0)
  expect_example_links(redrafted(sample, with_added(order, inspector)))
}

data Entry { paragraph: Paragraph, is_added: Bool }
type Entries = List<Entry> where it.size <= 8

test "whatever paragraphs are added, and whatever is selected, only the old ones have links" (
  drawn: Entries,
  head: u8,
  tail: u8,
) {
  entries = Map.of(drawn, it => (it.paragraph.text(), it)).values()
  olds = entries.filter(it => not it.is_added).map(it => it.paragraph)
  first_added = entries.find_where(it => it.is_added) else return
  last_added = entries.find_last_where(it => it.is_added) else return
  (old_texts, new_texts) = (olds.map(it => it.text()), entries.map(it => it.paragraph.text()))
  story = story_of(as_paragraphs(olds.map(it => it.passage())))

  // The selection takes in each place where a paragraph is added, and any amount more.
  same_head = new_texts[..first_added].join("\n\n").size
  same_tail = new_texts[last_added + 1..].join("\n\n").size
  revised = pasted_between(
    story,
    new_texts.join("\n\n"),
    max(same_head - 1 - head, 0),
    max(same_tail - 1 - tail, 0),
  )

  old_places = Map.of(places(old_texts), span => (Text(span.of(story.text)), span))
  for span in places(new_texts) {
    if old_places.get(span.of(revised.text)) is some(was) {
      expect subjects(revised, span) == subjects(story, was)
    } else {
      expect subjects(revised, span).all(it => it.is_empty())
    }
  }
}
