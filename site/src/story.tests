import ./helpers { linked, passages, source_a, source_b, span_of }

fn after_splice(start: Size, end: Size, text: Str) -> List<Text> {
  var story = linked("One. Two. Three.", [("Two.", source_a)])
  story.apply(Splice { span: Span { start, end }, text })
  passages(story, source_a)
}

test "a link stays with its words when the text around it changes" {
  expect after_splice(0, 3, "Número uno") == ["Two."]
  expect after_splice(10, 15, "") == ["Two."]
  expect after_splice(3, 7, "") == ["o."]
}

test "text that's typed in a passage or at its edge joins it" {
  expect after_splice(8, 8, " more") == ["Two more."]
  expect after_splice(9, 9, " She said.") == ["Two. She said."]
  expect after_splice(5, 5, "Her ") == ["Her Two."]
  expect after_splice(5, 9, "2.") == ["2."]
}

test "a new paragraph at a passage's edge doesn't join it" {
  expect after_splice(9, 9, " Yes.\nNext") == ["Two. Yes."]
  expect after_splice(5, 5, "Before\nSo ") == ["So Two."]
}

test "a link goes when all of its words do" { expect after_splice(4, 10, "").is_empty() }

test "a passage can be about two sources, but not also about someone else" {
  var story =
    linked("Two nurses agreed.", [("Two nurses agreed.", source_a), ("Two nurses", source_b)])
  expect passages(story, source_a) == ["Two nurses agreed."]

  story.link(span_of(story.text, "nurses"), :someone_else)
  expect passages(story, source_a) == ["Two ", " agreed."]
  expect passages(story, source_b) == ["Two "]

  story.link(span_of(story.text, "nurses"), source_b)
  expect passages(story, :someone_else).is_empty()
}

test "unlinking part of a passage leaves the rest, and other sources" {
  var story = linked("a b c", [("a b c", source_a), ("a b c", source_b)])
  story.unlink(span_of(story.text, "b"), source_a)
  expect passages(story, source_a) == ["a ", " c"]
  expect passages(story, source_b) == ["a b c"]
}

test "someone else's passage doesn't spread over what's typed beside it" {
  var story = linked("He left.", [("He left.", :someone_else)])
  story.apply(Splice { span: Span { start: 8, end: 8 }, text: " She stayed." })
  story.apply(Splice { span: Span { start: 0, end: 0 }, text: "She came. " })
  expect passages(story, :someone_else) == ["He left."]
}
