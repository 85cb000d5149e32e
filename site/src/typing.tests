import ./helpers { linked, passages, source_a, source_b }

fn two_sources() -> Story {
  linked("A manager spoke.\nNobody else did.\nA nurse agreed.", [
    ("A manager spoke.", source_a),
    ("A nurse agreed.", source_b),
  ])
}

// In `marked`, a bar stands for the caret.
fn typed(story: Story, marked: Str, edit clipping: Clipping) -> Story {
  follow(
    story,
    marked.replace("|", ""),
    none,
    marked.find('|') else panic("there's no caret"),
    edit clipping,
  )
}

test "the caret tells which of two like letters is the new one" {
  var clipping = Clipping {}
  story = linked("aaa", [("a", :someone_else)])
  expect typed(story, "a|aaa", edit clipping).links.map(link => link.span.start) == [1]
  expect typed(story, "aaaa|", edit clipping).links.map(link => link.span.start) == [0]
}

test "a passage that's cut and pasted takes its link along" {
  var clipping = Clipping {}
  cut = typed(two_sources(), "|Nobody else did.\nA nurse agreed.", edit clipping)
  expect passages(cut, source_a).is_empty()
  pasted = typed(cut, "Nobody else did.\nA manager spoke.\n|A nurse agreed.", edit clipping)
  expect passages(pasted, source_a) == ["A manager spoke."]
  expect passages(pasted, source_b) == ["A nurse agreed."]
}

test "links survive when an edited draft is pasted over the story" {
  var clipping = Clipping {}
  draft = "New lede.\nA senior manager spoke.\nNobody else would.\nA nurse quietly agreed.|"
  revised = typed(two_sources(), draft, edit clipping)
  expect passages(revised, source_a) == ["A senior manager spoke."]
  expect passages(revised, source_b) == ["A nurse quietly agreed."]
}

test "a different story starts with no links" {
  var clipping = Clipping {}
  expect typed(two_sources(), "T|", edit clipping).links.is_empty()
  expect typed(two_sources(), "The council met on Tuesday to vote!|", edit clipping).links
    .is_empty()
}

test "any run of edits leaves the text that was typed" (edits: List<(List<Text>, Span?, Int)>) {
  var story = two_sources(), clipping = Clipping {}
  for (parts, selected, caret) in edits {
    text = parts.join(story.text.first_bytes(24))
    story = follow(story, text, selected, caret, edit clipping)
    expect story.text == text and story.links.all(link => link.span.lies_in(text))
  }
}

test "a selection that begins inside a character is ignored" {
  var clipping = Clipping {}
  expect follow(Story("é"), "éa", Span { start: 1, end: 2 }, 0, edit clipping).text == "éa"
}
