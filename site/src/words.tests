test "spellings of one phrase have one key" {
  expect key("Night-shift  Nurses") == key("night shift nurse")
  expect key("CAFÉ") == key("cafe") and key("cafe\u{301}") == key("cafe")
  expect key("foremen") == key("foreman")
  expect key("nurse") != key("nursery")
  expect key(" — ? ") == ""
}

test "a word and its plural have one key" {
  for word in ["nurse", "boss", "secretary", "attorney", "coach", "rookie", "employee", "aide"] {
    expect key(plural(word)) == key(word)
  }

  expect ["boss", "deputy", "attorney", "person"].map(plural)
    == ["bosses", "deputies", "attorneys", "people"]
}

test "words know where they are, and where a sentence may end" {
  text = "“Zoë’s here.” She left"
  expect split(text).map(word => Text(word.span.of(text))) == ["Zoë", "s", "here", "She", "left"]
  expect split(text).map(word => word.follows_stop) == [false, false, false, true, false]
}

test "any text splits into words that lie in it, in order" (text: Text) {
  var end = 0
  for word in split(text) {
    expect word.span.lies_in(text) and end <= word.span.start < word.span.end
    end = word.span.end
  }
}

expect without_article(" a manager ") == "manager"
expect without_article("The front office") == "front office"
expect without_article("A wing") == "A wing"
expect is_found_by("dri\u{200b}v\u{2060}er", "iv\u{200b}er") and not is_found_by("driver", "diver")
