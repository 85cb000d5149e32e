// Carries links between a story and the same story as it looks, whose bytes are in other places.
import unicode
import ./glyphs
import ./story { Link, Span, Story }

pub fn as_seen(story: Story) -> Story {
  places = places_in(story.text)
  moved(story, glyphs.as_seen(story.text), at => places.partition_point(place => place < at))
}

// `seen` has `text` as it looks.
pub fn as_entered(seen: Story, text: Str) -> Story {
  claim result.text == text

  places = places_in(text)
  moved(seen, text, at => places[at])
}

// For each byte of a text as it looks, and for its end, where that is in the text.
fn places_in(text: Str) -> List<Size> {
  var places = List<Size>()
  for (at, _) in unicode.char_indices(text) {
    places.grow_by(glyphs.as_seen(text[at..].first_chars(1)).size, at)
  }

  places.push(text.size)
  places
}

fn moved(story: Story, text: Str, place_of: fn(Size) -> Size) -> Story {
  claim result.text == text

  links = story.links.map(link => Link {
    ..link,
    span: Span { start: place_of(link.span.start), end: place_of(link.span.end) },
  })

  var respelled = Story(text)
  respelled.relink(Span { start: 0, end: text.size }, links.filter(link => link.span.size() > 0))
  respelled
}
