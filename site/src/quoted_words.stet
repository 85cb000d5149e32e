// Quotes words from the stories. Each press selects the next of their places.
import ./editor
import ./saved
import ./series { Sighting }

pub view QuotedWords(sightings: [Sighting], verb: Str) {
  var presses = 0

  fn show_next() {
    next = sightings[@presses % sightings.size]
    editor.select_words(next.place, next.mention.span)
    @presses += 1
  }

  first = sightings.first() else return
  words = words_of(first)
  story = if first.place == :draft { "the story" } else { series.names([first]) }

  <button class="plain" aria-label="{verb} {words} in {story}" on.click={show_next()}>
    <q>{words}</q>
  </button>
}

pub fn words_of(sighting: Sighting) -> Text {
  sighting.mention.span.of(saved.current.story_at(sighting.place).text)
}
