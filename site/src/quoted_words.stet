// Quotes words from the story. Each press selects the next of their places.
import ./desk
import ./editor
import ./mentions { Mention }

pub view QuotedWords(mentions: [Mention], verb: Str) {
  var presses = 0

  fn show_next() {
    editor.select_words(mentions[@presses % mentions.size].span)
    @presses += 1
  }

  first = mentions.first() else return
  words = first.span.of(desk.story.text)

  <button class="plain" aria-label="{verb} {words} in the story" on.click={show_next()}>
    <q>{words}</q>
  </button>
}
