// Asks about each sentence that has a detail which counts toward nobody.
import ./clues
import ./desk
import ./notebook { source_name }
import ./story { Span }

// A story that has just been pasted has many, and the rest move up as these are answered.
const max_shown = 3

pub view LooseList() {
  live sentences = clues.sentences(desk.story.text, desk.loose)

  if not @sentences.is_empty() {
    <section class="loose-list" aria-labelledby="loose-title" tabindex="-1">
      <h3 class="eyebrow" id="loose-title">"Not counted yet: who is this?"</h3>
      for sentence in @sentences[..min(@sentences.size, max_shown)] key sentence.start {
        <Question sentence={sentence}/>
      }
      if @sentences.size > max_shown {
        <p class="hint">"And {@sentences.size - max_shown} more."</p>
      }
    </section>
  }
}

view Question(sentence: Span) {
  words = sentence.of(desk.story.text)

  <div class="question" role="group" aria-label={words}>
    <p>{words}</p>
    <div>
      for source in desk.sources {
        <button
          class="small source tint-{notebook.tint(source)}"
          on.click={desk.set_link(sentence, :source(source), true)}
        >
          {source_name(source)}
        </button>
      }
      <button class="small source tint-other" on.click={desk.dismiss_loose(sentence)}>
        "Someone else"
      </button>
    </div>
  </div>
}
