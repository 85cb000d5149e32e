// The buttons that say whom the selected words, or the caret's sentence, are about.
import icons { Icon }
import ./crowd_panel
import ./desk
import ./notebook { source_name }
import ./story { Subject }

pub view LinkBar() {
  <div class="link-bar" role="group" aria-label="Link a passage">
    <span class="prompt">
      if desk.target is none {
        "Click a sentence to link it"
      } else if desk.has_selected_words {
        "These words are about"
      } else {
        "This sentence is about"
      }
    </span>
    // On a phone the crowd is below the story, so its count is repeated where she's writing.
    if desk.shown is some(shown) and shown.staff > 0 {
      <span class="tally-line" class.is-warning={shown.verdict.is_warning}>
        if shown.verdict.is_warning { <Icon name={icons.triangle_alert}/> }
        "{shown.crowd.count.with_commas()} {crowd_panel.after_count(shown)}"
      </span>
    }
    for source in desk.sources {
      <LinkButton
        subject={:source(source)}
        label={source_name(source)}
        class="source tint-{notebook.tint(source)}"
      />
    }
    <LinkButton subject={:someone_else} label="Someone else" class="source tint-other"/>
  </div>
}

view LinkButton(subject: Subject, label: Str, ...button) {
  live target = desk.target_for(subject)
  live is_linked = @target is some(span) and desk.story.is_all_about(span, subject)

  // A press leaves the focus in the story, so that she can go on typing.
  <button
    class="small"
    aria-label="About {label}"
    aria-pressed={@is_linked}
    disabled={@target is none}
    on.mousedown.prevent={}
    on.click={if @target is some(span) { desk.set_link(span, subject, not @is_linked) }}
    ...
  >
    {label}
  </button>
}
