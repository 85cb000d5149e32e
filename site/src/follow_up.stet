// Turns the draft into a published story, and says beside the next draft what's been published.
import widgets/dialog
import ./clues
import ./desk
import ./editor
import ./notebook

pub live can_start = not notebook.is_empty_story(desk.draft.text)

pub view FollowUp() {
  <p class="follow-up">
    <span class="hint">"Has this story run? Its details will go on counting in the next one."</span>
    <button class="small" disabled={not @can_start} on.click={ask()}>"Start a follow-up"</button>
  </p>
}

pub action ask() {
  skip if running

  if await dialog.confirm("Start a follow-up?", detail: question(), accept: "Start the follow-up") {
    desk.start_follow_up()
    Window.focus("story")
  }
}

fn question() -> Text {
  var sentences: List<Text> = [
    "This draft becomes published story {desk.published.size + 1}, which you can’t edit, and you get an empty draft. Your head counts, wording, sources and limits stay.",
  ]

  if not desk.warned_names.is_empty() {
    sentences.push("There’s still a warning for {desk.warned_names.join(" and ")}.")
  }

  uncounted = clues.sentences(desk.draft.text, desk.draft_loose).size
  if uncounted > 0 {
    sentences.push(
      "In this draft, {uncounted.with_noun("sentence isn’t", "sentences aren’t")} counted yet."
    )
  } else {
    sentences.push("No sentence in this draft is waiting to be counted.")
  }

  if desk.waiting_in_all > 0 { sentences.push(waiting_note()) }
  sentences.join(" ")
}

fn waiting_note() -> Text {
  "{desk.waiting_in_all.with_noun("published sentence is", "published sentences are")} waiting to be counted."
}

pub view PublishedNote() {
  if desk.waiting.find_where(sentences => not sentences.is_empty()) is some(first) {
    <p class="published-note">
      <span>{waiting_note()}</span>
      <button
        class="small"
        on.click={editor.select_words(:published(first), desk.waiting[first][0])}
      >
        "Say who it’s about"
      </button>
    </p>
  }
}
