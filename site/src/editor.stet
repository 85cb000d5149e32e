// The story is typed in a plain text field. A copy of its text lies behind that, to hold the
// highlights.
import browser
import ./desk
import ./highlights { Run }
import ./notebook
import ./series { Place }
import ./story { Span }
import ./undo_buttons
import ./wording_dialog

pub view Editor() {
  live shown_first = desk.assessments.sorted_by(it => it.source != desk.shown?.source)
  live runs = highlights.runs(desk.story, desk.place, @shown_first, desk.loose, desk.target)

  <div class="sheet page">
    <div class="highlights" aria-hidden="true">
      for i, run in @runs key i { <Highlight run={run}/> }
    </div>
    if desk.place == :draft { <DraftField/> } else { <PublishedField/> }
  </div>
  <p class="hint legend">
    <span><mark class="tint-0 linked">"Linked passage"</mark></span>
    <span><mark class="tint-0 detail">"Counted detail"</mark></span>
    <span><mark class="loose">"Not counted yet"</mark></span>
    <span><mark class="someone-else">"Someone else"</mark></span>
  </p>
  <p class="hint missed">
    if desk.place == :draft {
      "Leave a blank line under a headline, since a phrase is read across one line break. "
    }
    "The page only knows the words that it underlines. If it has missed a detail, select it and "
    <AddSelection/>
  </p>
}

view DraftField() {
  // Some browsers' spelling checks send the text to a server.
  <textarea
    id="story"
    aria-label="Story"
    placeholder="Write or paste your story here."
    spellcheck="false"
    autocomplete="off"
    value={desk.draft.text}
    on.beforeinput={if event.selection is some((start, end)) { desk.select(start, end) }}
    on.paste={desk.recall_cut(event.text)}
    on.input={desk.type_story(
      value,
      event.selection?.1 else value.size,
      event.input_type == "deleteByCut",
    )}
    on.keydown={undo_in_place(event)}
    on.mount={follow_selection(element)}
  ></textarea>
}

// A `readonly` field has no caret, which she needs to pick a sentence. So this refuses each edit,
// and goes back to its value after one that can't be refused, as an input method's can't.
view PublishedField() {
  <textarea
    id="story"
    aria-label="Published story"
    aria-readonly="true"
    inputmode="none"
    spellcheck="false"
    autocomplete="off"
    value={desk.story.text}
    on.beforeinput.prevent={}
    on.input={}
    on.keydown={_ = undo_buttons.press(event)}
    on.mount={follow_selection(element)}
  ></textarea>
}

view AddSelection() {
  fn add() {
    phrase = if desk.has_selected_words and desk.target is some(span) {
      span.of(desk.story.text)
    } else {
      ""
    }

    wording_dialog.add(desk.workplace.topics()[0], phrase)
  }

  <button class="link" on.click={add()}>"say what it means"</button>
  "."
}

view Highlight(run: Run) {
  <mark
    class="tint-{notebook.tint(run.source else 0)}"
    class.linked={run.is_linked}
    class.someone-else={run.is_someone_else}
    class.detail={run.mark == :detail}
    class.loose={run.mark == :loose}
    class.target={run.is_target}
  >
    {run.text}
  </mark>
}

// Selects some of a story, which leaves it one press from being linked to someone else.
pub action select_words(place: Place, span: Span) {
  restart if running

  desk.open_story(place)
  await next_draw()
  field = document.get_element_by_id("story")?.as<HTMLTextAreaElement>() else return
  text = desk.story.text
  field.focus(prevent_scroll: true)
  field.set_selection_range(
    text.first_bytes(span.start).utf16_size(),
    text.first_bytes(span.end).utf16_size(),
  )
  desk.select(span.start, span.end)
  await next_draw()
  if document.query_selector(".highlights .target") is some(mark) {
    mark.scroll_into_view(block: :center)
  }
}

// A field whose text is replaced sends its caret to the end, so this brings it to the change.
fn undo_in_place(key: KeyEvent) {
  before = copy desk.story.text
  if not undo_buttons.press(key) or desk.story.text == before { return }
  after = desk.story.text
  head = after.common_prefix(before).size
  tail = after[head..].common_suffix(before[head..]).size
  Window.place_caret("story", after[..after.size - tail])
}

fn follow_selection(field: HTMLTextAreaElement) {
  document.on_selectionchange(_ => {
    if not field.matches(":focus") { return }
    text = desk.story.text

    // The browser counts in UTF-16 units, and the story in bytes.
    desk.select(
      String.slice(text, 0, field.selection_start).size,
      String.slice(text, 0, field.selection_end).size,
    )
  })
}
