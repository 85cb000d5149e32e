// Asks what a phrase means, so that the page can count it and offer it.
import widgets/combobox
import widgets/dialog
import ./desk
import ./saved
import ./words
import ./workplace { Wording }

// `replaces` is the phrase of the wording that's being changed, if it isn't a new one.
data Draft { column: Int, phrase: Text, kinds: List<Text> = [], replaces: Text? = none }

var draft: Draft? = none

pub fn add(column: Int, phrase: Str = "") { @draft = Draft { column, phrase } }

pub fn change(column: Int, wording: Wording) {
  @draft = Draft { column, phrase: wording.phrase, kinds: wording.kinds, replaces: wording.phrase }
}

pub view WordingDialog() {
  if @draft is some(draft) {
    <dialog.Dialog aria-labelledby="wording-title" on.close={@draft = none}>
      <form on.submit={save()}>
        <h2 id="wording-title">"Who does this phrase describe?"</h2>
        <label>
          "Phrase" <input autocomplete="off" spellcheck="false" value={edit draft.phrase}/>
        </label>
        if draft.replaces is none {
          <label>
            "Column"
            <select value={draft.column} on.change={add(value, copy draft.phrase)}>
              for id, column in desk.workplace.columns { <option value={id}>{column.name}</option> }
            </select>
          </label>
        }
        <KindPicker column={draft.column} chosen={edit draft.kinds}/>
        <footer>
          <button type="button" on.click={@draft = none}>"Cancel"</button>
          <button class="primary" disabled={not draft.is_complete()}>"Save"</button>
        </footer>
      </form>
    </dialog.Dialog>
  }
}

view KindPicker(column: Int, edit chosen: List<Text>) {
  var search = ""
  live kinds =
    desk.workplace.kinds(column).map(kind => combobox.Option { value: kind.key, label: kind.label })

  <div class="picker">
    <label for="kinds">"Kinds of staff that it’s true of"</label>
    <combobox.MultiSelect
      id="kinds"
      chosen={@kinds.filter(kind => @chosen.has(kind.value))}
      options={@kinds.filter(kind => words.is_found_by(kind.label, @search))}
      on.search={@search = value}
      on.change={@chosen = value.map(kind => kind.value)}
    />
    <p class="hint">
      if @kinds.is_empty() {
        "This column has no kinds yet. Enter them under Head counts first."
      } else {
        "Choose one for a synonym. Choose several, and the page can offer it as broader wording."
      }
    </p>
  </div>
}

fn Draft.is_complete(self) -> Bool { not words.key(@phrase).is_empty() and not @kinds.is_empty() }

fn save() {
  Draft { column, phrase, kinds, replaces } = copy (@draft else return)
  wording = Wording { phrase: words.without_article(phrase), kinds }
  saved.change(it => {
    if replaces is some(old_phrase) { it.workplace.remove_wording(:column(column), old_phrase) }
    it.workplace.set_wording(:column(column), wording)
  })

  @draft = none
}
