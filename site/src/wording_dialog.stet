// Asks what a phrase means, so that the page can count it and offer it.
import widgets/combobox
import widgets/dialog
import ./crowd { Topic }
import ./desk
import ./gendered { GenderedWord }
import ./saved
import ./words
import ./workplace { Gender, Wording }

// `replaces` is the phrase of the wording that's being changed, if it isn't a new one.
data Draft { topic: Topic, phrase: Text, kinds: List<Text> = [], replaces: Text? = none }

var draft: Draft? = none

pub fn add(topic: Topic, phrase: Str = "") { @draft = Draft { topic, phrase } }

pub fn change(topic: Topic, wording: Wording) {
  @draft = Draft { topic, phrase: wording.phrase, kinds: wording.kinds, replaces: wording.phrase }
}

pub view WordingDialog() {
  live topics = desk.workplace.topics()

  if @draft is some(draft) {
    <dialog.Dialog aria-labelledby="wording-title" on.close={@draft = none}>
      <form on.submit={save()}>
        <h2 id="wording-title">"Who does this phrase describe?"</h2>
        <label>
          "Phrase" <input autocomplete="off" spellcheck="false" value={edit draft.phrase}/>
        </label>
        if draft.replaces is none {
          <label>
            "Column"
            <select
              value={@topics.find(draft.topic) else 0}
              on.change={add(@topics[value], copy draft.phrase)}
            >
              for i, topic in @topics key i {
                <option value={i}>{desk.workplace.topic_name(topic)}</option>
              }
            </select>
          </label>
        }
        match draft.topic {
          :column(column) => <KindPicker column={column} chosen={edit draft.kinds}/>
          :gender => <GenderPicker built_in={draft.built_in()} chosen={edit draft.kinds}/>
        }
        <footer>
          <button type="button" on.click={@draft = none}>"Cancel"</button>
          <button class="primary" disabled={not draft.is_complete()}>"Save"</button>
        </footer>
      </form>
    </dialog.Dialog>
  }
}

view KindPicker(column: Int, edit chosen: List<Text>) {
  var search = ""
  live kinds =
    desk.workplace.kinds(column).map(kind => combobox.Option { value: kind.key, label: kind.label })

  <div class="picker">
    <label for="kinds">"Kinds of staff that it’s true of"</label>
    <combobox.MultiSelect
      id="kinds"
      chosen={@kinds.filter(kind => @chosen.has(kind.value))}
      options={@kinds.filter(kind => words.is_found_by(kind.label, @search))}
      on.search={@search = value}
      on.change={@chosen = value.map(kind => kind.value)}
    />
    <p class="hint">
      if @kinds.is_empty() {
        "This column has no kinds yet. Enter them under Head counts first."
      } else {
        "Choose one for a synonym. Choose several, and the page can offer it as broader wording."
      }
    </p>
  </div>
}

view GenderPicker(built_in: GenderedWord?, edit chosen: List<Text>) {
  <fieldset class="picker">
    <legend>"Who it’s true of"</legend>
    for gender in Gender.all {
      <label>
        <input
          type="radio"
          name="gender"
          checked={@chosen.has(gender.name)}
          on.change={@chosen = [gender.name]}
        />
        "A {gender.name}"
      </label>
    }
    <p class="hint" role="status">
      if built_in is some(word) {
        "That word is built in, and always means a {word.gender.name}."
      } else {
        "It counts wherever it’s in a source’s passage, and is reworded as “person” or “people”."
      }
    </p>
  </fieldset>
}

// The built-in word that a phrase for a gender can't redefine.
fn Draft.built_in(self) -> GenderedWord? {
  if @topic != :gender { return none }
  [word] = words.split(words.without_article(@phrase)) else return none
  GenderedWord.from_name(word.lower)
}

fn Draft.is_complete(self) -> Bool {
  not words.key(@phrase).is_empty() and not @kinds.is_empty() and @built_in() is none
}

fn save() {
  Draft { topic, phrase, kinds, replaces } = copy (@draft else return)
  wording = Wording { phrase: words.without_article(phrase), kinds }
  saved.change(it => {
    if replaces is some(old_phrase) { it.workplace.remove_wording(topic, old_phrase) }
    it.workplace.set_wording(topic, wording)
  })

  @draft = none
}
