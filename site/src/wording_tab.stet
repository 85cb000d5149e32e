// The Wording tab has a card for each column of the head counts and one for gender, with the other
// ways that a story might put their kinds.
import icons { Icon }
import unicode
import ./crowd { Detail, Topic }
import ./desk
import ./saved
import ./wording_dialog
import ./words
import ./workplace { Column, Wording }

pub view WordingTab() {
  <div class="wording-tab" tabindex="-1">
    <p class="hint">
      "The page knows English pronouns, words such as “woman” and “father”, and the kinds in your head counts. Any other phrase goes uncounted until you add it here."
    </p>
    for id, column in desk.workplace.columns { <ColumnCard id={id} column={column}/> }
    <div><AddColumn/></div>
    <GenderCard/>
  </div>
}

pub view AddColumn() {
  fn add() {
    var id = 0
    saved.change(it => id = it.workplace.add_column(Column { name: "New column" }))
    desk.open_pane(:wording)
    Window.focus("column-{id}")
  }

  <button on.click={add()}><Icon name={icons.columns_3}/>"Add a column"</button>
}

view ColumnCard(id: Int, column: Column) {
  fn rename(typed: Str) {
    name = unicode.trim(typed)
    if not name.is_empty() { change_column(id, it => it.name = name) }
  }

  <section class="sheet" aria-label={column.name}>
    <header>
      <input
        id="column-{id}"
        class="name"
        aria-label="Name of {column.name}"
        value={column.name}
        on.change={rename(value)}
      />
      <button
        class="ghost small"
        aria-label="Remove {column.name}"
        on.click={saved.change(it => it.workplace.remove_column(id))}
      >
        "Remove column"
      </button>
    </header>
    <ul>
      for i, wording in column.wordings key i {
        <WordingLine topic={:column(id)} wording={wording}/>
      }
    </ul>
    <footer>
      <AddPhrase topic={:column(id)}/>
      <label>
        "Words that fit everyone"
        <input
          aria-label="Words that fit everyone, for {column.name}"
          placeholder="none, so offer a cut"
          spellcheck="false"
          value={column.catch_all}
          on.change={change_column(id, it => it.catch_all = words.without_article(value))}
        />
      </label>
    </footer>
  </section>
}

view GenderCard() {
  <section class="sheet" aria-label="Gender">
    <header><h2>"Gender"</h2></header>
    <ul>
      for i, wording in desk.workplace.gender_wordings key i {
        <WordingLine topic={:gender} wording={wording}/>
      }
    </ul>
    <footer>
      <AddPhrase topic={:gender}/>
      <p class="hint">"For other words that give away a woman or a man, such as “bride”."</p>
    </footer>
  </section>
}

view AddPhrase(topic: Topic) {
  <button
    class="small"
    aria-label="Add a phrase to {desk.workplace.topic_name(topic)}"
    on.click={wording_dialog.add(topic)}
  >
    <Icon name={icons.plus}/>"Add a phrase"
  </button>
}

view WordingLine(topic: Topic, wording: Wording) {
  live labels = match topic {
    :gender => wording.kinds.map(gender => "a {gender}")
    :column(id) =>
      desk.workplace.kinds(id).filter(kind => wording.kinds.has(kind.key)).map(kind => kind.label)
  }

  live namesake = desk.workplace.namesake(topic, wording.phrase)
  live kinds: List<Text> = if @namesake is some(kind) { [kind.key] } else { wording.kinds }
  live count = crowd.count(desk.workplace.groups(), [Detail { topic, kinds: @kinds }])

  <li>
    <q>{wording.phrase}</q>
    " "
    <span>
      if @namesake is some(kind) and @kinds != wording.kinds {
        <strong>"now means only the kind “{kind.label}”"</strong>
        others = @labels.filter(label => label != kind.label)
        if not others.is_empty() { ", and not {others.join(" or ")}" }
      } else if @labels.is_empty() {
        "no kind that’s in your head counts"
      } else {
        {@labels.join(" or ")}
      }
    </span>
    " "
    <b>{@count.with_noun("person", "people")}</b>
    <button
      class="ghost icon small"
      aria-label="Change {wording.phrase}"
      data-tip="Change"
      on.click={wording_dialog.change(topic, wording)}
    >
      <Icon name={icons.pencil}/>
    </button>
    <button
      class="ghost icon small"
      aria-label="Remove {wording.phrase}"
      data-tip="Remove"
      on.click={saved.change(it => it.workplace.remove_wording(topic, wording.phrase))}
    >
      <Icon name={icons.trash_2}/>
    </button>
  </li>
}

fn change_column(id: Int, make_change: fn(edit Column)) {
  saved.change(it => if edit it.workplace.columns.get(id) is some(column) {
    make_change(edit column)
  })
}
