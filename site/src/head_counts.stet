// The table in which the reporter enters the kinds of staff, and how many there are of each.
import fields
import icons { Icon }
import extra/data_table
import widgets/combobox
import ./count_problems { CountField }
import ./crowd
import ./desk
import ./retyping
import ./saved
import ./wording_tab { AddColumn }
import ./words
import ./workplace { HeadCount, Row, Tally }

// The table only has to know which rows there are. Each cell reads its own value.
data Line { id: Int, number: Int }
Line is fields.Fields

pub view HeadCounts() {
  live ids = desk.workplace.rows.keys()
  live lines = List.filled_by(@ids.size, i => Line { id: @ids[i], number: i + 1 })
  live columns = desk.workplace.columns.map(
    (id, column) => data_table.column("{id}", column.name, has_data: false)
  )
    + Tally.all.map(
      tally => data_table.column(
        tally.name,
        tally.label,
        width: 112,
        numeric: true,
        has_data: false,
      )
    )
    + [data_table.actions_column("Actions", width: 84)]
  live table = data_table.table(@lines, line => "{line.id}", @columns, is_paged: false)

  <div class="head-counts">
    <p class="hint">
      "Give each kind of staff a row, and put each person in just one. Use the words that your story would, and no names. Rough numbers will do, but guess low. Leave a cell blank if you don’t know it. The tinted counts are the people who fit."
      <b class="narrow-only">" Scroll the table sideways for the counts."</b>
    </p>
    for _, labels in desk.lookalikes {
      <p class="lookalikes" role="alert">
        "The page can’t tell “{labels.join("” from “")}”, so it counts none of those people as fitting. Put the difference in words, as in “under 5 years”."
      </p>
    }
    <data_table.Table
      table={@table}
      label="Head counts"
      cards={false}
      empty="No rows yet. Start with your source’s own kind of job."
    >
      view cell(line, field) { <Cell line={line} field={field}/> }
    </data_table.Table>
    <footer>
      <button class="primary" on.click={add_row(Row {})}>
        <Icon name={icons.plus}/>"Add a row"
      </button>
      <AddColumn/>
      <p class="total">
        "{desk.workplace.rows.values().sum(row => row.total()).with_noun("person", "people")} in all"
      </p>
    </footer>
  </div>
}

fn add_row(row: Row) {
  var id = 0
  saved.change(it => id = it.workplace.add_row(row))
  if desk.workplace.columns.keys().first() is some(column) { Window.focus("kind-{id}-{column}") }
}

view Cell(line: Line, field: Str) {
  row = desk.workplace.rows.get(line.id) else return

  if field.to_int() is some(column) {
    <KindField line={line} column={column} label={row.label(column)}/>
  } else if Tally.from_name(field) is some(tally) {
    <input
      class="tally"
      class.fits={fits_shown_source(row, tally)}
      inputmode="numeric"
      aria-label={CountField.head_count(tally, line.number).label()}
      value={some(row.count(tally))}
      on.change={set_count(line.id, tally, value else 0)}
    />
  } else {
    // The copy has no people, so that nobody is counted twice by accident.
    <button
      class="ghost icon small"
      aria-label="Add a row like row {line.number}"
      data-tip="Add a row like this"
      on.click={add_row(Row { kinds: row.kinds })}
    >
      <Icon name={icons.copy_plus}/>
    </button>
    <button
      class="ghost icon small"
      aria-label="Remove row {line.number}"
      data-tip="Remove"
      on.click={saved.change(it => it.workplace.remove_row(line.id))}
    >
      <Icon name={icons.trash_2}/>
    </button>
  }
}

fn fits_shown_source(row: Row, tally: Tally) -> Bool {
  shown = desk.shown else return false
  details = shown.steps.map(step => step.detail)
  not details.is_empty() and crowd.count([row.group(tally, desk.lookalikes)], details) > 0
}

fn set_count(id: Int, tally: Tally, count: HeadCount) {
  saved.change(it => if edit it.workplace.rows.get(id) is some(row) { row.set_count(tally, count) })
}

// A kind is only stored once it's finished, since half a word would pull its wordings along.
view KindField(line: Line, column: Int, label: Str) {
  var draft: Text? = none
  live known = match @draft {
    some(typed) => desk.workplace.kinds(column)
      .map(kind => kind.label)
      .filter(it => words.is_found_by(it, typed))
    none => []
  }

  fn store(text: Str) {
    retyping.store(line.id, column, text)
    @draft = none
  }

  <combobox.Combobox
    id="kind-{line.id}-{column}"
    class="kind"
    aria-label="{desk.workplace.topic_name(:column(column))}, row {line.number}"
    placeholder="not known"
    spellcheck="false"
    text={@draft else label}
    options={@known}
    no_options=""
    on.input={@draft = value}
    on.pick={store(value)}
    on.change={store(value)}
    on.blur={if @draft is some(typed) { store(copy typed) }}
  >
    view row(kind) { {kind} }
  </combobox.Combobox>
}
