// The reporter's head counts, and the ways that a story might word each kind of staff.
import json { Json }
import ./crowd { Group, Topic }
import ./glyphs
import ./words

pub const min_head_count = 0
pub const max_head_count = 1_000_000

pub type HeadCount = Int where min_head_count <= it <= max_head_count

pub type Gender = woman | man

// One line of the head counts. `kinds` has what was typed under each column, by the column's id.
pub data Row is Json {
  kinds: Map<Int, Text> = Map(),
  women: HeadCount = 0,
  men: HeadCount = 0,
  others: HeadCount = 0,  // Those of another gender, or whose gender she doesn't know.
}

// A phrase that stands for one or more kinds, which are given by their `words.key`.
pub data Wording is Json { phrase: Text, kinds: List<Text> }

pub data Column is Json {
  name: Text,
  catch_all: Text = "",  // Words that are true of everyone there, such as "employee".
  wordings: List<Wording> = [],
}

pub data Workplace is Json {
  columns: Map<Int, Column> = Map(),
  rows: Map<Int, Row> = Map(),
  gender_wordings: List<Wording> = [],  // Her own phrases. Each has one kind, a Gender's name.
}

pub data Kind { key key: Text, label: Text }

// The wordings that have followed a kind to its new name, as they are afterward.
pub data Renaming { column: Int, old_label: Text, new_label: Text, wordings: List<Wording> }

// Cells such as "<5 years" and ">5 years", by their column and the key that they share.
pub type Lookalikes = Map<(Int, Text), List<Text>>

pub fn Row.total(self) -> Int { @women + @men + @others }

pub table Tally | label: Str     | gender: Gender? {
  women         | "Women"        | :woman
  men           | "Men"          | :man
  others        | "Other/unsure" | none
}

pub fn Row.count(self, tally: Tally) -> HeadCount {
  match tally {
    :women => @women
    :men => @men
    :others => @others
  }
}

pub fn Row.set_count(edit self, tally: Tally, count: HeadCount) {
  match tally {
    :women => @women = count
    :men => @men = count
    :others => @others = count
  }
}

pub fn Row.label(self, column: Int) -> Text { @kinds.get(column) else "" }

// A story's words can't tell lookalikes apart, so their people are of no known kind.
pub fn Row.group(self, tally: Tally, lookalikes: Lookalikes) -> Group {
  claim result.size == @count(tally)

  // Nobody is given a gender or a kind that the reporter didn't enter for them.
  claim every topic, kind in result.kinds { @gives(tally, topic, kind) }
  claim result.kinds.has(:gender) == (tally != :others)

  var kinds = Map<Topic, Text>()
  if tally.gender is some(known) { kinds[:gender] = known.name }
  for column, label in @kinds {
    key = words.key(label)
    if not key.is_empty() and not lookalikes.has((column, key)) { kinds[:column(column)] = key }
  }

  Group { size: u32(@count(tally)), kinds }
}

spec fn Row.gives(self, tally: Tally, topic: Topic, kind: Text) -> Bool {
  match topic {
    :gender => (tally == :women and kind == "woman") or (tally == :men and kind == "man")
    :column(column) => @kinds.get(column) is some(label) and kind == words.key(label)
  }
}

pub fn Workplace.groups(self) -> List<Group> {
  // Nobody is counted twice, or left out.
  claim result.sum(group => group.size) == @rows.values().sum(row => row.total())

  // Those who are counted as women are exactly the table's women, and likewise the men.
  claim result.sum(group => size_if(group, "woman")) == @rows.values().sum(row => row.women)
  claim result.sum(group => size_if(group, "man")) == @rows.values().sum(row => row.men)

  var groups = List<Group>()
  (rows, lookalikes) = (@rows.values(), @lookalikes())
  for row in rows {
    groups.push(row.group(:women, lookalikes))
    groups.push(row.group(:men, lookalikes))
    groups.push(row.group(:others, lookalikes))
  }

  groups
}

spec fn size_if(group: Group, gender: Str) -> Int {
  if group.kinds.get(:gender) == gender { group.size } else { 0 }
}

pub fn Workplace.lookalikes(self) -> Lookalikes {
  var found = Lookalikes()
  for column, _ in @columns {
    labels = Set.of(@rows.map((_, row) => row.label(column))).keys()
    for signed in labels.filter(label => not words.signs(label).is_empty()) {
      key = words.key(signed)
      alike = labels.filter(label => words.key(label) == key)
      if alike.any(label => words.signs(label) != words.signs(signed)) {
        found[(column, key)] = alike
      }
    }
  }

  found
}

// The different kinds under a column, each as it's first spelled.
pub fn Workplace.kinds(self, column: Int) -> List<Kind> {
  var kinds = List<Kind>()
  for _, row in @rows {
    label = row.label(column)
    key = words.key(label)
    if not key.is_empty() and not kinds.any(kind => kind.key == key) {
      kinds.push(Kind { key, label })
    }
  }

  kinds
}

// Every phrase to look for under a column, with what it now means. A kind outranks a wording that
// has its name.
pub fn Workplace.phrases(self, column: Int) -> List<Wording> {
  kinds = @kinds(column)
  wordings = (@columns.get(column) else return []).wordings
  outranking = namesakes(wordings, kinds)
  wordings.map(it => if outranking.get(it.phrase) is some(kind) {
    Wording { ..it, kinds: [kind.key] }
  } else {
    it
  }) + kinds.map(kind => Wording { phrase: kind.label, kinds: [kind.key] })
}

// The kind that outranks a wording, if there is one.
pub fn Workplace.namesake(self, topic: Topic, phrase: Str) -> Kind? {
  :column(id) = topic else return none
  namesakes((try @columns.get(id)).wordings, @kinds(id)).get(phrase)
}

// For each wording's phrase, any kind of that name, in the singular or the plural.
fn namesakes(wordings: [Wording], kinds: [Kind]) -> Map<Text, Kind> {
  entered = wordings.map(it => it.phrase) + kinds.map(kind => kind.label)
  names = kinds.map(kind => words.name(kind.label, entered))
  var by_key = Map<Text, Kind>(), found = Map<Text, Kind>()
  for i, name in names { _ = by_key.get_or_insert(words.key(name), kinds[i]) }
  for i, name in names {
    for variant in words.variants(name) { _ = by_key.get_or_insert(words.key(variant), kinds[i]) }
  }

  for wording in wordings {
    name = words.name(wording.phrase, entered)
    for spelling in [name] + words.variants(name) {
      if by_key.get(words.key(spelling)) is some(kind) {
        _ = found.get_or_insert(wording.phrase, kind)
      }
    }
  }

  found
}

pub fn Workplace.topics(self) -> List<Topic> {
  @columns.keys().map(id => Topic.column(id)) + [:gender]
}

pub fn Workplace.topic_name(self, topic: Topic) -> Text {
  :column(id) = topic else return "Gender"
  @columns.get(id)?.name else ""
}

fn unused_id(ids: [Int]) -> Int { (ids.max() else 0) + 1 }

pub fn Workplace.add_row(edit self, row: Row) -> Int {
  id = unused_id(@rows.keys())
  @rows[id] = row
  id
}

pub fn Workplace.remove_row(edit self, id: Int) { @rows.retain((other, _) => other != id) }

pub fn Workplace.add_column(edit self, column: Column) -> Int {
  id = unused_id(@columns.keys())
  @columns[id] = column
  id
}

pub fn Workplace.remove_column(edit self, id: Int) {
  @columns.retain((other, _) => other != id)
  for _, edit row in @rows { row.kinds.retain((column, _) => column != id) }
}

// If this renames a kind, as when a typo is mended, its wordings follow it.
pub fn Workplace.set_kind(edit self, row_id: Int, column: Int, typed: Str) -> ignorable Renaming? {
  // No wording changes without being in the result.
  claim every id, now in @columns {
    every wording in now.wordings {
      ((old @columns).get(id) is some(was) and was.wordings.has(wording))
        or (result is some(renaming) and renaming.column == id and renaming.wordings.has(wording))
    }
  }

  label = words.without_article(typed)
  new_key = words.key(label)
  is_new = not new_key.is_empty() and not @kinds(column).any(kind => kind.key == new_key)
  edit row = @rows.get(row_id) else return none
  old_label = row.label(column)
  old_key = words.key(old_label)
  row.kinds[column] = label
  if not is_new or @kinds(column).any(kind => kind.key == old_key) { return none }

  edit found = @columns.get(column) else return none
  moved = found.wordings.filter(it => it.kinds.has(old_key)).map(it => it.renamed(old_key, new_key))
  if moved.is_empty() { return none }
  found.wordings = found.wordings.map(it => it.renamed(old_key, new_key))
  Renaming { column, old_label, new_label: label, wordings: moved }
}

fn Wording.renamed(self, old_key: Str, new_key: Str) -> Wording {
  if not @kinds.has(old_key) { return self }
  Wording {
    ..self,
    kinds: @kinds.filter(key => key != old_key and key != new_key) + [Text(new_key)],
  }
}

pub fn Workplace.still_has(self, renaming: Renaming) -> Bool {
  @columns.get(renaming.column) is some(column)
    and renaming.wordings.any(it => column.wordings.has(it))
}

// Older saved work has keys in which an unseen character split a word, and a ligature was a letter.
pub fn Workplace.update_keys(edit self) {
  for id in @columns.keys() {
    labels = @rows.map((_, row) => row.label(id)).filter(label => not glyphs.is_as_seen(label))
    if labels.is_empty() { continue }
    keys = @kinds(id).map(kind => kind.key)
    edit column = @columns.get(id) else continue
    for edit wording in column.wordings {
      wording.kinds =
        wording.kinds.flat_map(key => if keys.has(key) { [key] } else { updated(key, labels) })
    }
  }
}

fn updated(old_key: Text, labels: [Text]) -> List<Text> {
  meant = labels.filter(label => {
    split_key = words.key(glyphs.with_spaces_for_unseen(label))
    split_key == old_key or split_key == words.key(old_key)
  })

  if meant.is_empty() { [old_key] } else { Set.of(meant.map(label => words.key(label))).keys() }
}

// A phrase has one meaning under a topic, so this replaces any wording that has the same one.
pub fn Workplace.set_wording(edit self, topic: Topic, wording: Wording) {
  edit wordings = @wordings(topic) else return
  key = words.key(wording.phrase)
  if wordings.find_where(other => words.key(other.phrase) == key) is some(at) {
    wordings[at] = wording
  } else {
    wordings.push(wording)
  }
}

pub fn Workplace.remove_wording(edit self, topic: Topic, phrase: Str) {
  edit wordings = @wordings(topic) else return
  wordings.retain(wording => wording.phrase != phrase)
}

fn Workplace.wordings(self, topic: Topic) -> edit List<Wording>? {
  :column(id) = topic else return @gender_wordings
  (try @columns.get(id)).wordings
}
