// Keeps the open notebook in this browser, and its earlier versions in memory.
import storage
import extra/undo
import ./example
import ./notebook { Notebook }

const storage_key = "notebook"

// Typing is undone as one step, back to the last pause of this length.
const pause = 1s

// Undo would otherwise wipe out what another tab has written.
live slot = storage.slot(storage_key, example.open(), on.outside_change: forget_history())
var history = undo.History<Notebook>.new(max_steps: 200)
var last_typed: Moment? = none

pub live current = with_updated_keys(@slot.value)
pub live can_undo = @history.can_undo()
pub live can_redo = @history.can_redo()

// The slot doesn't do this as it reads, or it would set the old text aside as partly unreadable.
fn with_updated_keys(take book: Notebook) -> Notebook {
  book.workplace.update_keys()
  book
}

pub fn change(make_change: fn(edit Notebook), is_typing: Bool = false) {
  var next = copy @current
  make_change(edit next)
  if next == @current { return }

  now = Clock.now()
  is_same_burst = is_typing and @last_typed is some(then) and now - then < pause
  if not is_same_burst { @history.record(@current) }
  @last_typed = if is_typing { now } else { none }
  store(next)
}

// Claims about what a change saves name this, since a proof can't follow it through the storage.
fn store(next: Notebook) { @slot.set(next) }

pub type Direction = back | forward

pub fn step(direction: Direction) {
  var next = copy @current
  has_moved = match direction {
    :back => @history.undo(edit next)
    :forward => @history.redo(edit next)
  }

  @last_typed = none
  if has_moved { @slot.set(next) }
}

// The slot may have set damaged or older text aside, under keys that start with its own.
pub fn erase() {
  @slot.set(example.open())
  for key in Storage.keys(:local) {
    if key.starts_with(storage_key) { _ = Storage.set(:local, key, none) }
  }

  forget_history()
}

fn forget_history() {
  @history.clear()
  @last_typed = none
}
