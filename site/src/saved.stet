// Keeps the open notebook in this browser, and its earlier versions in memory.
import json
import storage
import extra/undo
import ./example
import ./notebook { Notebook }

const storage_key = "notebook"

// Before it saves over text that it couldn't read in full, the slot copies it to a key like this.
const set_aside_prefix = "notebook."

// This lists the texts that were there when she dismissed the notice about them.
const dismissal_key = "notebook-dismissal"

// Typing is undone as one step, back to the last pause of this length.
const pause = 1s

// Undo would otherwise wipe out what another tab has written.
live slot = storage.slot(storage_key, example.open(), on.outside_change: forget_history())
var history = undo.History<Notebook>.new(max_steps: 200)
var last_typed: Moment? = none

// Saved work that the page couldn't read.
pub var unread_texts = List<Text>()
pub var has_notice = false
live other_tabs = storage.watch(storage_key, on.outside_change: find_unread())

task find_unread_work {
  restart on @slot.is_unreadable

  find_unread()
}

pub live current = @slot.value
pub live can_undo = @history.can_undo()
pub live can_redo = @history.can_redo()

// The slot doesn't do this as it reads, or it would set the old text aside as partly unreadable.
task update_old_work {
  restart on @current.workplace

  var updated = copy @current
  updated.workplace.update_keys()
  if updated != @current { store(updated) }
}

pub fn change(make_change: fn(edit Notebook), is_typing: Bool = false) {
  var next = copy @current
  make_change(edit next)
  if next == @current { return }

  now = Clock.now()
  is_same_burst = is_typing and @last_typed is some(then) and now - then < pause
  if not is_same_burst { @history.record(@current) }
  @last_typed = if is_typing { now } else { none }
  store(next)
}

// Claims about what a change saves name this, since a proof can't follow it through the storage.
fn store(next: Notebook) {
  @slot.set(next)
  find_unread()
}

pub type Direction = back | forward

pub fn step(direction: Direction) {
  var next = copy @current
  has_moved = match direction {
    :back => @history.undo(edit next)
    :forward => @history.redo(edit next)
  }

  @last_typed = none
  if has_moved { store(next) }
}

fn find_unread() {
  var texts = set_aside_keys().filter_map(key => Storage.get(:local, key))
  if unreadable_text() is some(text) {
    texts.push(text)

    // This is a new loss, even if the text is one that she has been told of.
    _ = Storage.set(:local, dismissal_key, none)
  }

  @unread_texts = Set.of(texts).keys()
  @has_notice = not texts.is_empty() and Storage.get(:local, dismissal_key) != dismissal()
}

// What's saved now, if it can't be read. The slot doesn't look while it has a change left to save.
fn unreadable_text() -> Text? {
  if not @slot.is_unreadable and not @slot.has_failed { return none }
  text = try Storage.get(:local, storage_key)
  if json.try_decode<Notebook>(text) is none { text } else { none }
}

fn set_aside_keys() -> List<Text> {
  Storage.keys(:local).filter(key => key.starts_with(set_aside_prefix))
}

fn dismissal() -> Text { @unread_texts.map(text => "{text.size}").join(" ") }

// If the browser won't save this, the notice comes back with her next change.
pub fn dismiss_notice() {
  // The slot only sets text aside at a change, and until then each visit would find it anew.
  if unreadable_text() is some(text)
      and Storage.set(:local, "{set_aside_prefix}dismissed.{set_aside_keys().size}", text) {
    _ = Storage.set(:local, storage_key, json.encode(@current))
  }

  _ = Storage.set(:local, dismissal_key, dismissal())
  @has_notice = false
}

// What has been set aside goes too, since all of the keys start with the slot's.
pub fn erase() {
  @slot.set(example.open())
  for key in Storage.keys(:local) {
    if key.starts_with(storage_key) { _ = Storage.set(:local, key, none) }
  }

  forget_history()
  find_unread()
}

fn forget_history() {
  @history.clear()
  @last_typed = none
}
