// The page has its own Undo, since a text field's knows nothing of links or rewordings.
import icons { Icon }
import widgets/shortcuts
import ./desk
import ./saved { Direction }

pub view UndoButtons() {
  <button
    class="ghost icon"
    aria-label="Undo"
    data-tip="Undo"
    disabled={not saved.can_undo}
    on.click={desk.step(:back)}
  >
    <Icon name={icons.undo_2}/>
  </button>
  <button
    class="ghost icon"
    aria-label="Redo"
    data-tip="Redo"
    disabled={not saved.can_redo}
    on.click={desk.step(:forward)}
  >
    <Icon name={icons.redo_2}/>
  </button>
}

// Returns whether the key was for Undo or Redo.
pub fn press(key: KeyEvent) -> Bool {
  direction: Direction = match shortcuts.keys_of(key) else "" {
    "mod+z" => :back
    "mod+shift+z" | "mod+y" => :forward
    else => return false
  }

  key.prevent_default()
  desk.step(direction)
  true
}
