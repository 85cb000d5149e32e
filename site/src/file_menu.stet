// Takes work out of the page, brings it back, and starts afresh.
import browser
import icons { Icon }
import json
import uploads
import widgets/dialog
import widgets/menus
import widgets/toasts
import ./desk
import ./example
import ./follow_up
import ./notebook { Notebook }
import ./saved
import ./unread_work { UnreadMenuItems }

var is_opening = false

pub view FileMenu() {
  <button aria-label="Copy the story" on.click={copy_story()}>
    <Icon name={icons.clipboard_copy}/><span class="wide-only">"Copy the story"</span>
  </button>
  <menus.Menu class="icon" aria-label="More">
    view label() { <Icon name={icons.ellipsis}/> }
    <menus.MenuItem disabled={not follow_up.can_start} on.click={follow_up.ask()}>
      "Start a follow-up…"
    </menus.MenuItem>
    <menus.MenuItem on.click={start_afresh()}>"Start a new story"</menus.MenuItem>
    <menus.MenuItem on.click={replace(example.open())}>"Open the example"</menus.MenuItem>
    <menus.MenuItem on.click={download()}>"Download a backup"</menus.MenuItem>
    <menus.MenuItem on.click={@is_opening = true}>"Open a backup…"</menus.MenuItem>
    <UnreadMenuItems/>
    <menus.MenuItem class="danger" on.click={ask_to_erase()}>
      "Erase from this browser…"
    </menus.MenuItem>
  </menus.Menu>
  if @is_opening { <OpenDialog/> }
}

view OpenDialog() {
  <dialog.Dialog aria-label="Open a backup" on.close={@is_opening = false}>
    <h2>"Open a backup"</h2>
    <uploads.DropZone class="empty" on.files={for file in value { open_backup(file) }}>
      <p>"Drop a backup here. It’s read on this device, and isn’t uploaded."</p>
      <uploads.FileButton
        accept=".json"
        multiple={false}
        on.files={for file in value { open_backup(file) }}
      >
        "Choose a file"
      </uploads.FileButton>
    </uploads.DropZone>
    <footer><button on.click={@is_opening = false}>"Cancel"</button></footer>
  </dialog.Dialog>
}

action copy_story() {
  skip if running

  exposed = desk.warned_names
  if not await Clipboard.write(desk.draft.text) {
    toasts.show("This browser wouldn’t copy it.", kind: :error)
  } else if exposed.is_empty() {
    toasts.show("Copied the text alone.")
  } else {
    toasts.show("Copied, but there’s still a warning for {exposed.join(" and ")}.", kind: :warning)
  }
}

pub fn start_afresh() { replace(notebook.blank()) }

action replace(next: Notebook) {
  skip if running

  has_work = saved.current != example.open() and saved.current != notebook.blank()
  detail = "Its text, links and head counts will go, and so will any published stories. To keep them, download a backup first."
  if has_work
      and not await dialog.confirm("Replace this story?", detail: detail, accept: "Replace") {
    return
  }

  desk.open_notebook(next)
}

fn download() {
  Files.download(File([json.encode(saved.current)], "notes.json"))
  toasts.show("The backup says more about your sources than the story does, so keep it private.")
}

action open_backup(file: File) {
  skip if running

  if json.try_decode<Notebook>(await Files.read_text(file) else "") is some(opened) {
    @is_opening = false
    replace(opened)
  } else {
    toasts.show("That file isn’t a backup from this page.", kind: :error)
  }
}

action ask_to_erase() {
  skip if running

  detail = "This removes the draft, any published stories, their links and the head counts, and can’t be undone."
  if await dialog.confirm(
    "Erase everything?",
    detail: detail,
    accept: "Erase",
    is_destructive: true,
  ) {
    desk.erase()
    toasts.show("Erased. What you see now is the example.")
  }
}
