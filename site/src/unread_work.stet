// Says that saved work couldn't be read, and hands over its text.
import browser
import widgets/menus
import widgets/toasts
import ./saved

pub view UnreadNotice() {
  if saved.has_notice {
    <div class="alert warning unread" role="alert">
      <p>
        <b>"The page couldn’t read your saved work."</b>
        " You may be seeing the example in its place, or only part of it. The old text stays in this browser until you erase everything, and you can also download it from the menu at the top."
      </p>
      for i, text in saved.unread_texts key i {
        <button class="small" on.click={download(text)}>"Download the old text{number(i)}"</button>
      }
      <button
        class="ghost small"
        aria-label="Dismiss this notice"
        on.click={saved.dismiss_notice()}
      >
        "Dismiss"
      </button>
    </div>
  }
}

pub view UnreadMenuItems() {
  for i, text in saved.unread_texts key i {
    <menus.MenuItem on.click={download(text)}>"Download unreadable work{number(i)}"</menus.MenuItem>
  }
}

fn number(place: Int) -> Text {
  if saved.unread_texts.size == 1 { "" } else { " ({place + 1})" }
}

fn download(text: Str) {
  Files.download(File([text], "old-notes.json"))
  toasts.show("The old text says more about your sources than the story does, so keep it private.")
}
