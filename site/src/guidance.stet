// What the page says to someone who's new to it.
import ./desk
import ./example
import ./file_menu

const example_rows = example.warehouse().rows

pub view NextStep() {
  if example.is_its_story(desk.draft.text) {
    <p class="next-step">
      <span>"This story is made up. Each detail looks harmless alone."</span>
      <button class="primary small" on.click={file_menu.start_afresh()}>"Start your own"</button>
    </p>
  } else if desk.workplace.rows.is_empty() or desk.workplace.rows == example_rows {
    <p class="next-step">
      <span>
        if desk.workplace.rows.is_empty() {
          "First, say roughly who works there."
        } else {
          "The head counts are still the example’s."
        }
      </span>
      <button class="primary small" on.click={desk.open_pane(:head_counts)}>
        "Enter head counts"
      </button>
    </p>
  }
}

pub view SmallPrint() {
  <footer class="small-print hint">
    <p>
      <b>"A count is never a promise. "</b>
      "It’s only as good as your head counts, and it leaves out who could have known what your source told you, how they talk, and anything published that you haven’t entered."
    </p>
    <p>
      <b>"Your work isn’t sent anywhere. "</b>
      "It’s kept in this browser, unencrypted, until you erase it from the menu at the top."
    </p>
  </footer>
}
