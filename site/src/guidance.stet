// What the page says to someone who's new to it.
import ./desk
import ./file_menu
import ./saved

pub view NextStep() {
  if saved.current.is_example {
    <p class="next-step">
      <span>"This story is made up. Each detail looks harmless alone."</span>
      <button class="primary small" on.click={file_menu.start_afresh()}>"Start your own"</button>
    </p>
  } else if desk.workplace.rows.is_empty() {
    <p class="next-step">
      <span>"First, say roughly who works there."</span>
      <button class="primary small" on.click={desk.open_pane(:head_counts)}>"Enter head counts"</button>
    </p>
  }
}

pub view SmallPrint() {
  <footer class="small-print hint">
    <p>
      <b>"A count is never a promise. "</b>
      "It’s only as good as your head counts, and it leaves out who could have known what your source told you, how they talk, and what’s been published before."
    </p>
    <p>
      <b>"Your work isn’t sent anywhere. "</b>
      "It’s kept in this browser, unencrypted, until you erase it from the menu at the top."
    </p>
  </footer>
}
