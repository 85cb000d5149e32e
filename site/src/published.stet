// The stories that have run, which she can read and link but can't edit.
import icons { Icon }
import widgets/dialog
import widgets/tabs
import ./desk
import ./editor { Editor }
import ./link_bar { LinkBar }
import ./notebook

const opening_word_count = 8

pub view PublishedStories() {
  var is_adding = false

  <div class="published">
    <header>
      <p class="hint">
        "Readers put a series together, so each count takes in these stories. It leaves out anything published that you haven’t entered."
      </p>
      <button class="small" on.click={@is_adding = true}>
        <Icon name={icons.plus}/>"Paste in a story"
      </button>
    </header>
    if desk.place is :published(index) {
      <tabs.Tabs
        id="stories"
        class="stories"
        aria-label="Published stories"
        is_vertical={true}
        items={List.filled_by(desk.published.size, i => i)}
        selected={index}
        on.select={desk.open_story(:published(value))}
      >
        view label(item) { <StoryLabel index={item}/> }
      </tabs.Tabs>
      <tabs.Panel id="stories"><OpenStory key={index} index={index}/></tabs.Panel>
    } else {
      <p class="empty">"Nothing is published yet."</p>
    }
  </div>
  if @is_adding { <AddDialog on.close={@is_adding = false}/> }
}

view AddDialog(on.close) {
  var text = ""

  fn add() {
    desk.add_published(@text)
    on.close()
  }

  <dialog.Dialog aria-labelledby="add-story-title" on.close={on.close()}>
    <form on.submit={add()}>
      <h2 id="add-story-title">"Paste in a story that ran elsewhere"</h2>
      <label>
        "Its text"
        // Some browsers' spelling checks send the text to a server.
        <textarea spellcheck="false" autocomplete="off" value={edit @text}></textarea>
      </label>
      <p class="hint">
        "You can’t edit it afterward. Its details count once you link them to a source."
      </p>
      <footer>
        <button type="button" on.click={on.close()}>"Cancel"</button>
        <button class="primary" disabled={notebook.is_empty_story(@text)}>"Add the story"</button>
      </footer>
    </form>
  </dialog.Dialog>
}

view StoryLabel(index: Size) {
  story = desk.published.get(index) else return
  waiting = desk.waiting[index].size

  <b>"{index + 1}."</b>
  " "
  <span class="opening">{opening_words(story.text)}</span>
  if waiting > 0 { " " <small>"{waiting} waiting"</small> }
}

fn opening_words(text: Str) -> Text {
  words = text.trim_start().first_chars(200).words().list()
  if words.size <= opening_word_count { return words.join(" ") }
  "{words[..opening_word_count].join(" ")}…"
}

view OpenStory(index: Size) {
  <header>
    <h2 class="eyebrow">"Story {index + 1}, as published"</h2>
    <button class="ghost small" on.click={remove(index, desk.story.text)}>
      "Remove story {index + 1}"
    </button>
  </header>
  <LinkBar/>
  <Editor/>
}

action remove(index: Size, text: Text) {
  skip if running

  detail = "“{opening_words(text)}” and its links will go. Its details will no longer be counted, though readers may still know them."
  if await dialog.confirm(
    "Remove story {index + 1}?",
    detail: detail,
    accept: "Remove",
    is_destructive: true,
  ) {
    desk.remove_published(index, text)
  }
}
