// The stories that have run, which she can read and link but can't edit.
import widgets/tabs
import ./desk
import ./editor { Editor }
import ./link_bar { LinkBar }

const opening_word_count = 8

pub view PublishedStories() {
  <div class="published">
    <header>
      <p class="hint">
        "Readers put a series together, so each count takes in these stories. It leaves out anything published that you haven’t entered."
      </p>
    </header>
    if desk.place is :published(index) {
      <tabs.Tabs
        id="stories"
        class="stories"
        aria-label="Published stories"
        is_vertical={true}
        items={List.filled_by(desk.published.size, i => i)}
        selected={index}
        on.select={desk.open_story(:published(value))}
      >
        view label(item) { <StoryLabel index={item}/> }
      </tabs.Tabs>
      <tabs.Panel id="stories"><OpenStory key={index} index={index}/></tabs.Panel>
    } else {
      <p class="empty">"Nothing is published yet."</p>
    }
  </div>
}

view StoryLabel(index: Size) {
  story = desk.published.get(index) else return
  waiting = desk.waiting[index]

  <b>"{index + 1}."</b>
  " "
  <span class="opening">{opening_words(story.text)}</span>
  if waiting > 0 { " " <small>"{waiting} waiting"</small> }
}

fn opening_words(text: Str) -> Text {
  words = text.trim_start().first_chars(200).words().list()
  if words.size <= opening_word_count { return words.join(" ") }
  "{words[..opening_word_count].join(" ")}…"
}

view OpenStory(index: Size) {
  <header>
    <h2 class="eyebrow">"Story {index + 1}, as published"</h2>
  </header>
  <LinkBar/>
  <Editor/>
}
