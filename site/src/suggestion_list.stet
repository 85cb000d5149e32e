// Offers broader wording for the source on show, or says why there's none.
import icons { Icon }
import ./assessment { Assessment, Clash }
import ./desk
import ./glyphs
import ./notebook { source_name }
import ./quoted_words { QuotedWords }
import ./rewording { Change }
import ./series { Sighting }
import ./suggestions { Suggestion }

pub view SuggestionList(shown: Assessment) {
  <section class="suggestions" aria-labelledby="suggestions-title" tabindex="-1">
    <h3 class="eyebrow" id="suggestions-title">"Broader wording"</h3>
    match desk.advice {
      :clashes(clashes) => {
        for clash in clashes { <ClashNote clash={clash}/> }
        <p class="hint">
          "A rewording could turn another person into your source, so none is offered. To mark words as someone else’s, press them here, and then press “Someone else” above the story."
        </p>
        if shown.is_too_late() { <p class="hint">{too_late(shown)}</p> }
      }
      :offers(_) if desk.place != :draft and not shown.is_too_late() => <p class="hint">
        "What’s published can’t be reworded. Any wording for your draft is under Your story."
      </p>
      :offers(offered) if offered.is_empty() => <p class="hint">{why_none(shown)}</p>
      :offers(offered) => {
        <ul>
          // The list can change during a press, which then mustn't end on another suggestion.
          for suggestion in offered key suggestion.plan { <Card suggestion={suggestion}/> }
        </ul>
        <p class="hint">
          "Each count is exact for your head counts. Reread the sentences afterward."
        </p>
      }
    }
  </section>
}

view ClashNote(clash: Clash) {
  <div class="clash">
    <p>"These words can’t all be about one person:"</p>
    <p class="words">
      for _, sightings in by_words(clash.sightings) {
        <span>
          <QuotedWords sightings={sightings} verb="Select"/>
          if sightings.size > 1 { " " <small>"×{sightings.size}"</small> }
          if not desk.published.is_empty() { " " <small>"in {series.names(sightings)}"</small> }
        </span>
      }
    </p>
  </div>
}

fn by_words(sightings: [Sighting]) -> Map<Text, List<Sighting>> {
  var groups = Map<Text, List<Sighting>>()
  for it in sightings {
    groups.get_or_insert(glyphs.as_seen(quoted_words.words_of(it)), []).push(it)
  }

  groups
}

fn why_none(shown: Assessment) -> Text {
  if shown.staff == 0 {
    return "Once you’ve entered head counts, ways to widen the crowd will show here."
  }

  if not shown.verdict.is_warning {
    return "If the crowd falls to {shown.limit.with_commas()} or fewer, ways to widen it will show here."
  }

  if shown.is_too_late() { return too_late(shown) }
  if shown.staff <= shown.limit {
    return "No wording can help, since the whole staff is only {shown.staff.with_commas()}. Think about not naming the workplace."
  }

  if desk.is_waiting_for_pause { return "Looking for wording as soon as you pause…" }
  "The page found no rewording that’s enough. Try rewriting the passages without these details."
}

fn too_late(shown: Assessment) -> Text {
  "What’s published already leaves {shown.published_count.with_commas()}, and your limit is {shown.limit.with_commas()}. Rewording can’t take back what’s printed."
}

view Card(suggestion: Suggestion) {
  claim before Suggestion.shown_count(counted) { counted == suggestion }
  claim before desk.reword(used) { used == suggestion }

  <li on.pointerenter={desk.preview(suggestion.plan)} on.pointerleave={desk.preview(none)}>
    <div class="changes">
      for i, change in suggestion.changes key i { <ChangeLine change={change}/> }
    </div>
    for note in link_notes(suggestion) { <p class="hint">{note}</p> }
    <footer>
      <span class="count"><b>{suggestion.shown_count()}</b>" would fit"</span>
      <button
        class="small"
        aria-label="Use this: {suggestion.changes.map(spoken).join(", ")}"
        on.focus={desk.preview(suggestion.plan)}
        on.blur={desk.preview(none)}
        on.click={desk.reword(suggestion)}
      >
        "Use this"
      </button>
    </footer>
  </li>
}

fn link_notes(suggestion: Suggestion) -> List<Text> {
  notes = suggestion.pronoun_links.filter(link => not link.sources.is_empty()).map(link => {
    names = link.sources.sorted().map(source_name).join(" and ")
    "This also links “{link.span.of(suggestion.story.text)}” to {names}, so that it counts as it did."
  })

  Set.of(notes).keys()
}

view ChangeLine(change: Change) {
  <p>
    <del>{change.before}</del>
    " "
    if change.after.is_empty() {
      <small>"cut"</small>
    } else {
      <Icon name={icons.arrow_right}/>" "<ins>{change.after}</ins>
    }
    if change.times > 1 { " " <small>"×{change.times}"</small> }
  </p>
}

fn spoken(change: Change) -> Text {
  if change.after.is_empty() { "cut {change.before}" } else { change.after }
}
