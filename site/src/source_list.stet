// Every source's count, so that a warning shows even while another source is on show.
import icons { Icon }
import widgets/dialog
import ./desk
import ./notebook { source_name }
import ./story { SourceId, max_sources }

pub view SourceList() {
  <div class="sources" role="group" aria-label="Sources">
    for it in desk.assessments {
      <button
        class="source tint-{notebook.tint(it.source)}"
        aria-label="Show {source_name(it.source)}, crowd of {it.crowd.count}"
        aria-pressed={desk.shown?.source == it.source}
        on.click={desk.show_source(it.source)}
      >
        "{source_name(it.source)} "
        <b class.is-warning={it.verdict.is_warning}>
          if it.verdict.is_warning { <Icon name={icons.triangle_alert}/> }
          {it.crowd.count.with_commas()}
        </b>
      </button>
    }
    if desk.pane is :story | :published { <AddAndRemove/> }
  </div>
}

view AddAndRemove() {
  <button
    class="ghost icon"
    aria-label="Add a source"
    data-tip="Add a source"
    disabled={desk.sources.size == max_sources}
    on.click={desk.add_source()}
  >
    <Icon name={icons.user_plus}/>
  </button>
  if desk.sources.size > 1 and desk.shown is some(shown) {
    <button
      class="ghost icon"
      aria-label="Remove {source_name(shown.source)}"
      data-tip="Remove {source_name(shown.source)}"
      on.click={remove(shown.source)}
    >
      <Icon name={icons.user_minus}/>
    </button>
  }
}

action remove(source: SourceId) {
  skip if running

  detail = "This unlinks them in every story, published or not. Their passages stay, and are no longer counted."
  if await dialog.confirm(
    "Remove {source_name(source)}?",
    detail: detail,
    accept: "Remove",
    is_destructive: true,
  ) {
    desk.remove_source(source)
  }
}
