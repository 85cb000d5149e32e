// Every source's count, so that a warning shows even while another source is on show.
import icons { Icon }
import ./desk
import ./notebook { source_name }

pub view SourceList() {
  <div class="sources" role="group" aria-label="Sources">
    for it in desk.assessments {
      <button
        class="source tint-{it.source % 6}"
        aria-label="Show {source_name(it.source)}, crowd of {it.crowd.count}"
        aria-pressed={desk.shown?.source == it.source}
        on.click={desk.show_source(it.source)}
      >
        "{source_name(it.source)} "
        <b class.is-warning={it.verdict.is_warning}>
          if it.verdict.is_warning { <Icon name={icons.triangle_alert}/> }
          {it.crowd.count.with_commas()}
        </b>
      </button>
    }
  </div>
}
