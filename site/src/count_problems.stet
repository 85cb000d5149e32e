// Says what to enter when a limit or a head count is refused.
import notices { Notices }
import ./verdict { max_limit, min_limit }
import ./workplace { Tally, max_head_count, min_head_count }

// A field that takes a number of people. Rows are numbered from 1.
pub type CountField = limit | head_count(Tally, Int)

// Each field takes its label from here, since a notice gives no other sign of which it's about.
pub fn CountField.label(self) -> Text {
  match self {
    :limit => "Limit"
    :head_count(tally, row) => "{tally.label}, row {row}"
  }
}

fn field_labeled(label: Str) -> CountField? {
  row = label.cut_last(' ').1?.to_int() else 0
  candidates = [CountField.limit] + Tally.all.map(tally => CountField.head_count(tally, row))
  candidates.first_where(it => it.label() == label)
}

fn CountField.request(self) -> Text {
  (least, most, example): (Int, Int, Int) = match self {
    :limit => (min_limit, max_limit, 5)
    :head_count(_, _) => (min_head_count, max_head_count, 20)
  }

  "Enter a whole number from {least.with_commas()} to {most.with_commas()}, such as {example}."
}

// A field says only that its text "isn't valid". Notices that this doesn't draw are shown as usual.
// It goes in the page's frame, since she may have left the field for another pane.
pub view CountProblems() {
  <Notices class="alert warning count-problems">
    view show(notice) {
      if notice.kind == :invalid and field_labeled(notice.text.cut(':').0) is some(field) {
        <div>
          <p>"{field.label()}: {field.request()}"</p>
          <notices.Buttons notice={notice}/>
        </div>
      }
    }
  </Notices>
}
