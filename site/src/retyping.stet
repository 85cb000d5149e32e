// Stores a kind that she has typed, and tells her if that has changed what any phrase means.
import widgets/toasts
import ./desk
import ./saved
import ./words
import ./workplace { Renaming, Wording }

var latest: Renaming? = none

pub fn store(row: Int, column: Int, typed: Str) {
  var renaming: Renaming? = none
  saved.change(it => renaming = it.workplace.set_kind(row, column, typed))
  if renaming is not none { @latest = renaming }
}

// It's a toast, since she may have left the cell for another pane. It goes if that's undone.
task tell {
  run while @latest is some(renaming) and desk.workplace.still_has(renaming)
  restart on @latest

  text = message(@latest else return)
  if await toasts.show_with_button(text, "See Wording", kind: :warning, duration: 0s) {
    desk.open_pane(:wording)
  }

  @latest = none
}

fn message(renaming: Renaming) -> Text {
  change = "for {renaming.new_label} in place of {renaming.old_label}"
  now = renaming.wordings.filter(it => not is_outranked(it, renaming))
  later = renaming.wordings.filter(it => is_outranked(it, renaming))
  var sentences = List<Text>()
  if not now.is_empty() {
    sentences.push("{listed(now)} now {if now.size == 1 { "stands" } else { "stand" }} {change}.")
  }

  if not later.is_empty() {
    sentences.push("{listed(later)} will stand {change}, once no kind has the same name.")
  }

  sentences.join(" ")
}

fn is_outranked(wording: Wording, renaming: Renaming) -> Bool {
  desk.workplace.namesake(:column(renaming.column), wording.phrase) is some(kind)
    and kind.key != words.key(renaming.new_label)
}

fn listed(wordings: [Wording]) -> Text { wordings.map(it => "“{it.phrase}”").join(" and ") }
