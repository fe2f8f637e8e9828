// The words and colors that the screen uses.
import extra/tui { Style }
import ./cards { Status }
import ./rows { Progress }

pub const alarm = Style { color: :white, background: :red, bold: true }
pub const caution = Style { color: :black, background: :yellow }
pub const go_ahead = Style { color: :black, background: :green }
pub const muted = Style { dim: true }
pub const plain = Style {}

// Only one of these has the word "safe" in it, so that it can't be misread without color.
pub table status_label(status: Status) -> (Str, Style) {
  :withdrawn => ("WITHDRAWN", alarm)
  :at_risk   => ("AT RISK", alarm)
  :safe      => ("SAFE TO WIPE", go_ahead)
  :on_hold   => ("ON HOLD", caution)
  :waiting   => ("waiting", plain)
  :no_clips  => ("no clips", caution)
  :wiped     => ("wiped", muted)
}

pub fn remaining(progress: Progress) -> Text {
  counts([(progress.to_copy, "to copy"), (progress.to_check, "to check")])
}

// Lists the counts that aren't zero, as in "3 to copy, 1 to check".
pub fn counts(items: [(Int, Str)]) -> Text {
  items
    .filter_map(((count, what)) => if count > 0 { some("{count} {what}") } else { none })
    .join(", ")
}
