// The words and colors that the screen uses.
import extra/term_ui as ui
import extra/tui { Style }
import ./cards { Status }
import ./jobs
import ./ledger { Stage }
import ./rows { Progress, Tally }

pub const alarm = Style { color: :white, background: :red, bold: true }
pub const caution = Style { color: :black, background: :yellow }
pub const go_ahead = Style { color: :black, background: :green }
pub const muted = Style { dim: true }
pub const plain = Style {}

// Only one of these has the word "safe" in it, so that it can't be misread without color.
pub table status_label(status: Status) -> (Str, Style) {
  :withdrawn => ("WITHDRAWN", alarm)
  :at_risk   => ("AT RISK", alarm)
  :safe      => ("SAFE TO WIPE", go_ahead)
  :on_hold   => ("ON HOLD", caution)
  :waiting   => ("waiting", plain)
  :no_clips  => ("no clips", caution)
  :wiped     => ("wiped", muted)
}

claim every status: Status {
  (status_label(status).0 == "SAFE TO WIPE") == (status is :safe)
}

pub table stage_label(stage: Stage) -> (Str, Style) {
  :missing   => ("missing", muted)
  :bad       => ("BAD", alarm)
  :unchecked => ("unchecked", Style { color: :yellow })
  :verified  => ("verified", Style { color: :green })
}

pub table job_kind(kind: jobs.Kind) -> Str {
  :copy_files => "copy"
  :verify     => "verify"
}

// Names tend to differ at the end, so their column is fixed, and a narrow screen cuts the others.
pub fn column_width(title: Str, names: [Str]) -> ui.Length {
  :fixed(max(title.size, names.map(name => tui.display_width(name)).max() else 0))
}

pub fn tally(on_drive: Tally) -> Text {
  counts([
    (on_drive.bad, "BAD"),
    (on_drive.verified, "verified"),
    (on_drive.unchecked, "unchecked"),
    (on_drive.missing, "missing"),
  ])
}

// Rounds up, since an estimate that's a little late does less harm.
pub fn duration(time: Duration) -> Text {
  minutes = time.round_up(1m) / 1m
  if minutes < 60 { "{minutes} min" } else { "{minutes / 60} h {(minutes % 60).zero_pad(2)}" }
}

expect [duration(1s), duration(59m), duration(125m)] == ["1 min", "59 min", "2 h 05"]

pub fn file_size(bytes: Size) -> Text {
  for (unit, name) in [(1e12, "TB"), (1e9, "GB"), (1e6, "MB"), (1e3, "kB")] {
    if F64(bytes) >= unit { return "{(F64(bytes) / unit).to_fixed(1)} {name}" }
  }

  "{bytes} B"
}

expect [file_size(0), file_size(1000), file_size(4_140_000_000)] == ["0 B", "1.0 kB", "4.1 GB"]

pub fn remaining(progress: Progress) -> Text {
  counts([(progress.to_copy, "to copy"), (progress.to_check, "to check")])
}

// Lists the counts that aren't zero, as in "3 to copy, 1 to check".
fn counts(items: [(Int, Str)]) -> Text {
  items
    .filter_map(((count, what)) => if count > 0 { some("{count} {what}") } else { none })
    .join(", ")
}
