// How the report writes its numbers and tables.
import unicode
import ./decibels { Level }

// Stands for a figure that there are no readings to work out.
pub const unknown = "-"

pub fn decibels_text(decibels: F64?) -> Text { decibels?.to_fixed(1) else unknown }

// Exactly the level, as in 45.0 or 45.25.
pub fn level_text(level: Level) -> Text {
  tenths = "{level / 100}.{level / 10 % 10}"
  if level % 10 == 0 { tenths } else { "{tenths}{level % 10}" }
}

// Hours, minutes and whole seconds, as in 7:05:30.
pub fn length_text(ms: Int) -> Text {
  seconds = ms / 1000
  "{seconds / 3600}:{(seconds / 60 % 60).zero_pad(2)}:{(seconds % 60).zero_pad(2)}"
}

// Rounds down, so that 100% always means all of it.
pub fn percent_text(part: Int, whole: Int) -> Text {
  if whole == 0 { return unknown }
  tenths = part * 1000 / whole
  "{tenths / 10}.{tenths % 10}%"
}

// Spelled as a table would have it, which makes any control characters safe.
pub fn cell_text(text: Str) -> Text { unicode.format_table([[text]], []).trim_suffix("\n") }

// The first row is the headings. The first `labels` columns are words, and the rest are figures.
pub fn section(title: Str, labels: Size, rows: [List<Text>]) -> Text {
  alignments = List.filled_by(rows[0].size, column => if column < labels {
    unicode.Align.left
  } else {
    :right
  })

  "\n{title}\n{unicode.format_table(rows, alignments)}"
}

expect level_text(4500) == "45.0" and level_text(4505) == "45.05"
expect cell_text("Bay\tA\u{200f}") == "Bay\u{fffd}A"
expect length_text(90_061_999) == "25:01:01"
expect percent_text(32_399, 32_400) == "99.9%" and percent_text(0, 0) == "-"
