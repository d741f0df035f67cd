// The table of milestones and phases, for the batch and the favorite.
import ./batch { Batch }
import ./favorite { Favorite }
import ./marks { Phases }
import ./reading { Second, time_text }
import ./roast { Roast }

const titles = [
  "Low point",
  "Yellowing",
  "First crack",
  "Tipped out",
  "Drying",
  "Browning",
  "Final phase",
  "Whole roast",
]

// The rows before this one are milestones, and the rest are lengths.
pub const first_phase_row = 4

// The titles, and each roast's column, are this wide.
const width = 11

pub fn heading(has_favorite: Bool) -> Text {
  "{"Batch".pad_start(2 * width)}{if has_favorite { "Favorite".pad_start(width) } else { "" }}"
}

// Returns each row's title and figures, and the favorite's figures to go after them.
pub fn rows(batch: Batch, favorite: Favorite?) -> List<(Text, Text)> {
  ours = column(batch.roast, batch.phases(), batch.length())
  theirs = favorite.map(saved => column(saved.roast, saved.phases(), saved.length))
  List.filled_by(
    titles.size,
    row => (
      "{titles[row].pad_end(width)}{ours[row].pad_start(width)}",
      if theirs is some(cells) { cells[row].pad_start(width) } else { "" },
    ),
  )
}

fn column(roast: Roast, phases: Phases, length: Second) -> [Text; 8] {
  percent = phases.shares_of(100)
  [
    milestone(roast, roast.low_point),
    milestone(roast, roast.marks.yellowing),
    milestone(roast, roast.marks.first_crack),
    milestone(roast, roast.marks.tipped),
    phase(phases.drying, percent.drying),
    phase(phases.browning, percent.browning),
    phase(phases.final, percent.final),
    cell(length, ""),
  ]
}

fn milestone(roast: Roast, when: Second?) -> Text {
  second = when else return "-     "
  cell(
    second,
    if roast.curve.temperature_at(second) is some(heat) { "{heat.to_fixed(0)}°" } else { "" },
  )
}

fn phase(seconds: Size, percent: Size) -> Text {
  if seconds == 0 { "-     " } else { cell(seconds, "{percent}%") }
}

fn cell(seconds: Size, detail: Str) -> Text { "{time_text(seconds)} {detail.pad_start(4)}" }
