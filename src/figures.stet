// The table of milestones and phases, for the batch and the favorite.
import ./batch { Batch }
import ./favorite { Favorite }
import ./marks { Phases }
import ./reading { Second, as_float, time_text }
import ./roast { Roast }
import ./written { is_plain, number_in, percent_in, seconds_in }

const titles = [
  "Low point",
  "Yellowing",
  "First crack",
  "Tipped out",
  "Drying",
  "Browning",
  "Final phase",
  "Whole roast",
]

// The rows before this one are milestones, and the rest are lengths.
pub const first_phase_row = 4

// The titles, and each roast's column, are this wide.
const width = 11

// Tipping out takes the temperature of a reading that's at most this many seconds earlier.
const oldest_final_reading = 30

pub fn heading(has_favorite: Bool) -> Text {
  "{"Batch".pad_start(2 * width)}{if has_favorite { "Favorite".pad_start(width) } else { "" }}"
}

// Returns each row's title and figures, and the favorite's figures to go after them.
pub fn rows(batch: Batch, favorite: Favorite?) -> List<(Text, Text)> {
  claim result.size == 8

  // **The phases add up as they're written,** in both columns.
  claim adds_up(result[4].0, result[5].0, result[6].0, result[7].0, batch.length())
  claim if favorite is some(saved) {
    adds_up(result[4].1, result[5].1, result[6].1, result[7].1, saved.length)
  }

  ours = column(batch.roast, batch.phases(), batch.length())
  theirs = favorite.map(saved => column(saved.roast, saved.phases(), saved.length))
  List.filled_by(
    titles.size,
    row => (
      titled(titles[row].pad_end(width), ours[row]),
      if theirs is some(cells) { titled("", cells[row]) } else { "" },
    ),
  )
}

// The whole roast is written as its length, and the three phases as parts of that.
pub spec fn adds_up(drying: [u8], browning: [u8], final: [u8], whole: [u8], length: Int) -> Bool {
  seconds_in(whole) == length
    and seconds_in(drying) + seconds_in(browning) + seconds_in(final) == length
    and percent_in(drying) + percent_in(browning) + percent_in(final)
      == if length == 0 { 0 } else { 100 }
}

fn titled(title: Str, figures: Str) -> Text {
  claim if is_plain(title) {
    seconds_in(result) == seconds_in(figures) and percent_in(result) == percent_in(figures)
  }

  spec before = title.bytes + repeated_byte(' ', width - figures.char_count())
  line = "{title}{figures.pad_start(width)}"
  prove if is_plain(title) {
    seconds_in(line) == seconds_in(figures) and percent_in(line) == percent_in(figures)
  } by {
    written.title_changes_nothing(before, figures)
  }

  line
}

fn column(roast: Roast, phases: Phases, length: Second) -> [Text; 8] {
  claim if phases.drying + phases.browning + phases.final == length {
    adds_up(result[4], result[5], result[6], result[7], length)
  }

  percent = phases.shares_of(100)
  [
    milestone(roast, roast.low_point),
    milestone(roast, roast.marks.yellowing),
    milestone(roast, roast.marks.first_crack),
    tipping_out(roast),
    phase(phases.drying, percent.drying),
    phase(phases.browning, percent.browning),
    phase(phases.final, percent.final),
    cell(length, ""),
  ]
}

fn milestone(roast: Roast, when: Second?) -> Text {
  second = when else return "-     "
  cell(second, heat_text(roast.curve.temperature_at(second)))
}

// The curve ends at tipping out, so there's no later reading to draw a line to.
fn tipping_out(roast: Roast) -> Text {
  end = roast.marks.tipped else return "-     "
  last = roast.curve.between(end - oldest_final_reading, end).last()
  cell(end, heat_text(last.map(each => as_float(each.temperature))))
}

fn heat_text(heat: F64?) -> Text { heat.map(known => "{known.to_fixed(0)}°") else "" }

fn phase(seconds: Size, percent: Size) -> Text {
  claim seconds_in(result) == seconds
  claim percent_in(result) == if seconds == 0 { 0 } else { percent }

  proof written.number_is_read(percent, 0)
  if seconds == 0 { "-     " } else { cell(seconds, "{percent}%") }
}

fn cell(seconds: Size, detail: Str) -> Text {
  claim seconds_in(result) == seconds and percent_in(result) == number_in(detail)

  spec gap = " ".bytes + repeated_byte(' ', 4 - detail.char_count())
  text = "{time_text(seconds)} {detail.pad_start(4)}"
  proof written.plain_text_adds_nothing(gap, detail, [])
  proof written.time_is_read(seconds, gap + detail.bytes + [])
  text
}
