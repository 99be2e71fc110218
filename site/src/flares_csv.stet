// The logbook's rows, as a file for a spreadsheet.
import csv
import ./logbook { Row }
import ./notation { in_days, peak_text }

const heading: List<Text> = [
  "flare", "began", "gap", "lasted", "peak", "feed", "poured", "over",
  "gas_before", "arrived", "swallowed", "flung_off", "gas_after",
]

pub fn flares_csv(rows: [Row]) -> Text {
  var out = csv.Writer.for_people(',', line_ending: :lf)
  out.write_row(heading)
  for row in rows {
    gas = row.gas()
    out.write_row([
      "{row.number}",
      in_days(row.began),
      row.gap.map(in_days) else "",
      in_days(row.lasted),
      peak_text(row.peak),
      row.feed.map(feed => "{feed}") else "",
      yes_or_no(row.is_poured),
      yes_or_no(row.is_over),
      "{gas.before}",
      "{gas.arrived}",
      "{gas.swallowed}",
      "{gas.flung_off}",
      "{gas.after}",
    ])
  }

  out.take_text()
}

fn yes_or_no(answer: Bool) -> Text {
  if answer { "yes" } else { "no" }
}
