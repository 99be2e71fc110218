// Days and peaks as the page and the download write them.
import ./reading { readings_per_day }

// A number of readings, written as days to a tenth.
pub fn in_days(readings: Size) -> Text {
  "{readings / readings_per_day}.{readings % readings_per_day}"
}

// A peak's brightness, as the curve and the logbook both give it.
pub fn peak_text(peak: F32) -> Text { peak.to_fixed(0) }
