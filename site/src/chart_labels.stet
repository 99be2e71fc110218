// The words and lines that lie over the light curve, which draw/chart.stet draws.
import ./light_curve { Flare, height_of, peak_figure, readings_kept, readings_per_day }

const days_between_marks = 20

// `taken` is how many readings there have been.
pub view ChartLabels(taken: Size, flares: [Flare], gas_scale: Int) {
  oldest = max(taken - readings_kept, 0)
  first_mark = oldest.ceil_div(readings_per_day * days_between_marks)

  <figure id="chart" aria-label="The disk's brightness and the gas in it, day by day">
    <figcaption>
      <b class="shine">"Brightness"</b>
      <b class="held">"In the disk"</b>
      <b class="scale">"0 to {(gas_scale / 1_000_000).with_commas()} million"</b>
    </figcaption>
    for level in [1, 10] {
      <span class="level" style.bottom="{height_of(F32(level)) * 100}%">"×{level}"</span>
    }
    for mark in first_mark..first_mark + light_curve.days_kept / days_between_marks {
      day = mark * days_between_marks
      <span class="day" style.left="{percent_across(day * readings_per_day - oldest)}%">
        <span>"Day {day}"</span>
      </span>
    }
    for flare in flares {
      if not flare.is_over { continue }
      <span
        class="peak"
        style.left="max({percent_across(flare.peaked - oldest)}%, 0.3rem)"
        style.bottom="{height_of(flare.peak) * 100}%"
      >
        "×{peak_figure(flare.peak)}"
      </span>
    }
  </figure>
}

fn percent_across(readings: Int) -> F64 { F64(readings) * 100.0 / readings_kept }
