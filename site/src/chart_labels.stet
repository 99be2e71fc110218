// The words and lines that lie over the light curve, which draw/chart.stet draws.
import browser
import page
import ./chart_scales { height_of }
import ./flare_spotter { Flare }
import ./light_curve { readings_kept }
import ./notation { peak_text }
import ./peak_labels { Digit, chart_size, peak_labels }
import ./reading { readings_per_day }

const days_between_marks = 20

// `taken` is how many readings there have been.
pub view ChartLabels(taken: Size, flares: [Flare], gas_scale: Int) {
  oldest = max(taken - readings_kept, 0)
  first_mark = oldest.ceil_div(readings_per_day * days_between_marks)

  <figure id="chart" aria-label="The disk's brightness and the gas in it, day by day">
    <figcaption>
      <b class="shine">"Brightness"</b>
      <b class="held">"In the disk"</b>
      <b class="scale">"0 to {(gas_scale / 1_000_000).with_commas()} million"</b>
    </figcaption>
    for level in [1, 10] {
      <span class="level" style.bottom="{height_of(F32(level)) * 100}%">"×{level}"</span>
    }
    for mark in first_mark..first_mark + light_curve.days_kept / days_between_marks {
      day = mark * days_between_marks
      <span class="day" style.left="{percent_of_chart(day * readings_per_day - oldest)}%">
        <span>"Day {day}"</span>
      </span>
    }
    <PeakLabels flares={flares} oldest={oldest}/>
  </figure>
}

view PeakLabels(flares: [Flare], oldest: Size) {
  var digit: Digit? = none

  // The window and the viewer's size of text both decide how much room there is.
  fn watch(ruler: HTMLElement) {
    observer = ResizeObserver(_ => @digit = measure_digit())
    observer.observe(ruler)
    if ruler.parent_element is some(chart) { observer.observe(chart) }
  }

  <span id="digit" on.mount={watch(element)}></span>
  if @digit is some(digit) {
    for label in peak_labels(flares, oldest, digit) {
      <span
        class="peak"
        style.left="{percent_of_chart(label.middle)}%"
        style.bottom="{percent_of_chart(label.bottom)}%"
      >
        "×{peak_text(label.peak)}"
      </span>
    }
  }
}

fn measure_digit() -> Digit? {
  (digit, chart) = (try page.rect("#digit"), try page.rect("#chart"))
  width = try (digit.width / chart.width * chart_size).ceil().to_int()
  height = try (digit.height / chart.height * chart_size).ceil().to_int()
  if width > 0 and height > 0 { Digit { width, height } } else { none }
}

fn percent_of_chart(place: Int) -> F64 { F64(place) * 100.0 / chart_size }
