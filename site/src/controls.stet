// The controls for the gas that goes in, and for time.
import icons { Icon }
import ./forecast { forecast_for }
import ./gas { Dye }
import ./help
import ./session { Pace }

pub view Pouring() {
  <section>
    <h2>"Your stream"</h2>
    <div class="dyes" role="group" aria-label="Color to pour">
      for dye in Dye.all {
        <button
          class="plain"
          aria-label={dye.label}
          aria-pressed={session.dye == dye}
          style.color={dye.color}
          on.click={session.choose_dye(dye)}
        ></button>
      }
    </div>
    <label class="slider">
      "Flow"
      <input
        type="range"
        aria-label="Flow"
        min="10"
        max="200"
        step="10"
        value={session.flow}
        on.input={session.set_flow(value)}
      />
      <output>"{session.flow}%"</output>
    </label>
    <label>
      <input
        type="checkbox"
        role="switch"
        checked={session.leaves_running}
        on.change={session.set_leaves_running(checked)}
      />
      "Leave streams running"
    </label>
  </section>
}

pub view Feeding() {
  <section>
    <h2>"The companion's stream"</h2>
    <label class="slider">
      "Feed"
      <input
        type="range"
        aria-label="Feed"
        min="0"
        max="200"
        step="10"
        value={session.feed}
        on.input={session.set_feed(value)}
      />
      <output>"{session.feed}%"</output>
    </label>
    <small>{forecast_for(session.feed, session.phase_shown)}</small>
  </section>
}

pub view Timing() {
  <div class="timing">
    <button
      class="ghost icon small"
      aria-label={if session.is_paused { "Play" } else { "Pause" }}
      on.click={session.toggle_pause()}
    >
      <Icon name={if session.is_paused { icons.play } else { icons.pause }}/>
    </button>
    <div class="segmented" role="group" aria-label="Pace">
      for pace in Pace.all {
        <button
          class="small"
          aria-pressed={session.pace == pace}
          on.click={session.choose_pace(pace)}
        >
          {pace.label}
        </button>
      }
    </div>
    <button
      class="ghost icon small"
      aria-label="Start over"
      data-tip="Start over"
      on.click={session.start_over()}
    >
      <Icon name={icons.rotate_ccw}/>
    </button>
    <button
      class="ghost icon small"
      aria-label="Explain"
      data-tip="Why does the star flare?"
      on.click={help.open()}
    >
      <Icon name={icons.info}/>
    </button>
  </div>
}
