// The controls for the gas that goes in.
import ./gas { Dye }
import ./session

pub view Pouring() {
  <section>
    <h2>"Your stream"</h2>
    <div class="dyes" role="group" aria-label="Color to pour">
      for dye in Dye.all {
        <button
          class="plain"
          aria-label={dye.label}
          aria-pressed={session.dye == dye}
          style.color={dye.color}
          on.click={session.choose_dye(dye)}
        ></button>
      }
    </div>
    <label class="slider">
      "Flow"
      <input
        type="range"
        aria-label="Flow"
        min="10"
        max="200"
        step="10"
        value={session.flow}
        on.input={session.set_flow(value)}
      />
      <output>"{session.flow}%"</output>
    </label>
    <label>
      <input
        type="checkbox"
        role="switch"
        checked={session.leaves_running}
        on.change={session.set_leaves_running(checked)}
      />
      "Leave streams running"
    </label>
  </section>
}
