// The diagram of every cell's density and state, with the two thresholds marked on it.
import browser
import ./cell { cools_below, heats_above }
import ./draw/cell_map { across_diagram }
import ./session

pub view SwitchDiagram() {
  <section>
    <h2>"Every cell, by density"</h2>
    <div class="plot">
      <canvas
        id="diagram"
        role="img"
        aria-label="A dot for each cell. Cold cells move right as they fill and jump up when they turn hot. Hot cells move left as they drain and drop when they cool."
        on.mount={session.draw_diagram_on(element)}
      ></canvas>
      <span class="threshold lower" style.left="{across_diagram(cools_below) * 100}%">
        "cools ↓"
      </span>
      <span class="threshold" style.left="{across_diagram(heats_above) * 100}%">"↑ turns hot"</span>
    </div>
    <label>
      <input
        type="checkbox"
        role="switch"
        checked={session.shows_cells}
        on.change={session.set_shows_cells(checked)}
      />
      "Show the cells in the disk"
    </label>
  </section>
}
