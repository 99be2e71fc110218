// The page: a canvas that fills the window, with words and controls laid over it.
import browser
import widgets/tooltips
import ./caption { Caption }
import ./chart_labels { ChartLabels }
import ./controls
import ./help { Help }
import ./ledger { Ledger }
import ./logbook_panel { LogbookButton, LogbookPanel }
import ./session
import ./switch_diagram { SwitchDiagram }

view Page() {
  <main class="dark" class.no-picture={session.hides_picture} on.keydown={help.hear_key(event)}>
    <canvas
      id="sky"
      role="img"
      aria-label="A disk of colored gas circling a white dwarf star. Press and hold to pour in more."
      on.mount={session.draw_on(element)}
      on.pointerdown={session.press(event)}
      on.pointermove={session.drag(event)}
      on.pointerup={session.let_go(event)}
      on.pointercancel={session.let_go(event)}
    ></canvas>
    <div id="stage">
      match session.gpu_state {
        :never_had => <p role="alert">"This page needs a browser with WebGPU."</p>
        :lost => <p role="alert" id="waiting">
          "Waiting for the graphics to come back. Reloading would empty the logbook."
        </p>
        :unknown | :ready => {}
      }
    </div>
    <Caption/>
    <aside>
      <section class="buttons"><controls.Timing/><LogbookButton/></section>
      <controls.Pouring/>
      <controls.Feeding/>
      <SwitchDiagram/>
      <Ledger books={session.books}/>
    </aside>
    <LogbookPanel/>
    <ChartLabels
      taken={session.readings_taken}
      flares={session.flares}
      gas_scale={session.gas_scale}
    />
    <Help/>
    <tooltips.Tooltips/>
  </main>
}
