// The page: a canvas that fills the window, with words and controls laid over it.
import browser
import ./chart_labels { ChartLabels }
import ./session

view Page() {
  <main class="dark">
    <canvas
      id="sky"
      role="img"
      aria-label="A disk of colored gas circling a white dwarf star."
      on.mount={session.draw_on(element)}
    ></canvas>
    <div id="stage">
      if session.has_gpu == false { <p role="alert">"This page needs a browser with WebGPU."</p> }
    </div>
    <ChartLabels taken={session.readings_taken} flares={session.flares}/>
  </main>
}
