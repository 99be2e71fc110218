// The page: a canvas that fills the window, with words and controls laid over it.
import browser
import ./session

view Page() {
  <main>
    <canvas
      id="sky"
      role="img"
      aria-label="A disk of colored gas circling a white dwarf star."
      on.mount={session.draw_on(element)}
    ></canvas>
    <div id="stage">
      if session.has_gpu == false { <p role="alert">"This page needs a browser with WebGPU."</p> }
    </div>
  </main>
}
