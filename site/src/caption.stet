// The title, and a running commentary on what the disk is doing.
import ./phase
import ./session

pub view Caption() {
  <header>
    <h1>"Gas Circling a Star"</h1>
    <p class="tally">"Day {session.day} · {session.flare_count.with_noun("flare", "flares")}"</p>
    <p class="phase phase-{session.phase_shown.name}">
      <strong role="status">{session.phase_shown.title}</strong>
      <span>{phase.story(session.phase_shown)}</span>
    </p>
    // The hint keeps its room when it goes, so that the disk doesn't jump under a finger.
    <p class="hint" class.done={session.has_poured}>"Press and hold anywhere to pour gas."</p>
  </header>
}
