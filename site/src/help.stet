// The keyboard's commands, and the sheet that lists them and explains the world.
import widgets/dialog
import widgets/shortcuts { Command }
import ./gas { Dye }
import ./logbook_panel
import ./session { Band }

type Action = choose(Dye) | drop(Band) | pause | show_cells | logbook | help

// Between them these cover the disk. Anywhere midway, a tap at the usual flow sets off a new one.
const by_star = Band { nearest: 5, farthest: 16 }
const midway = Band { nearest: 17, farthest: 39 }
const by_rim = Band { nearest: 40, farthest: 48 }

const commands: List<Command<Action>> = [
  Command { id: :choose(:amber), label: "Pour amber", keys: "1" },
  Command { id: :choose(:rose), label: "Pour rose", keys: "2" },
  Command { id: :choose(:violet), label: "Pour violet", keys: "3" },
  Command { id: :choose(:jade), label: "Pour jade", keys: "4" },
  Command { id: :drop(midway), label: "Drop some gas", keys: "d" },
  Command { id: :drop(by_star), label: "Drop it close to the star", keys: "s" },
  Command { id: :drop(by_rim), label: "Drop it close to the rim", keys: "r" },
  Command { id: :pause, label: "Pause or play", keys: "p" },
  Command { id: :show_cells, label: "Show or hide the cells", keys: "c" },
  Command { id: :logbook, label: "Open or close the logbook", keys: "l" },
  Command { id: :help, label: "Open this sheet", keys: "?" },
]

var listener = shortcuts.Listener()
var is_open = false

pub fn open() { @is_open = true }

pub fn hear_key(event: KeyEvent) {
  chosen = @listener.press(event, commands) else return

  // A key that's held goes on dropping gas, but mustn't go on flipping a switch.
  if event.repeat and chosen is not :drop(_) { return }
  match chosen {
    :choose(dye) => session.choose_dye(dye)
    :drop(band) => session.drop_gas(band)
    :pause => session.toggle_pause()
    :show_cells => session.set_shows_cells(not session.shows_cells)
    :logbook => logbook_panel.toggle()
    :help => open()
  }
}

pub view Help() {
  if not @is_open { return }
  <dialog.Dialog aria-labelledby="help-title" on.close={@is_open = false}>
    <h2 id="help-title" tabindex="-1" autofocus>"Why does the star flare?"</h2>
    <p>
      "This is a dwarf nova, like SS Cygni. A red dwarf spills gas toward a white dwarf, and the gas "
      "settles into a disk. While it's cold it has little friction, so it arrives faster than it sinks."
    </p>
    <p>
      "Where the gas gets crowded enough, its hydrogen is ionized, and it turns hot and sticky. It "
      "pushes into its neighbors and tips them too, and weeks' worth of gas slides onto the star in a "
      "few days. A hot cell doesn't cool until it's four times thinner, so the disk has to drain "
      "before the cycle can begin again."
    </p>
    <h3>"Things to try"</h3>
    <ul>
      <li>"Tap the disk just after a flare, and again when it's nearly full."</li>
      <li>"Pour close to the star, and send a front from the inside out."</li>
      <li>"Turn the feed off, leave a few streams running, and make a rhythm of your own."</li>
      <li>"Show the cells, and watch a front at the slow pace."</li>
      <li>
        "Open the logbook, pour nothing, and let five flares go by at a Feed of 100%, and then five at "
        "80%. Single gaps vary, but which setting has the shorter mean?"
      </li>
    </ul>
    <h3>"Keys"</h3>
    <shortcuts.Sheet commands={commands}/>
    <footer><button on.click={@is_open = false}>"Close"</button></footer>
  </dialog.Dialog>
}
