// Where all the gas has gone. Each figure is counted by itself, so the viewer can check the sum.
import ./disk { Disk }
import ./gas { Dye, Gas }

pub data Books { held: Gas, swallowed: Gas, flung_off: Gas, supplied: Gas }

pub fn Books.of(disk: Disk) -> Books {
  claim every dye: Dye {
    result.held.of(dye) + result.swallowed.of(dye) + result.flung_off.of(dye)
      == result.supplied.of(dye)
  }

  claim result.held.total() + result.swallowed.total() + result.flung_off.total()
    == result.supplied.total()

  // Two figures that had changed places would still add up.
  claim every dye: Dye {
    result.held.of(dye) == disk.cells.sum(cell => cell.gas.of(dye))
  }

  claim result.swallowed == disk.swallowed and result.flung_off == disk.flung_off

  Books {
    held: disk.held(),
    swallowed: disk.swallowed,
    flung_off: disk.flung_off,
    supplied: disk.supplied,
  }
}

pub view Ledger(books: Books) {
  <section>
    <h2>"Where the gas is"</h2>
    <dl>
      <Entry label="In the disk" gas={books.held} supplied={books.supplied}/>
      <Entry label="+ Swallowed" gas={books.swallowed} supplied={books.supplied}/>
      <Entry label="+ Flung off" gas={books.flung_off} supplied={books.supplied}/>
      <Entry label="= Supplied" gas={books.supplied} supplied={books.supplied}/>
    </dl>
  </section>
}

// The bar shows each dye's part of all that was supplied.
view Entry(label: Str, gas: Gas, supplied: Gas) {
  <div class="entry">
    <dt>{label}</dt>
    <dd class="amount">{gas.total().with_commas()}</dd>
    <dd class="bar" aria-hidden="true">
      for dye in Dye.all {
        percent = F64(gas.of(dye)) * 100.0 / F64(max(supplied.total(), 1))
        <span style.width="{percent.round_to(1)}%" style.background-color={dye.color}></span>
      }
    </dd>
  </div>
}
