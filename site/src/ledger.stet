// Where all the gas has gone. Each amount is counted by itself, so the viewer can check the sum.
import ./disk { Disk }
import ./gas { Dye, Gas }
import ./millions { Balance, in_millions, nearest_tenth, stands_for }

pub data Books { held: Gas, swallowed: Gas, flung_off: Gas, supplied: Gas }

pub fn Books.of(disk: Disk) -> Books {
  claim every dye: Dye {
    result.held.of(dye) + result.swallowed.of(dye) + result.flung_off.of(dye)
      == result.supplied.of(dye)
  }

  claim result.held.total() + result.swallowed.total() + result.flung_off.total()
    == result.supplied.total()

  // Two figures that had changed places would still add up.
  claim every dye: Dye {
    result.held.of(dye) == disk.cells.sum(cell => cell.gas.of(dye))
  }

  claim result.swallowed == disk.swallowed and result.flung_off == disk.flung_off

  Books {
    held: disk.held(),
    swallowed: disk.swallowed,
    flung_off: disk.flung_off,
    supplied: disk.supplied,
  }
}

// The four totals as they're shown. They're a sum that began with an empty disk.
fn Books.figures(self) -> Balance {
  require @held.total() + @swallowed.total() + @flung_off.total() == @supplied.total()

  claim result.after + result.swallowed + result.flung_off == result.arrived
  claim result.after == nearest_tenth(@held.total())
    and stands_for(result.swallowed, @swallowed.total())
    and stands_for(result.flung_off, @flung_off.total())
    and result.arrived == nearest_tenth(@supplied.total())

  Balance {
    before: 0,
    arrived: @supplied.total(),
    swallowed: @swallowed.total(),
    flung_off: @flung_off.total(),
    after: @held.total(),
  }.rounded()
}

pub view Ledger(books: Books) {
  (shown, supplied) = (books.figures(), books.supplied)

  <section>
    <h2>"Where the gas is"</h2>
    <dl>
      <Entry label="In the disk" figure={shown.after} gas={books.held} supplied={supplied}/>
      <Entry
        label="+ Swallowed"
        figure={shown.swallowed}
        gas={books.swallowed}
        supplied={supplied}
      />
      <Entry
        label="+ Flung off"
        figure={shown.flung_off}
        gas={books.flung_off}
        supplied={supplied}
      />
      <Entry label="= Supplied" figure={shown.arrived} gas={supplied} supplied={supplied}/>
    </dl>
  </section>
}

// The bar shows each dye's part of all that was supplied.
view Entry(label: Str, figure: Size, gas: Gas, supplied: Gas) {
  <div class="entry">
    <dt>{label}</dt>
    <dd class="amount">{in_millions(figure)}</dd>
    <dd class="bar" aria-hidden="true">
      for dye in Dye.all {
        percent = F64(gas.of(dye)) * 100.0 / F64(max(supplied.total(), 1))
        <span style.width="{percent.round_to(1)}%" style.background-color={dye.color}></span>
      }
    </dd>
  </div>
}
