// The books as the page shows them, under "Where the gas is".
import ./books { Books, over_all_dyes, rounded }
import ./gas { Dye, Gas }
import ./millions { Millions }
import ./term { Term }

pub view Ledger(books: Books<Gas>) {
  (shown, supplied) = (rounded(over_all_dyes(books)), books.supplied)

  <section>
    <h2>"Where the gas is"</h2>
    <dl>
      <Entry label="In the disk" figure={shown.held} gas={books.held} supplied={supplied}/>
      <Entry
        label="+ Swallowed"
        figure={shown.swallowed}
        gas={books.swallowed}
        supplied={supplied}
      />
      <Entry
        label="+ Flung off"
        figure={shown.flung_off}
        gas={books.flung_off}
        supplied={supplied}
      />
      <Entry label="= Supplied" figure={shown.supplied} gas={supplied} supplied={supplied}/>
    </dl>
  </section>
}

// The bar shows each dye's part of all that was supplied.
view Entry(label: Str, figure: Millions, gas: Gas, supplied: Gas) {
  <Term label={label} figure={figure}>
    <dd class="bar" aria-hidden="true">
      for dye in Dye.all {
        percent = F64(gas.of(dye)) * 100.0 / F64(max(supplied.total(), 1))
        <span style.width="{percent.round_to(1)}%" style.background-color={dye.color}></span>
      }
    </dd>
  </Term>
}
