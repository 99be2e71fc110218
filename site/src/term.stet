// One line of a sum of gas, in the ledger or in a flare's row. It goes in a <dl>, where the last
// term is the total.
import ./millions { Millions, in_millions }

pub view Term(label: Str, figure: Millions, children: view()) {
  <div class="term">
    <dt>{label}</dt>
    <dd class="amount">{in_millions(figure)}</dd>
    children()
  </div>
}
