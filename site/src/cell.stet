// One cell of the disk, and the rule by which it turns hot and cools.
import ./gas { Gas }

// Every cell has the same area, so its density is simply the gas that it holds.
pub const heats_above = 40_000
pub const cools_below = 10_000

// A cell's switch flips at once, but its gas takes three seconds to warm right through, and half a
// second to chill.
pub const full_warmth = 180
const chilling = 6
pub type Warmth = Int where 0 <= it <= full_warmth

pub type Cell {
  pub readonly gas: Gas = Gas {},
  pub readonly is_hot: Bool = false,
  pub readonly warmth: Warmth = 0,
}
  // No cell is cold while it's crowded, or hot while it's thin.
  claim if @is_hot { @gas.total() >= cools_below } else { @gas.total() <= heats_above }

pub fn Cell.empty() -> Cell { Cell {} }

pub fn Cell.density(self) -> Int { @gas.total() }

// The rule of the switch. Between the two densities, a cell stays as it was. The figures are
// README.md's, so that a slip in the constants above can't change the rule too.
pub spec fn obeys_switch(before: Cell, after: Cell) -> Bool {
  if after.density() > 40_000 { return after.is_hot }
  if after.density() < 10_000 { return not after.is_hot }
  after.is_hot == before.is_hot
}

// Replaces the cell's gas. Nothing else can flip its switch.
pub fn Cell.hold(edit self, gas: Gas) {
  claim @gas == gas and obeys_switch(old self, self)

  @gas = gas
  @is_hot = if @is_hot { gas.total() >= cools_below } else { gas.total() > heats_above }
}

// The cell one step later, when it holds this gas.
pub fn Cell.after_step(self, gas: Gas) -> Cell {
  claim result.gas == gas and obeys_switch(self, result)

  var next = self
  next.hold(gas)
  next.warmth = if next.is_hot { min(@warmth + 1, full_warmth) } else { max(@warmth - chilling, 0) }
  next
}

// Flicker would be a cell that's switched on and off by nearly the same amount of gas. But whenever
// one turns hot, it holds over four times as much as whenever one cools.
pub proof fn never_flickers(cold: Cell, heated: Cell, hot: Cell, cooled: Cell) {
  require not cold.is_hot and heated.is_hot and obeys_switch(cold, heated)
  require hot.is_hot and not cooled.is_hot and obeys_switch(hot, cooled)
  claim heated.density() > 4 * cooled.density()
}
