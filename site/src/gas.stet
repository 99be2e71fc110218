// Gas, counted in whole units so that none is ever lost to rounding.

// A dye only colors the gas, so that it can be followed. All four flow alike.
pub table Dye | label: Str | color: Literal {
  amber       | "Amber"    | "#ffa63d"
  rose        | "Rose"     | "#ff4f8b"
  violet      | "Violet"   | "#8f7bff"
  jade        | "Jade"     | "#2fe0b5"
}

pub data Gas { amber: Size = 0, rose: Size = 0, violet: Size = 0, jade: Size = 0 }

// A share is a fraction of `whole`. None is over a fifth, so no cell can empty in a single step.
pub const whole = 65_536
pub const largest_share = whole / 5
pub type Share = Int where 0 <= it <= largest_share

pub fn Gas.dyed(dye: Dye, amount: Size) -> Gas {
  claim every other: Dye {
    result.of(other) == (if other == dye { amount } else { 0 })
  }

  match dye {
    :amber => Gas { amber: amount }
    :rose => Gas { rose: amount }
    :violet => Gas { violet: amount }
    :jade => Gas { jade: amount }
  }
}

pub fn Gas.of(self, dye: Dye) -> Size {
  match dye {
    :amber => @amber
    :rose => @rose
    :violet => @violet
    :jade => @jade
  }
}

pub fn Gas.total(self) -> Int {
  // The thresholds and the ledger's figures are claimed in totals, so no dye may be left out.
  claim result == Dye.all.sum(dye => @of(dye))

  @amber + @rose + @violet + @jade
}

pub spec fn Gas.is_at_least(self, other: Gas) -> Bool {
  @amber >= other.amber and @rose >= other.rose and @violet >= other.violet and @jade >= other.jade
}

pub fn Gas.add(edit self, more: Gas) {
  @amber += more.amber
  @rose += more.rose
  @violet += more.violet
  @jade += more.jade
}

// Moves a share of each dye to `other`. What can't be divided evenly stays here.
pub fn Gas.give(edit self, share: Share, edit other: Gas) {
  claim every dye: Dye { @of(dye) + other.of(dye) == old @of(dye) + old other.of(dye) }
  claim 4 * old @total() <= 5 * @total() and other.is_at_least(old other)

  if share == 0 { return }
  give_share(edit @amber, share, edit other.amber)
  give_share(edit @rose, share, edit other.rose)
  give_share(edit @violet, share, edit other.violet)
  give_share(edit @jade, share, edit other.jade)
}

fn give_share(edit from: Size, share: Share, edit to: Size) {
  amount = from * share / whole
  from -= amount
  to += amount
}
