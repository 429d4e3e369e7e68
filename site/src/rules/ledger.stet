// The account of where the feed is, in milligrams.
import ./fall { Fate }

pub const gram = 1000
pub const kilogram = 1000 * gram

pub data Ledger {
  in_pipe: Int = 0,
  sinking: Int = 0,
  eaten: Int = 0,
  drifted: Int = 0,
  uneaten: Int = 0,
  unknown: Int = 0,
}

// Feed that sank through unknown water counts as lost, so that a gap never flatters a plan.
pub fn Ledger.lost(self) -> Int {
  claim result == @written_off()

  @drifted + @uneaten + @unknown
}

pub fn Ledger.total(self) -> Int {
  claim result == @accounted()

  @in_pipe + @sinking + @eaten + @lost()
}

pub spec fn Ledger.accounted(self) -> Int {
  @in_pipe + @sinking + @eaten + @drifted + @uneaten + @unknown
}

// Whatever isn't in the pipe, sinking or eaten.
pub spec fn Ledger.written_off(self) -> Int { @accounted() - @in_pipe - @sinking - @eaten }

pub spec fn Ledger.has_no_debts(self) -> Bool {
  @in_pipe >= 0
    and @sinking >= 0
    and @eaten >= 0
    and @drifted >= 0
    and @uneaten >= 0
    and @unknown >= 0
}

pub spec fn Ledger.is_settled(self) -> Bool { @in_pipe == 0 and @sinking == 0 }

pub fn Ledger.of(self, fate: Fate) -> Int {
  match fate {
    :eaten => @eaten
    :drifted => @drifted
    :uneaten => @uneaten
    :unknown => @unknown
  }
}

pub fn Ledger.settle(edit self, fate: Fate, amount: Int) {
  match fate {
    :eaten => @eaten += amount
    :drifted => @drifted += amount
    :uneaten => @uneaten += amount
    :unknown => @unknown += amount
  }
}

// The part of the total that this amount is, from 0 to 1.
pub fn Ledger.share(self, amount: Int) -> F64 {
  if @total() == 0 { 0.0 } else { F64(amount) / F64(@total()) }
}

pub fn sum(ledgers: [Ledger]) -> Ledger {
  claim result.accounted() == ledgers.sum(it => it.accounted())
  claim if every it in ledgers { it.has_no_debts() } { result.has_no_debts() }
  claim if every it in ledgers { it.in_pipe == 0 } { result.in_pipe == 0 }

  // No feed goes from one heading to another.
  claim result.in_pipe == ledgers.sum(it => it.in_pipe)
    and result.sinking == ledgers.sum(it => it.sinking)
    and result.eaten == ledgers.sum(it => it.eaten)
    and result.drifted == ledgers.sum(it => it.drifted)
    and result.uneaten == ledgers.sum(it => it.uneaten)
    and result.unknown == ledgers.sum(it => it.unknown)

  var all = Ledger {}
  for at, one in ledgers {
    invariant all.accounted() == ledgers[..at].sum(it => it.accounted())

    all.in_pipe += one.in_pipe
    all.sinking += one.sinking
    all.eaten += one.eaten
    all.drifted += one.drifted
    all.uneaten += one.uneaten
    all.unknown += one.unknown
  }

  all
}

// Gives each figure as a number of units. It's the running total that's rounded, so the figures
// that are shown still add up to the total that's shown.
pub fn Ledger.in_units(self, unit: Int) -> Ledger {
  require unit > 0
  claim result.accounted() == (@accounted() + unit / 2) / unit
  claim if @has_no_debts() { result.has_no_debts() }

  // No figure is out by a whole unit, so one that's zero is shown as zero.
  claim if @has_no_debts() {
    is_near(result.in_pipe, @in_pipe, unit)
      and is_near(result.sinking, @sinking, unit)
      and is_near(result.written_off(), @written_off(), unit)
      and every fate: Fate { is_near(result.of(fate), @of(fate), unit) }
  }

  settled = @eaten + @lost()
  Ledger {
    eaten: nearest(@eaten, unit),
    drifted: units_added(@eaten, @drifted, unit),
    uneaten: units_added(@eaten + @drifted, @uneaten, unit),
    unknown: units_added(@eaten + @drifted + @uneaten, @unknown, unit),
    sinking: units_added(settled, @sinking, unit),
    in_pipe: units_added(settled + @sinking, @in_pipe, unit),
  }
}

spec fn is_near(units: Int, amount: Int, unit: Int) -> Bool { -unit < units * unit - amount < unit }

fn nearest(amount: Int, unit: Int) -> Int { (amount + unit / 2) / unit }

fn units_added(before: Int, amount: Int, unit: Int) -> Int {
  nearest(before + amount, unit) - nearest(before, unit)
}

test "each fate has its own figure" {
  account = Ledger { eaten: 1, drifted: 2, uneaten: 3, unknown: 4 }
  expect [Fate.eaten, :drifted, :uneaten, :unknown].map(fate => account.of(fate)) == [1, 2, 3, 4]
}

test "figures that would each round up still add up" {
  shown = Ledger { eaten: 1600, drifted: 700, sinking: 700 }.in_units(gram)
  expect shown == Ledger { eaten: 2, drifted: 0, sinking: 1 }
}

test "no figure is out by a whole unit" (a: u16, b: u16, c: u16, d: u16, e: u16, f: u16) {
  exact = Ledger { in_pipe: a, sinking: b, eaten: c, drifted: d, uneaten: e, unknown: f }
  shown = exact.in_units(gram)
  expect (shown.in_pipe * gram - exact.in_pipe).abs() < gram
  expect (shown.sinking * gram - exact.sinking).abs() < gram
  expect Fate.all.all(fate => (shown.of(fate) * gram - exact.of(fate)).abs() < gram)
}
