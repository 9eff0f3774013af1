// Keeps track of what one mirror hasn't received. It deals in positions, and never sees a value.
import bitset { BitSet }
import ./planner { Costs, Cover, Range }

// A dirty position goes into the next plan. One that's under way has its present value in a
// transfer that hasn't been reported on. The mirror holds the present value of a clean one.
pub type Status = clean | dirty | under_way

pub type Outcome = delivered | failed

// No transfer has this number, and every transfer is newer.
const no_transfer = 0

pub type Ledger {
  dirty: BitSet,
  // For each position, the number of the last transfer that was planned while it was dirty. Unless
  // it's dirty again, that transfer and later ones have its present value, and older ones may not.
  carriers: List<Size>,
  under_way: Map<Size, Range>,
  // Transfers are numbered in the order in which they're planned.
  pub readonly next_number: Size,
}
  claim every position: Int {
    if @dirty.has(position) { 0 <= position < @carriers.size }
  }

// Returns the ledger of a mirror that's up to date.
pub fn Ledger.new(size: Size) -> Ledger {
  Ledger {
    dirty: BitSet.new(),
    carriers: List.filled(size, no_transfer),
    under_way: Map(),
    next_number: no_transfer + 1,
  }
}

pub fn Ledger.status(self, position: Size) -> Status {
  require position < @carriers.size

  if @dirty.has(position) { return :dirty }
  if @under_way.has(@carriers[position]) { :under_way } else { :clean }
}

pub fn Ledger.is_up_to_date(self) -> Bool { @under_way.is_empty() and @dirty.is_empty() }

pub fn Ledger.numbers_under_way(self) -> List<Size> { @under_way.keys().sorted() }

pub fn Ledger.mark_dirty(edit self, position: Size) {
  require position < @carriers.size

  @dirty.add(position)
}

pub fn Ledger.mark_all_dirty(edit self) { _ = @dirty.add_range(0, @carriers.size) }

// Covers the dirty positions, and puts them under way. The ranges' transfers take consecutive
// numbers, from the `next_number` before the call.
pub fn Ledger.plan(edit self, costs: Costs) -> Cover {
  cover = planner.cheapest_cover(@dirty.list(), costs)
  for range in cover.ranges {
    for position in range.start..range.end {
      if @dirty.remove(position) { @carriers[position] = @next_number }
    }

    @under_way[@next_number] = range
    @next_number += 1
  }

  cover
}

// Records how a transfer ended. Returns false, and changes nothing, if it isn't under way.
pub fn Ledger.report(edit self, number: Size, outcome: Outcome) -> Bool {
  range = @under_way.swap_remove(number) else return false
  for position in range.start..range.end {
    carrier = @carriers[position]
    may_be_wrong = match outcome {
      :delivered => number < carrier
      :failed => true
    }

    // A carrier that's still under way arrives after this transfer, and puts the position right.
    if may_be_wrong and not @under_way.has(carrier) { @dirty.add(position) }
  }

  true
}
