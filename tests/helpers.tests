// What the tests share. A helper that only one file needs stays there, under a name of its own.
import dirtyarray { Costs, DirtyArray, MirrorId, Plan, Transfer }

pub const wire = Costs { per_transfer: 4, per_item: 1, max_length: 16 }
pub const zeros: List<Int> = List.filled(32, 0)

// A maximum length, for a test that draws one.
pub type Reach = Int where 1 <= it <= 40

// Returns an array of zeros, and one mirror that's up to date.
pub fn mirrored(size: Size = 32, link: Costs = wire) -> (DirtyArray<Int>, MirrorId) {
  var array = DirtyArray.new(List.filled(size, 0))
  mirror = array.add_mirror(link, is_up_to_date: true)
  (array, mirror)
}

// Returns an array of these items, and a desk and a screen that are up to date.
pub fn desk_and_screen(items: [Int] = zeros) -> (DirtyArray<Int>, MirrorId, MirrorId) {
  var array = DirtyArray.new(copy items)
  desk = array.add_mirror(wire, is_up_to_date: true)
  screen = array.add_mirror(wire, is_up_to_date: true)
  (array, desk, screen)
}

// Describes all of a plan but its tickets, as in "3:[7, 0, 8] 20:[1] costs 12, leaves 0".
pub fn summary(plan: Plan<Int>) -> Text {
  transfers = plan.transfers.map(transfer => "{transfer.start}:{transfer.values} ")
  "{transfers.join("")}costs {plan.cost}, leaves {plan.left}"
}

// Makes a plan that has one transfer, and leaves that under way.
pub fn send<T: Owned + Copy + Equal>(edit array: DirtyArray<T>, mirror: MirrorId) -> Transfer<T> {
  transfers = array.plan(mirror).transfers
  expect transfers.size == 1
  transfers[0]
}

// Makes a plan, acknowledges its transfers and returns its summary.
pub fn deliver(edit array: DirtyArray<Int>, mirror: MirrorId, budget: i128? = none) -> Text {
  plan = array.plan(mirror, budget)
  for transfer in plan.transfers { array.acknowledge(transfer.ticket) }
  summary(plan)
}
