// Four separate arguments about sequences of calls, each in a part of its own:
// - laws/device.stet: a device that's called up to date holds the array's values.
// - laws/catching_up.stet: one more plan always brings a mirror up to date.
// - laws/prices.stet: a price is the cost of the next plan.
// - laws/waiting.stet: no dirty position waits for ever.
//
// They're only here for their proofs, and the package's users can't import them.
import ./dirtyarray { Costs, DirtyArray, MirrorId, Plan, Ticket, Transfer }
import ./line

part laws/catching_up, laws/device, laws/prices, laws/waiting

// Every call that can change an array, with any mirror's id and any ticket. A new call goes here
// and in `make_call`, and the arguments about a device and about waiting then have to hold for it
// too.
pub type Call =
  | add_mirror(costs: Costs, is_up_to_date: Bool)
  | remove_mirror(MirrorId)
  | mark_all_dirty(MirrorId)
  | set(position: Int, value: Int)
  | write(start: Int, values: List<Int>)
  | write_from(MirrorId, start: Int, values: List<Int>)
  | record_reading(MirrorId, start: Int, values: List<Int>)
  | plan(MirrorId, budget: i128?)
  | acknowledge(Ticket)
  | report_failure(Ticket)

fn make_call(edit array: DirtyArray<Int>, call: Call) {
  match call {
    :add_mirror(costs, is_up_to_date) => _ = array.add_mirror(costs, is_up_to_date)
    :remove_mirror(mirror) => array.remove_mirror(mirror)
    :mark_all_dirty(mirror) => array.mark_all_dirty(mirror)
    :set(position, value) => array.set(position, value)
    :write(start, values) => array.write(start, values)
    :write_from(mirror, start, values) => array.write_from(mirror, start, values)
    :record_reading(mirror, start, values) => array.record_reading(mirror, start, values)
    :plan(mirror, budget) => _ = array.plan(mirror, budget)
    :acknowledge(ticket) => array.acknowledge(ticket)
    :report_failure(ticket) => array.report_failure(ticket)
  }
}
