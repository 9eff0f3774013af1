// No dirty position waits for ever.
part of proved

// How many plans have passed a position over, and how many of them sent the one that we watch.
pub data Wait { plans: Size = 0, sendings: Size = 0, is_over: Bool = false }

// Makes the calls until a plan takes this dirty position. Whatever they are, the plans that pass it
// over send the watched position at most once, and that can be any. So they're fewer than the
// array's positions.
pub fn wait_through(
  edit array: DirtyArray<Int>,
  mirror: MirrorId,
  position: Size,
  watched: Size,
  calls: [Call],
) -> Wait {
  proved require position < array.items.size and array.is_dirty(mirror, position)
  claim never fails
  claim result.sendings <= 1 and result.plans < array.items.size
  claim result.is_over or array.is_dirty(mirror, position)

  var wait = Wait {}
  for call in calls {
    // A plan that passes the position over keeps this, and no other call affects it.
    invariant not wait.is_over and is_in_line(array, mirror, position, watched, wait)

    if call is :plan(planned, budget) and planned == mirror {
      wait = take_turn(edit array, mirror, position, watched, wait, budget) catch _ { continue }
      if wait.is_over { break }
    } else {
      call_meanwhile(edit array, mirror, position, call) catch _ {}
    }
  }

  wait
}

// Each plan brings the resume point closer to the position, and what it sent is behind in line.
spec fn is_in_line(
  array: DirtyArray<Int>,
  mirror: MirrorId,
  position: Int,
  watched: Int,
  wait: Wait,
) -> Bool {
  start = array.resume_point(mirror)
  distance = if start <= position { position - start } else { array.items.size - start + position }
  position < array.items.size
    and array.is_dirty(mirror, position)
    and 0 <= start < array.items.size
    and wait.plans + distance < array.items.size
    and (wait.sendings == 0 or (wait.sendings == 1 and line.is_ahead(position, watched, start)))
}

fn take_turn(
  edit array: DirtyArray<Int>,
  mirror: MirrorId,
  position: Size,
  watched: Size,
  wait: Wait,
  budget: i128?,
) -> Wait {
  proved require not wait.is_over and is_in_line(array, mirror, position, watched, wait)
  claim array.items.size == old array.items.size
  claim if fails { identical(array, old array) }
  claim if succeeds {
    if result.is_over {
      result.plans == wait.plans and result.sendings == wait.sendings
    } else {
      is_in_line(array, mirror, position, watched, result)
    }
  }

  plan = array.plan(mirror, budget)
  if sends(plan, position) { return Wait { ..wait, is_over: true } }
  prove array.is_dirty(mirror, position) and plan.left > 0 and plan.transfers.size > 0
  prove line.is_ahead(
    plan.transfers[0].start,
    array.resume_point(mirror),
    (old array).resume_point(mirror),
  )

  Wait { plans: wait.plans + 1, sendings: wait.sendings + Int(sends(plan, watched)) }
}

fn sends(plan: Plan<Int>, position: Size) -> Bool {
  plan.transfers.any(transfer => 0 <= position - transfer.start < transfer.values.size)
}

// Makes any call, other than one that plans for this mirror, removes it or writes this position
// from it.
fn call_meanwhile(edit array: DirtyArray<Int>, mirror: MirrorId, position: Size, call: Call) {
  proved require position < array.items.size and array.is_dirty(mirror, position)
  claim array.items.size == old array.items.size and array.is_dirty(mirror, position)
  claim array.resume_point(mirror) == (old array).resume_point(mirror)

  match call {
    :plan(own, _) | :remove_mirror(own) if own == mirror => {}
    :write_from(own, start, values)
      if own == mirror and 0 <= position - i128(start) < values.size => {}
    else => make_call(edit array, call)
  }
}
