const costs = Costs { per_transfer: 3, per_item: 1, max_length: 8 }

// Has a mark for each position: "." if it's clean, "D" if it's dirty and "u" if it's under way.
fn Ledger.picture(self) -> Text {
  marks = List.filled_by(@carriers.size, position => match @status(position) {
    :clean => "."
    :dirty => "D"
    :under_way => "u"
  })

  marks.join("")
}

// Dirties positions that are close enough to share a transfer, and returns its number.
fn Ledger.dirty_and_plan(edit self, positions: [Size]) -> Size {
  for position in positions { @mark_dirty(position) }
  number = @next_number
  expect @plan(costs).ranges.size == 1
  number
}

test "a position goes from dirty to under way to clean" {
  var ledger = Ledger.new(4)
  ledger.mark_dirty(1)
  expect ledger.picture() == ".D.." and not ledger.is_up_to_date()
  number = ledger.dirty_and_plan([])
  expect ledger.picture() == ".u.." and not ledger.is_up_to_date()
  expect ledger.plan(costs).ranges.is_empty()
  expect ledger.report(number, :delivered)
  expect ledger.picture() == "...." and ledger.is_up_to_date()
}

test "a write during a transfer stays dirty, even in a gap that it bridges" {
  var ledger = Ledger.new(4)
  number = ledger.dirty_and_plan([0, 2])
  expect ledger.picture() == "u.u."
  ledger.mark_dirty(0)
  ledger.mark_dirty(1)
  expect ledger.report(number, :delivered)
  expect ledger.picture() == "DD.."
}

test "a failed transfer dirties its whole range" {
  var ledger = Ledger.new(4)
  expect ledger.report(ledger.dirty_and_plan([0, 2]), :failed)
  expect ledger.picture() == "DDD."
}

test "overlapping transfers that arrive in order leave nothing to send" {
  var ledger = Ledger.new(4)
  older = ledger.dirty_and_plan([0, 2])
  newer = ledger.dirty_and_plan([1, 2])
  expect ledger.report(older, :delivered) and ledger.picture() == ".uu."
  expect ledger.report(newer, :delivered) and ledger.is_up_to_date()
}

test "a transfer that was overtaken dirties only what was written after it was planned" {
  var ledger = Ledger.new(4)
  older = ledger.dirty_and_plan([0, 1, 2, 3])
  newer = ledger.dirty_and_plan([0, 2])
  expect ledger.report(newer, :delivered) and ledger.picture() == ".u.u"
  expect ledger.report(older, :delivered) and ledger.picture() == "D.D."
}

test "a failure doesn't dirty what a newer transfer is still bringing" {
  var ledger = Ledger.new(4)
  older = ledger.dirty_and_plan([0, 1])
  _ = ledger.dirty_and_plan([1])
  expect ledger.report(older, :failed) and ledger.picture() == "Du.."
}

test "a failure dirties what it bridged, even if an older transfer is waiting to be reported" {
  var ledger = Ledger.new(4)
  _ = ledger.dirty_and_plan([1, 3])
  expect ledger.report(ledger.dirty_and_plan([0, 2]), :failed) and ledger.picture() == "DDDu"
}

test "a transfer is reported on only once" {
  var ledger = Ledger.new(4)
  number = ledger.dirty_and_plan([0])
  expect ledger.report(number, :delivered)
  expect not ledger.report(number, each(Outcome.all)) and ledger.is_up_to_date()
}

test "a dirty position is counted once, however often it's dirtied" {
  var ledger = Ledger.new(6)
  number = ledger.dirty_and_plan([0, 2])
  expect ledger.dirty_count == 0
  for position in [1, 5, 1] { ledger.mark_dirty(position) }
  expect ledger.dirty_count == 2
  expect ledger.report(number, :failed) and ledger.picture() == "DDD..D" and ledger.dirty_count == 4
  ledger.mark_all_dirty()
  expect ledger.dirty_count == 6
}

test "what the mirror holds isn't dirty, and isn't counted" {
  var ledger = Ledger.new(5)
  for position in [0, 1, 3, 4] { ledger.mark_dirty(position) }
  ledger.mark_held(Range { start: 1, end: 4 })
  expect ledger.picture() == "D...D" and ledger.dirty_count == 2
  expect ledger.numbers_under_way().is_empty()
}

test "a transfer dirties what the mirror came to hold after it was planned, and no more" {
  var ledger = Ledger.new(5)
  number = ledger.dirty_and_plan([0, 2, 3])
  for position in [0, 1, 4] { ledger.mark_dirty(position) }
  ledger.mark_held(Range { start: 0, end: 5 })
  expect ledger.picture() == "..uu." and not ledger.is_up_to_date()
  (outcome, expected) = each((Outcome.delivered, "DD..."), (Outcome.failed, "DDDD."))
  expect ledger.report(number, outcome) and ledger.picture() == expected
}

test "numbers last for as long as the README says" { expect number_after((1 << 56) - 1) == 1 << 56 }
