// The terms for what the array knows of each mirror. A user's claims can name the `pub` ones.
part of dirtyarray

internal spec fn DirtyArray.has_mirror(self, mirror: MirrorId) -> Bool { @mirrors.has(mirror) }

pub spec fn DirtyArray.costs_of(self, mirror: MirrorId) -> Costs? { @mirrors.get(mirror)?.costs }

pub spec fn DirtyArray.is_dirty(self, mirror: MirrorId, position: Int) -> Bool {
  @mirrors.get(mirror) is some(found) and found.ledger.dirty.has(position)
}

spec fn DirtyArray.has_any_dirty(self, mirror: MirrorId) -> Bool {
  any position in 0..@items.size { @is_dirty(mirror, position) }
}

pub spec fn DirtyArray.is_clean(self, mirror: MirrorId, position: Int) -> Bool {
  @mirrors.get(mirror) is some(found) and found.ledger.is_clean(position)
}

pub spec fn DirtyArray.resume_point(self, mirror: MirrorId) -> Int {
  @mirrors.get(mirror)?.ledger.resume_point else 0
}

spec fn DirtyArray.count_dirty(self, mirror: MirrorId) -> Int {
  found = @mirrors.get(mirror) else return 0
  ledger.count_below(found.ledger.dirty, @items.size)
}

spec fn DirtyArray.differs_only_in(self, mirror: MirrorId, before: DirtyArray<T>) -> Bool {
  identical(@items, before.items) and every other: MirrorId {
    other == mirror or identical(@mirrors.get(other), before.mirrors.get(other))
  }
}
