// Why what a ledger says of numbers is true of tickets. None of this is compiled.
part of dirtyarray

proof fn idle_means_no_numbers<T: Owned + Copy + Equal>(array: DirtyArray<T>, mirror: MirrorId) {
  claim every number: Size {
    array.is_under_way(Ticket { mirror, number })
      == (array.mirrors.get(mirror) is some(found) and found.ledger.under_way.has(number))
  }
}
