// Why the search finds an order with no jump wherever there is one. It's Euler's argument: a drive
// leaves each state as often as it enters it, except at its two ends, and no reordering changes
// that.
part of chain

spec fn is_chain(entries: [Entry]) -> Bool {
  every at in 1..entries.size { entries[at - 1].state_after() == entries[at].state_before() }
}

spec fn is_trail(entries: [Entry], start: State) -> Bool {
  is_chain(entries) and (entries.is_empty() or entries[0].state_before() == start)
}

spec fn is_drive(order: [Entry], entries: [Entry], start: State) -> Bool {
  is_permutation(order, entries) and is_in_order(order) and is_trail(order, start)
}

spec fn can_drive(entries: [Entry], start: State) -> Bool {
  opaque
  any order: List<Entry> { is_drive(order, entries, start) }
}

spec fn is_whole_if_possible(chosen: [Entry], entries: [Entry]) -> Bool {
  every start: State {
    if can_drive(entries, start) { chosen.size == entries.size and is_chain(chosen) }
  }
}

spec fn reorders_start_of(chosen: [Entry], entries: [Entry]) -> Bool {
  chosen.size <= entries.size
    and is_permutation(chosen, entries[..chosen.size])
    and every at in 0..chosen.size { chosen[at].odometer == entries[at].odometer }
}

// The first `count` share a reading, and the others have a higher one.
spec fn ends_ties(entries: [Entry], count: Int) -> Bool {
  0 < count <= entries.size
    and (every at in 0..count { entries[at].odometer == entries[0].odometer })
    and (every at in count..entries.size { entries[at].odometer > entries[0].odometer })
}

spec fn leads_to_none(entries: [Entry], others: [Entry]) -> Bool {
  every entry in entries {
    every other in others { entry.state_after() != other.state_before() }
  }
}

// How many more of these leave the state than enter it.
spec fn surplus(entries: [Entry], state: State) -> Int { entries.sum(entry => exits(entry, state)) }

spec fn exits(entry: Entry, state: State) -> Int {
  Int(entry.state_before() == state) - Int(entry.state_after() == state)
}

spec fn is_balanced(entries: [Entry], start: State, end: State) -> Bool {
  every state: State {
    surplus(entries, state) == Int(start == state) - Int(end == state)
  }
}

proof fn trail_is_balanced(trail: List<Entry>, start: State) {
  require is_trail(trail, start)
  claim is_balanced(trail, start, end_of(trail, start))

  if not trail.is_empty() { trail_is_balanced(trail[..trail.size - 1], start) }
}

// Two trails with the same start and the same waypoints end in the same state.
proof fn ends_alike(trail: List<Entry>, other: List<Entry>, start: State) {
  require is_permutation(trail, other) and is_trail(trail, start) and is_trail(other, start)
  claim end_of(trail, start) == end_of(other, start)

  trail_is_balanced(trail, start)
  trail_is_balanced(other, start)
}

proof fn order_with_no_jump_can_be_driven(order: List<Entry>, entries: [Entry]) {
  require is_permutation(order, entries) and is_in_order(order) and has_no_jump(order)
  require every entry in entries { is_sighting(entry) }
  claim order.is_empty() or can_drive(entries, order[0].state_before())

  if not order.is_empty() { prove is_drive(order, entries, order[0].state_before()) }
}

// Any order by reading has the same ties at its front.
proof fn splits_alike(order: [Entry], entries: [Entry], count: Int) {
  require is_permutation(order, entries) and is_in_order(order) and is_in_order(entries)
  require ends_ties(entries, count)
  claim is_permutation(order[..count], entries[..count])
  claim is_permutation(order[count..], entries[count..])

  spec reading = entries[0].odometer
  permutation_sorted(
    order.map(it => Int(it.odometer)),
    entries.map(it => Int(it.odometer)),
    (a, b) => a < b,
  )

  filters_split(order, count, reading)
  filters_split(entries, count, reading)
}

proof fn filters_split(entries: [Entry], count: Int, reading: Int) {
  require ends_ties(entries, count) and entries[0].odometer == reading
  claim identical(entries.filter(it => it.odometer == reading), entries[..count])
  claim identical(entries.filter(it => it.odometer != reading), entries[count..])
}

proof fn starts_among_ties(entries: [Entry], count: Int, start: State) {
  require can_drive(entries, start) and is_in_order(entries) and ends_ties(entries, count)
  claim any entry in entries[..count] { entry.state_before() == start }
}

// The first reading can be driven, and whichever trail is taken through it, so can the rest.
proof fn drives_by_readings(entries: [Entry], count: Int, start: State, trail: List<Entry>) {
  require is_in_order(entries) and ends_ties(entries, count)

  spec is_taken = is_permutation(trail, entries[..count]) and is_trail(trail, start)
  spec goes_on = can_drive(entries[..count], start)
    and if is_taken { can_drive(entries[count..], end_of(trail, start)) }
  claim if can_drive(entries, start) { goes_on }

  prove every order: List<Entry> {
    if is_drive(order, entries, start) { goes_on }
  } by {
    splits_alike(order, entries, count)
    if is_taken {
      ends_alike(trail, order[..count], start)
      prove is_drive(order[count..], entries[count..], end_of(trail, start))
    }
  }
}

// The truck can only be stranded where the part that's put off begins, so what's left is all loops.
// If it's stranded at the start, nothing is left.
proof fn when_stranded(
  all: [Entry],
  start: State,
  path: List<Entry>,
  put_off: List<Entry>,
  left: List<Entry>,
) {
  spec here = end_of(path, start)

  require is_permutation(path + put_off + left, all) and is_trail(path, start)
  require leads_to_none(put_off, left) and every entry in left { entry.state_before() != here }
  require if can_drive(all, start) and not put_off.is_empty() {
    is_balanced(left, here, put_off[0].state_before())
  }

  spec is_sound = is_trail(put_off.first_items(1), here)
    and is_balanced(left, here, here)
    and if path.is_empty() { left.is_empty() }
  claim if can_drive(all, start) { is_sound }

  prove surplus(left, here) <= 0
  prove every order: List<Entry> {
    if is_drive(order, all, start) { is_sound }
  } by {
    if put_off.is_empty() { rest_is_balanced(order, start, path, left) }
    if path.is_empty() { nothing_is_left(order, start, put_off, left) }
  }
}

proof fn rest_is_balanced(whole: List<Entry>, start: State, path: List<Entry>, left: [Entry]) {
  require is_permutation(path + left, whole) and is_trail(whole, start) and is_trail(path, start)
  claim is_balanced(left, end_of(path, start), end_of(whole, start))

  trail_is_balanced(whole, start)
  trail_is_balanced(path, start)
}

// A trail can't get to a waypoint that neither its start nor any of the others leads to.
proof fn nothing_is_left(trail: [Entry], start: State, reached: [Entry], left: [Entry]) {
  require is_permutation(reached + left, trail) and is_trail(trail, start)
  require leads_to_none(reached, left) and every entry in left { entry.state_before() != start }
  claim left.is_empty()

  prove every at in 0..trail.size { not left.has(trail[at]) }
}
