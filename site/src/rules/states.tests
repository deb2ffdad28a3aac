// Everything that names this state: its code, and each start of its whole name.
fn names_of(state: State) -> List<Text> {
  starts = List.filled_by(state.label.size + 1, size => state.label[..size].trim().lower_ascii())
  starts + [state.code.lower_ascii()]
}

test "any piece of any name offers just the states that it names, and is taken for no other" {
  set_time_limit(120s)  // It searches the states for each piece of the name.
  names = Map.of(State.all, state => (state, names_of(state)))
  label = State.all[each(0..State.all.size)].label
  for from in 0..label.size {
    for to in from + 1..=label.size {
      typed = label[from..to]
      named = State.all.filter(state => names[state].has(typed.trim().lower_ascii()))
      by_code = named.first_where(state => state.code == typed.trim().upper_ascii())
      expect (typed, Set.of(matching(typed))) == (typed, Set.of(named))
      expect read(typed) == if named.size == 1 { named.first() } else { by_code }
    }
  }
}
