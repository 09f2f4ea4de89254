part of notes

// Only one list of notes makes a given change to every group's bill.
internal proof fn changes_decide_the_notes(a: [Note], b: [Note]) {
  require are_in_order(a), are_in_order(b)
  require every group: Group { net_change(a, group) == net_change(b, group) }
  claim a == b

  // The two lists have the same notes, and there's only one way to put those in order.
  prove every note in a + b { a.has(note) and b.has(note) } by {
    // The same argument goes for each list.
    has_note_for_change(a, note)
    has_note_for_change(b, note)
  }

  same_members_sorted(a, b, (earlier, later) => earlier.group < later.group)
}

proof fn has_note_for_change(notes: [Note], note: Note) {
  require are_in_order(notes)
  claim notes.has(note) == (net_change(notes, note.group) == note.change())

  if notes.last() is some(last) {
    earlier = notes[..notes.size - 1]
    has_note_for_change(earlier, note)
    filter_none(earlier, each => each.group == last.group)
  }
}

// Adding up the balances of enough groups, each once, gives the total.
proof fn balances_add_up(balances: Balances, groups: [Group]) {
  require groups.all_distinct(group => group)
  require every group, _ in balances { groups.has(group) }
  claim groups.sum(group => balance(balances, group)) == balances.values().sum()

  present = groups.filter(group => balances.has(group))
  prove is_permutation(present, balances.keys())
  filter_sum(groups, group => balances.has(group), group => balance(balances, group).units)
  permutation_sum(present, balances.keys(), group => balance(balances, group).units)
}
