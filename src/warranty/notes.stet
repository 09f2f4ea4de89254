// The debit and credit notes that take the supplier from what it was billed to what it owes.
pub module

part proofs/notes

import ./groups { Group }
import ./shares { Cost, Money }

// The supplier pays a debit note, and gets a credit note's amount back.
pub type Kind = debit | credit
pub type Amount = Money where it > 0
pub data Note { group: Group, kind: Kind, amount: Amount }

// What this note adds to the supplier's bill, which is negative for a credit.
pub fn Note.change(self) -> Money {
  match @kind {
    :debit => @amount
    :credit => -@amount
  }
}

// An amount for each group. A group that's left out has nothing.
internal type Balances = Map<Group, Cost>

internal fn balance(balances: Balances, group: Group) -> Cost { balances.get(group) else 0 }

// Returns a note for each group whose balance differs, in order of market and month.
internal fn notes_between(billed: Balances, owed: Balances) -> List<Note> {
  claim every group: Group {
    balance(billed, group) + net_change(result, group) == balance(owed, group)
  }

  claim every note in result {
    balance(billed, note.group) + note.change() == balance(owed, note.group)
  }

  claim billed.values().sum() + net_total(result) == owed.values().sum()
  claim are_in_order(result)

  groups = Set.of(billed.keys() + owed.keys()).keys().sorted()
  prove groups.all_distinct(group => group)
  prove every j in 0..groups.size {
    every i in 0..j { groups[i] < groups[j] }
  }

  var notes = List<Note>()
  for at, group in groups {
    invariant every other: Group {
      net_change(notes, other)
        == if groups[..at].has(other) { balance(owed, other) - balance(billed, other) } else { 0 }
    }

    invariant net_total(notes)
      == groups[..at].sum(each => balance(owed, each))
        - groups[..at].sum(each => balance(billed, each))
    invariant are_in_order(notes)
    invariant every note in notes { groups[..at].has(note.group) }

    change = balance(owed, group) - balance(billed, group)
    if change == 0 { continue }
    notes.push(Note {
      group,
      kind: if change > 0 { :debit } else { :credit },
      amount: change.abs(),
    })
  }

  proof balances_add_up(billed, groups)
  proof balances_add_up(owed, groups)
  notes
}

// A group's debits less its credits.
pub spec fn net_change(notes: [Note], group: Group) -> Money {
  notes
    .filter(note => note.group == group)
    .sum(note => if note.kind is :debit { note.amount } else { -note.amount })
}

// All debits less all credits.
pub spec fn net_total(notes: [Note]) -> Money {
  notes.sum(note => if note.kind is :debit { note.amount } else { -note.amount })
}

// Whether the notes are in order of market and month, with no group twice.
pub spec fn are_in_order(notes: [Note]) -> Bool {
  every j in 0..notes.size {
    every i in 0..j { notes[i].group < notes[j].group }
  }
}
