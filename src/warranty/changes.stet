// The parts whose state differs between two settlements.
pub module

import ./groups { Name }
import ./sampling { Part, State }

// A state is none where the part is absent.
pub data PartChange { id: Name, before: State?, after: State? }

// Returns the changes in order of id. A new revision with the same finding isn't one.
internal fn between(earlier: [Part], next: [Part]) -> List<PartChange> {
  claim if earlier.all_distinct(part => part.id) and next.all_distinct(part => part.id) {
    are_changes(result, earlier, next)
  }

  was = states_by_id(earlier)
  now = states_by_id(next)
  ids = Set.of(was.keys() + now.keys()).keys().filter(id => was.get(id) != now.get(id)).sorted()
  prove every id: Name { ids.has(id) == (was.get(id) != now.get(id)) }

  ids.map(id => PartChange { id, before: was.get(id), after: now.get(id) })
}

internal fn states_by_id(parts: [Part]) -> Map<Name, State> {
  claim if parts.all_distinct(part => part.id) {
    every id: Name { result.get(id) == state_in(parts, id) }
  }

  var states = Map<Name, State>()
  for part in parts {
    if part.state is some(state) { states[part.id] = state }
  }

  states
}

// Whether these are just the parts whose state differs, each with both of its states.
pub spec fn are_changes(changed: [PartChange], earlier: [Part], next: [Part]) -> Bool {
  changed.all(part => {
    part.before == state_in(earlier, part.id)
      and part.after == state_in(next, part.id)
      and part.before != part.after
  })
    and every id: Name {
      state_in(earlier, id) == state_in(next, id) or changed.any(part => part.id == id)
    }
}

pub spec fn state_in(parts: [Part], id: Name) -> State? {
  parts.first_where(part => part.id == id)?.state
}
