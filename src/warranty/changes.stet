// The parts whose state differs between two settlements.
pub module

import ./groups { Name }
import ./sampling { Part, State }

// A state is none where the part is absent.
pub data PartChange { id: Name, before: State?, after: State? }

// Returns the changes in order of id. A new revision with the same finding isn't one.
internal fn between(earlier: [Part], next: [Part]) -> List<PartChange> {
  was = states_by_id(earlier)
  now = states_by_id(next)
  Set.of(was.keys() + now.keys())
    .keys()
    .filter(id => was.get(id) != now.get(id))
    .sorted()
    .map(id => PartChange { id, before: was.get(id), after: now.get(id) })
}

internal fn states_by_id(parts: [Part]) -> Map<Name, State> {
  var states = Map<Name, State>()
  for part in parts {
    if part.state is some(state) { states[part.id] = state }
  }

  states
}
