// Returns the first key that an earlier item has too.
internal fn first_repeat<T, K: Key + Copy>(items: [T], key: pure fn(T) -> K) -> K? {
  claim (result is none) == items.all_distinct(key)
  claim if result is some(repeated) { items.count(item => key(item) == repeated) > 1 }
  claim if result is none {
    every other: K { items.count(item => key(item) == other) <= 1 }
  }

  var seen = Set<K>()
  seen.reserve(items.size)
  for at, item in items {
    invariant every other: K {
      seen.has(other) == any i in 0..at { key(items[i]) == other }
    }

    invariant items[..at].all_distinct(key)

    if not seen.add(key(item)) { return key(item) }
  }

  none
}
