// Returns the first key that an earlier item has too.
internal fn first_repeat<T, K: Key + Copy>(items: [T], key: pure fn(T) -> K) -> K? {
  claim (result is none) == every j in 0..items.size {
    every i in 0..j { key(items[i]) != key(items[j]) }
  }

  var seen = Set<K>()
  for at, item in items {
    invariant every other: K {
      seen.has(other) == any i in 0..at { key(items[i]) == other }
    }

    invariant every j in 0..at {
      every i in 0..j { key(items[i]) != key(items[j]) }
    }

    if not seen.add(key(item)) { return key(item) }
  }

  none
}
