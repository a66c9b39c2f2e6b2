// Keeps a set of values under each key.

pub type Index<K: Key + Plain, V: Key + Plain> { sets: Map<K, Set<V>> }
  claim every _, set in @sets { not set.is_empty() }

pub fn Index.new() -> Index<K, V> {
  claim every key: K, value: V { not result.has(key, value) }

  Index { sets: Map() }
}

pub fn Index.has(self, key: K, value: V) -> Bool { @sets.get(key) is some(set) and set.has(value) }

// Returns how many values are under a key.
pub fn Index.count(self, key: K) -> Size {
  claim (result > 0) == any value: V { @has(key, value) }

  set = @sets.get(key) else return 0
  prove @has(key, set.key_at(0))
  set.size
}

// Says whether a key has any value but this one.
pub fn Index.has_other(self, key: K, value: V) -> Bool {
  claim result == any other: V { other != value and @has(key, other) }

  set = @sets.get(key) else return false
  prove @has(key, set.key_at(0))
  prove if set.size > 1 { @has(key, set.key_at(1)) and set.key_at(0) != set.key_at(1) }
  set.size > 1 or not set.has(value)
}

// Returns the values under a key, in no particular order.
pub fn Index.values(self, key: K) -> List<V> {
  claim every value: V { result.has(value) == @has(key, value) }
  claim result.all_distinct(value => value)

  set = @sets.get(key) else return []
  set.keys()
}

// Returns the keys that have any values.
pub fn Index.keys(self) -> List<K> {
  claim every key: K { result.has(key) == (@count(key) > 0) }
  claim result.all_distinct(key => key)

  @sets.keys()
}

pub fn Index.add(edit self, key: K, value: V) {
  claim every k: K, v: V {
    @has(k, v) == ((old self).has(k, v) or (k == key and v == value))
  }

  @sets.get_or_insert(key, Set()).add(value)
}

pub fn Index.remove(edit self, key: K, value: V) {
  claim every k: K, v: V {
    @has(k, v) == ((old self).has(k, v) and not (k == key and v == value))
  }

  edit set = @sets.get(key) else return
  set.swap_remove(value)
  if set.is_empty() { @sets.swap_remove(key) }
}
