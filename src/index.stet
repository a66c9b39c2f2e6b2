// Keeps a set of values under each key.

pub type Index<K: Key + Plain, V: Key + Plain> { sets: Map<K, Set<V>> }

pub fn Index.new() -> Index<K, V> { Index { sets: Map() } }

pub fn Index.has(self, key: K, value: V) -> Bool { @sets.get(key) is some(set) and set.has(value) }

// Returns how many values are under a key.
pub fn Index.count(self, key: K) -> Size { @sets.get(key)?.size else 0 }

// Returns the values under a key, in no particular order.
pub fn Index.values(self, key: K) -> List<V> {
  set = @sets.get(key) else return []
  set.keys()
}

// Returns the keys that have any values.
pub fn Index.keys(self) -> List<K> { @sets.keys() }

pub fn Index.add(edit self, key: K, value: V) { @sets.get_or_insert(key, Set()).add(value) }

pub fn Index.remove(edit self, key: K, value: V) {
  edit set = @sets.get(key) else return
  set.swap_remove(value)
  if set.is_empty() { @sets.swap_remove(key) }
}
