type Small = Int where 0 <= it <= 2
type Step = add(Small, Small) | remove(Small, Small)

test "an index agrees with a list of pairs" (steps: List<Step>) {
  var index = Index<Int, Int>.new(), model = List<(Int, Int)>()
  for step in steps {
    match step {
      :add(key, value) => {
        index.add(key, value)
        model.push_unique((key, value))
      }
      :remove(key, value) => {
        index.remove(key, value)
        model.retain(entry => entry != (key, value))
      }
    }

    for key in 0..3 {
      values = model.filter(entry => entry.0 == key).map(entry => entry.1).sorted()
      expect index.values(key).sorted() == values
      expect index.count(key) == values.size
      expect index.keys().has(key) == not values.is_empty()
      for value in 0..3 {
        expect index.has(key, value) == values.has(value)
        expect index.has_other(key, value) == values.any(other => other != value)
      }
    }
  }
}
