// Puts the items in the order that a search found, which lists their indexes. It sorts instead of
// picking them out, so that no mistake in a search can lose an item or repeat one.
pub fn arranged<T: Copy + Owned + Equal>(items: [T], order: [Size]) -> List<T> {
  require order.size == items.size
  claim is_permutation(result, items)

  var ranks = List.filled(items.size, 0)
  for rank, index in order { ranks[index] = rank }
  ranked = List.filled_by(items.size, index => (ranks[index], items[index]))
  ranked.sorted_by(pair => pair.0).map(pair => pair.1)
}

expect arranged([10, 20, 30], [2, 0, 1]) == [30, 10, 20]
