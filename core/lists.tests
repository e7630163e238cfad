type ListNumber = Int where 0 <= it < 3
type Item = u32 where it < 6

// Each step puts an item in a list, or in none, and may then rotate that list to the item.
test "the lists agree with plain Lists" (steps: List<(Item, ListNumber?, Bool)>) {
  var lists = Lists(), model = List.filled(3, List<u32>())
  lists.grow_lists(3)
  lists.grow_items(6)
  for (item, target, rotates) in steps {
    source = model.find_where(items => items.has(item))
    match (source, target) {
      (some(from), some(to)) => lists.move(item, from, to)
      (some(from), none) => lists.remove(from, item)
      (none, some(to)) => lists.push(to, item)
      (none, none) => {}
    }

    for list in 0..3 {
      if target == list {
        model[list].push_unique(item)
      } else {
        model[list].retain(other => other != item)
      }

      if rotates and model[list].find(item) is some(at) {
        lists.rotate_to(list, item)
        model[list] = model[list][at..] + model[list][..at]
      }

      expect lists.items(list) == model[list]
    }
  }
}

test "growing keeps what's there, and never shrinks" {
  var lists = Lists()
  lists.grow_lists(2)
  lists.grow_items(2)
  lists.push(1, 1)
  count = each(0, 9)
  lists.grow_lists(count)
  lists.grow_items(count)
  expect lists.items(1) == [1] and lists.first(0) is none
}
