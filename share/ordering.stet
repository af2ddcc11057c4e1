// Puts `id` just before another, or else last. Returns none if either isn't in the list.
pub fn moved(take ids: List<Text>, id: Text, before: Text?) -> List<Text>? {
  spec given = old ids
  claim if given.all_distinct(it => it) {
    (result is none)
      == (not given.has(id) or (before is some(next) and (next == id or not given.has(next))))
  }

  claim if result is some(order) { is_permutation(order, given) }
  claim if result is some(order) {
    any at, it in order { it == id and order.get(at + 1) == before }
  }

  claim if result is some(order) {
    every j, later in given {
      every i in 0..j {
        given[i] == id or later == id or comes_before(order, given[i], later)
      }
    }
  }

  origin = try ids.find(id)
  _ = ids.remove(origin)
  position = if before is some(next) { try ids.find(next) } else { ids.size }
  ids.insert(position, id)
  prove every i, it in given { i == origin or ids.get(shifted(i, origin, position)) == it }
  ids
}

pub spec fn comes_before(ids: [Text], one: Str, other: Str) -> Bool {
  any j, later in ids {
    later == other and any i in 0..j { ids[i] == one }
  }
}

// Where the item at `index` ends up, once another has been moved.
spec fn shifted(index: Int, origin: Int, position: Int) -> Int {
  closed_up = if index > origin { index - 1 } else { index }
  if closed_up >= position { closed_up + 1 } else { closed_up }
}

expect moved(["a", "b", "c"], "a", "c")?.join("") == "bac"
expect moved(["a", "b", "c"], "c", "a")?.join("") == "cab"
expect moved(["a", "b", "c"], "a", none)?.join("") == "bca"
expect moved(["a", "b"], "a", "a") is none and moved(["a", "b"], "z", none) is none
