// Puts `id` just before another, or else last. Returns none if either isn't in the list.
pub fn moved(take ids: List<Text>, id: Text, before: Text?) -> List<Text>? {
  _ = ids.remove(try ids.find(id))
  position = if before is some(next) { try ids.find(next) } else { ids.size }
  ids.insert(position, id)
  ids
}

expect moved(["a", "b", "c"], "a", "c")?.join("") == "bac"
expect moved(["a", "b", "c"], "c", "a")?.join("") == "cab"
expect moved(["a", "b", "c"], "a", none)?.join("") == "bca"
expect moved(["a", "b"], "a", "a") is none and moved(["a", "b"], "z", none) is none
