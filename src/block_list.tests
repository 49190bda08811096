type Change = insert | set | remove

test "it agrees with a plain list" (steps: List<(Change, u8)>, limit: u8) {
  var list = BlockList.new<Int>(Int(limit) % 4 + 1), plain = List<Int>()
  for item, (change, place) in List.filled(10, (Change.insert, u8(3))) + steps {
    if change is not :insert and plain.is_empty() { continue }

    at = Int(place) % (plain.size + Int(change is :insert))
    match change {
      :insert => {
        list.insert(at, item)
        plain.insert(at, item)
      }
      :set => {
        list.set(at, item)
        plain[at] = item
      }
      :remove => {
        list.remove(at)
        plain.remove(at)
      }
    }

    expect List.filled_by(list.size(), i => list.item(i)) == plain
  }
}
