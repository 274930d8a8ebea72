fn Beacons.get(self, name: Str) -> u32? {
  found = @find(name)
  if found.is_known { found.number } else { none }
}

fn expect_same_as_map(listed: [Text], others: [Text]) {
  var table = Beacons.new(), model = Map<Text, u32>()
  for name in listed {
    expect table.number(name) == model.get_or_insert(name, u32(model.size))
  }

  for name in listed + others { expect table.get(name) == model.get(name) }
  expect table.names == model.keys()
}

test "names are numbered and found as a Map would" (listed: List<Text>, others: List<Text>) {
  expect_same_as_map(listed + listed, others)
}

test "names that differ only in one byte, or in their length, are different" {
  var names = List<Text>()
  for size in 0..=longest_key + 2 {
    names.extend(["a".repeat(size), "\0".repeat(size)])
    for at in 0..size { names.push("a".repeat(at) + "b" + "a".repeat(size - at - 1)) }
  }

  expect_same_as_map(names, [])
  expect_same_as_map(names.filter(name => name.size % 2 == 0 and not name.has('b')), names)
}

test "names that all want one bucket are still found" {
  names = List.filled_by(4000, i => "{i}").filter(name => locate(Key.of(name), 64).0 == 0)
  expect names.size > 40
  expect_same_as_map(names[..30], names[30..])
}
