// The proof that a name is found if and only if it was added.
part of beacons

spec fn Bucket.has_distinct_tags(self) -> Bool {
  every k in 0..3 {
    every j in 0..k { @tags[k] == 0 or @tags[k] != @tags[j] }
  }
}

// The table has the first `count` names, and nothing else.
spec fn has_filed(
  buckets: [Bucket],
  spilled: Map<Text, u32>,
  names: [Text],
  keys: [Key],
  count: Int,
) -> Bool {
  0 < buckets.size <= 1 << 48
    and count <= min(names.size, keys.size)
    and (every bucket in buckets {
      bucket.has_distinct_tags()
        and every k in 0..3 { bucket.tags[k] == 0 or bucket.numbers[k] < count }
    })
    and (every name, number in spilled { number < count and names[number] == name })
    and every number in 0..count {
      is_in_bucket(buckets, keys[number], number)
        or (spilled.has(names[number])
          and (keys[number] == no_key or buckets[locate(keys[number], buckets.size).0].has_spilled))
    }
}

spec fn is_in_bucket(buckets: [Bucket], key: Key, number: Int) -> Bool {
  require 0 < buckets.size <= 1 << 48

  (at, tag) = locate(key, buckets.size)
  key != no_key and any k in 0..3 {
    buckets[at].tags[k] == tag and buckets[at].numbers[k] == number
  }
}

// A key's words cover every byte of its name.
proof fn key_names_one(a: Str, b: Str) {
  require a.size <= longest_key, Key.of(a) == key_to_keep(b)
  claim a == b

  // The middle word covers whatever the first and last leave between them.
  if a.size >= 8 {
    middle = (a.size - 8) / 2
    loads_same(a.bytes, 0, b.bytes, 0)
    loads_same(a.bytes, middle, b.bytes, middle)
    loads_same(a.bytes, a.size - 8, b.bytes, a.size - 8)
  }
}
