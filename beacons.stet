// Numbers the survey's beacons, and finds them by name.
//
// A scan mixes known and unknown names in no order, so a lookup doesn't branch on which it has. A
// name that's long, or has no room in its bucket, goes in an ordinary Map. So names that were
// chosen to collide are only as slow as that is.
part proofs/beacons

import ./survey { count_of, max_count }

const longest_key = 24

// A name of up to `longest_key` bytes, as three words that may overlap.
data Key { first: u64, middle: u64, last: u64, size: Int }

const no_key = Key { first: 0, middle: 0, last: 0, size: -1 }

// A bucket's tags differ from each other, and 0 marks a free place.
data Bucket {
  numbers: [u32; 3] = [u32(0); 3],
  tags: [u8; 3] = [u8(0); 3],
  has_spilled: Bool = false,
}

pub type Beacons {
  pub readonly names: List<Text>,
  keys: List<Key>,  // One for each name, and then `no_key`
  buckets: List<Bucket>,
  spilled: Map<Text, u32>,
}
  claim @keys.size == @names.size + 1 and @keys[@names.size] == no_key
  claim every number, name in @names { @keys[number] == key_to_keep(name) }
  claim @names.all_distinct(name => name) and @names.size <= max_count
  claim has_filed(@buckets, @spilled, @names, @keys, @names.size)

pub fn Beacons.new() -> Beacons {
  claim result.names.is_empty()

  Beacons { names: [], keys: [no_key], buckets: [Bucket {}], spilled: Map() }
}

// The number means nothing unless the name is known.
pub data Lookup { number: u32, is_known: Bool }

pub inline fn Beacons.find(self, name: Str) -> Lookup {
  claim if result.is_known {
    result.number < @names.size and @names[result.number] == name
  } else {
    every known in @names { known != name }
  }

  if name.size > longest_key { return @find_spilled(name) }
  key = Key.of(name)
  (at, tag) = locate(key, @buckets.size)
  bucket = @buckets[at]

  // With no such tag, this is beacon 0, whose key is in the cache where a random one might not be.
  number = bucket.number_with(tag)
  proof if number < @names.size and @keys[number] == key { key_names_one(name, @names[number]) }
  is_known = key.matches(@keys[number])
  if bucket.has_spilled & (not is_known) {
    @find_spilled(name)
  } else {
    Lookup { number, is_known }
  }
}

inline fn Bucket.number_with(self, tag: u8) -> u32 {
  proved require @has_distinct_tags() and tag != 0
  claim every k in 0..3 { @tags[k] != tag or result == @numbers[k] }
  claim @tags.has(tag) or result == 0

  var number: u32 = 0
  for k in 0..3 { number |= @numbers[k] * u32(Int(@tags[k] == tag)) }

  number
}

fn Beacons.find_spilled(self, name: Str) -> Lookup {
  number = @spilled.get(name) else return Lookup { number: 0, is_known: false }
  Lookup { number, is_known: true }
}

// Returns a name's number, and gives it the next one if it's new.
pub inline fn Beacons.number(edit self, name: Str) -> u32 {
  claim result < @names.size and @names[result] == name
  claim @names == old @names or (@names == old @names + [name] and result == old @names.size)

  found = @find(name)
  if found.is_known { found.number } else { @add(name) }
}

fn Beacons.add(edit self, name: Str) -> u32 {
  proved require every known in @names { known != name }
  claim @names == old @names + [name] and result == old @names.size

  number = count_of(@names.size + 1) - 1
  @names.push(name)
  @keys.insert(number, key_to_keep(name))
  if @names.size <= @buckets.size {
    file(edit @buckets, edit @spilled, @names, @keys, number)
  } else {
    (@buckets, @spilled) = (List.filled(2 * @buckets.size, Bucket {}), Map())
    for each in 0..@names.size {
      invariant has_filed(@buckets, @spilled, @names, @keys, each)

      file(edit @buckets, edit @spilled, @names, @keys, u32(each))
    }
  }

  number
}

pub fn Beacons.shrink_to_fit(edit self) {
  @names.shrink_to_fit()
  @keys.shrink_to_fit()
}

fn key_to_keep(name: Str) -> Key {
  if name.size > longest_key { no_key } else { Key.of(name) }
}

fn file(
  edit buckets: [Bucket],
  edit spilled: Map<Text, u32>,
  names: [Text],
  keys: [Key],
  number: u32,
) {
  proved require number < names.size and names.all_distinct(name => name)
  proved require has_filed(buckets, spilled, names, keys, number)
  claim has_filed(buckets, spilled, names, keys, number + 1)

  if keys[number] != no_key {
    (at, tag) = locate(keys[number], buckets.size)
    edit bucket = buckets[at]
    if not bucket.tags.has(tag) and bucket.tags.find(0) is some(free) {
      (bucket.numbers[free], bucket.tags[free]) = (number, tag)
      return
    }

    bucket.has_spilled = true
  }

  spilled[names[number]] = number
}

// Returns a key's bucket and tag.
inline fn locate(key: Key, bucket_count: Size) -> (Size, u8) {
  require bucket_count > 0
  claim result.0 < bucket_count and result.1 != 0

  hash = mix(
    mix(key.first ^ 0x9e37_79b9_7f4a_7c15, key.last ^ 0xd1b5_4a32_d192_ed03)
      +% key.middle
      +% u64.wrap(key.size),
    0xbf58_476d_1ce4_e5b9,
  )
  (Size(hash >> 8) & (bucket_count - 1), max(u8.wrap(hash), 1))
}

inline fn mix(a: u64, b: u64) -> u64 { a.mul_high(b) ^ (a *% b) }

inline fn Key.of(name: Str) -> Key {
  require name.size <= longest_key

  (bytes, size) = (name.bytes, name.size)
  if size < 8 {
    return Key { first: bytes.load_le64_padded(), middle: 0, last: 0, size }
  }

  Key {
    first: bytes.load_le64(0),
    middle: bytes.load_le64((size - 8) / 2),
    last: bytes.load_le64(size - 8),
    size,
  }
}

inline fn Key.matches(self, other: Key) -> Bool {
  claim result == (self == other)

  (@first ^ other.first)
      | (@middle ^ other.middle)
      | (@last ^ other.last)
      | u64.wrap(@size ^ other.size)
    == 0
}
