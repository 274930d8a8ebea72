// Facts about sums.

// A sum can be taken over just some of a list's items, in any order, if the rest add nothing.
pub proof fn over_some<T: Exact>(items: [T], picked: [u32], f: fn(T) -> Int) {
  require picked.all_distinct(i => i), every i in picked { i < items.size }
  require every i, item in items {
    f(item) == 0 or any j in picked { j == i }
  }

  claim picked.sum(i => term_at(items, i, f)) == items.sum(f)

  over_picked(items, picked, f)
}

pub spec fn term_at<T: Exact>(items: [T], i: Int, f: fn(T) -> Int) -> Int {
  if 0 <= i < items.size { f(items[i]) } else { 0 }
}

spec fn picked_term<T: Exact>(items: [T], picked: [u32], i: Int, f: fn(T) -> Int) -> Int {
  if any j in picked { j == i } { term_at(items, i, f) } else { 0 }
}

proof fn over_picked<T: Exact>(items: [T], picked: [u32], f: fn(T) -> Int) {
  require picked.all_distinct(i => i), every i in picked { i < items.size }

  spec all = range_list(0, items.size)
  claim picked.sum(i => term_at(items, i, f)) == all.sum(i => picked_term(items, picked, i, f))

  if picked.last() is some(last) {
    before = picked[..picked.size - 1]
    over_picked(items, before, f)
    sum_differs_at(
      all,
      last,
      i => picked_term(items, picked, i, f),
      i => picked_term(items, before, i, f),
    )
  }
}

// The same, where `copies` has something in place of each picked item that counts as much.
pub proof fn over_copies<T: Exact, U: Exact>(
  items: [T],
  picked: [u32],
  f: fn(T) -> Int,
  copies: [U],
  g: fn(U) -> Int,
) {
  require picked.all_distinct(i => i), every i in picked { i < items.size }
  require every i, item in items {
    f(item) == 0 or any j in picked { j == i }
  }

  require copies.size == picked.size, every j, each in copies { g(each) == f(items[picked[j]]) }
  claim copies.sum(g) == items.sum(f)

  over_some(items, picked, f)
}
