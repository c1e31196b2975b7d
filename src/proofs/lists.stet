// Lemmas about any list.

pub proof fn filter_is_slice<T: Exact>(items: [T], keep: fn(T) -> Bool, start: Int, end: Int) {
  require 0 <= start <= end <= items.size
  require every i, item in items { keep(item) == (start <= i < end) }

  claim identical(items.filter(keep), items[start..end])

  filter_none(items[..start], keep)
  filter_all(items[start..end], keep)
  filter_join(items[..start] + items[start..end], items[end..], keep)
}

pub proof fn keeps_rising<T: Exact>(items: [T], key: fn(T) -> Int) {
  require every i in 1..items.size { key(items[i - 1]) <= key(items[i]) }

  claim every j in 0..items.size {
    every i in 0..=j { key(items[i]) <= key(items[j]) }
  }

  if items.size > 1 { keeps_rising(items[..items.size - 1], key) }
}
