part of installation

internal proof fn filter_is_slice<T: Exact>(items: [T], keep: fn(T) -> Bool, start: Int, end: Int) {
  require 0 <= start <= end <= items.size
  require every i, item in items { keep(item) == (start <= i < end) }

  claim identical(items.filter(keep), items[start..end])

  filter_none(items[..start], keep)
  filter_all(items[start..end], keep)
  filter_none(items[end..], keep)
  filter_join(items[..start], items[start..end], keep)
  filter_join(items[..start] + items[start..end], items[end..], keep)
  prove identical(items, items[..start] + items[start..end] + items[end..])
}

// A meter that was in service has a mark in the period, and explains only readings that it can
// show.
proof fn has_marks(installation: Installation, readings: [Reading]) {
  require are_in_order(readings) and installation.overlaps(readings)

  spec record = installation.record(readings)
  spec served = installation.served(readings)

  claim record.marks.size > 0
  claim record.all_marks()
    == listed(installation.opening) + as_marks(served) + listed(installation.closing)
  claim if record.is_explained() {
    every reading in served { installation.meter.can_show(reading.value) }
  }

  prove record.all_marks()
    == listed(installation.opening) + as_marks(served) + listed(installation.closing)
  prove if record.is_explained() {
    every mark in record.all_marks() { mark.suits(record.meter) }
  }

  prove every i, reading in served {
    record.all_marks()[listed(installation.opening).size + i].value == reading.value
  }
}
