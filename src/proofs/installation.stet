part of installation

// A meter that was in service has a mark in the period, and explains only readings that it can
// show.
internal proof fn has_marks(installation: Installation, readings: [Reading]) {
  require are_in_order(readings) and installation.overlaps(readings)

  spec record = installation.record(readings)
  spec served = installation.served(readings)

  claim record.marks.size > 0
  claim record.all_marks()
    == listed(installation.opening) + as_marks(served) + listed(installation.closing)
  claim if record.is_explained() {
    every reading in served { installation.meter.can_show(reading.value) }
  }

  prove if record.is_explained() {
    every mark in record.all_marks() { mark.suits(record.meter) }
  }
}
