import rolling { Counter, Usage }
import ./helpers { at, dial, hours, replaced, replacement }

fn idle(name: Str, start: Int, end: Int) -> Usage {
  Counter(name, dial).between(at(start, 0), at(end, 0))
}

test "a usage covers its first reading to its last, whatever replacements it knows of" {
  kiln = replaced(Counter("kiln", dial), [-1, 2, 9].map(n => replacement(n, 0)))
  expect kiln.between(at(0, 0), at(4, 0)).coverage() == hours(0, 4)
  expect kiln.across([at(3, 0)]).coverage() == hours(3, 3)
}

test "a sum covers the moments that its counters share" {
  kiln = idle("kiln", 0, 4)
  expect kiln.add(idle("oven", 1, 7)).coverage() == hours(1, 4)
  expect kiln.add(idle("oven", 1, 2)).coverage() == hours(1, 2)
  expect kiln.add(idle("oven", 4, 7)).coverage() == hours(4, 4)
}

test "nothing is covered without a counter, or without a shared moment" {
  expect Usage.zero().coverage() is none

  apart = idle("kiln", 0, 4).add(idle("oven", 5, 7))
  expect apart.coverage() is none
  expect apart.add(idle("lamp", 0, 7)).coverage() is none
}
