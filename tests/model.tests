// Compares the package with a model that moves a tiny meter's wheel a notch at a time, in every way
// that its limits allow, and keeps the ways that show what was seen.

import rolling {
  Amount, Bounds, Counter, Explanation, Meter, Rate, Reading, Replacement, Unexplained, Usage,
  Verdict,
}
import ./helpers { expect_extends_as_joined }

type Small = Int where 0 <= it <= 3
type Positive = Int where 1 <= it <= 4

// The wheel moves up to `speed` notches a second, and the meter ticks once in `notches`.
data Machine { capacity: Positive, speed: Small, notches: Positive, can_reset: Bool }

type Sight = reading(Small) | replacement(Small?, Small?, Machine)
data Event { wait: Small, sight: Sight }

// An opening or a closing value from outside the period, and how far outside it is.
data Edge { wait: Small, value: Small? }

data Story {
  machine: Machine,
  opening: Edge? = none,
  first: Small,
  middle: List<Event>,
  wait: Small,
  last: Small,
  closing: Edge? = none,
} where middle.size <= 4

// What happened in one interval, or in one period.
data Outcome { amount: Int = 0, rollovers: Int = 0, was_reset: Bool = false }

// One way that things may have gone. Only one stretch is watched at a time, to keep these few.
data World {
  value: Int,
  notch: Int,
  total: Int = 0,
  has_rolled_over: Bool = false,
  watched: Outcome = Outcome {},
}

// The events after the first reading, with each value brought into its meter's range. A
// replacement waits at least a second, since a reading at that moment would be of the new meter.
fn Story.events(self) -> List<Event> {
  var events = List<Event>(), capacity = @machine.capacity
  for event in @middle + [Event { wait: @wait, sight: :reading(@last) }] {
    match event.sight {
      :reading(value) => events.push(Event { ..event, sight: :reading(value % capacity) })
      :replacement(closing, opening, next) => {
        sight = Sight.replacement(
          closing.map(value => value % capacity),
          opening.map(value => value % next.capacity),
          next,
        )

        events.push(Event { wait: max(event.wait, 1), sight })
        capacity = next.capacity
      }
    }
  }

  events
}

fn Story.worlds(self, watched_event: Int? = none) -> List<World> {
  @worlds_watching((event, _) => event == watched_event)
}

// `is_watched` is asked about each second, and is also told which event that second leads up to.
fn Story.worlds_watching(self, is_watched: fn(Int, Int) -> Bool) -> List<World> {
  var machine = @machine, second = 0
  var worlds = showing(@worlds_at_start(), @first % machine.capacity)
  for i, event in @events() {
    for _ in 0..event.wait {
      worlds = waited(worlds, machine, 1, is_watched(i, second))
      second += 1
    }

    match event.sight {
      :reading(value) => worlds = showing(worlds, value)
      :replacement(closing, opening, next) => {
        worlds = install(showing(worlds, closing), next, opening)
        machine = next
      }
    }
  }

  worlds.filter(world => @can_close(world, machine))
}

// Whether the wheel can go on from the end of the period to show the closing value.
fn Story.can_close(self, world: World, machine: Machine) -> Bool {
  edge = @closing else return true
  not showing(waited([world], machine, max(edge.wait, 1)), edge.shown_by(machine)).is_empty()
}

// Only the wheel's position carries over from before the period.
fn Story.worlds_at_start(self) -> List<World> {
  edge = @opening else Edge { wait: 0, value: none }
  opened = install([World { value: 0, notch: 0 }], @machine, edge.shown_by(@machine))
  waited(opened, @machine, edge.wait).map(world => World { value: world.value, notch: world.notch })
}

fn Edge.shown_by(self, machine: Machine) -> Int? { @value.map(value => value % machine.capacity) }

fn waited(
  before: [World],
  machine: Machine,
  seconds: Int,
  is_watched: Bool = false,
) -> List<World> {
  if seconds == 0 { return before }

  var worlds = maybe_reset(before, machine, is_watched)
  for _ in 0..seconds * machine.speed {
    moved = worlds + worlds.map(world => world.moved(machine, is_watched))
    worlds = maybe_reset(moved, machine, is_watched)
  }

  worlds
}

fn showing(worlds: [World], value: Int?) -> List<World> {
  worlds.filter(world => value is none or value == world.value)
}

fn install(worlds: [World], machine: Machine, opening: Int?) -> List<World> {
  var next = Set<World>()
  for world in worlds {
    for value in 0..machine.capacity {
      for notch in 0..machine.notches { next.add(World { ..world, value, notch }) }
    }
  }

  showing(next.keys(), opening)
}

fn World.moved(self, machine: Machine, is_watched: Bool) -> World {
  var next = World { ..self, notch: (@notch + 1) % machine.notches }
  if next.notch > 0 { return next }

  next.value = (@value + 1) % machine.capacity
  next.total += 1
  if is_watched { next.watched.amount += 1 }
  if next.value > 0 { return next }

  next.has_rolled_over = true
  if is_watched { next.watched.rollovers += 1 }
  next
}

fn maybe_reset(worlds: [World], machine: Machine, is_watched: Bool) -> List<World> {
  var next = Set.of(worlds)
  for world in worlds {
    watched = Outcome { ..world.watched, was_reset: world.watched.was_reset or is_watched }
    if machine.can_reset { next.add(World { ..world, value: 0, watched }) }
  }

  next.keys()
}

fn span(amounts: [Int]) -> Bounds? { Bounds { least: try amounts.min(), most: try amounts.max() } }

fn verdict(worlds: [World]) -> Verdict {
  if worlds.all(world => world.has_rolled_over) { return :certain }
  if worlds.any(world => world.has_rolled_over) { :possible } else { :ruled_out }
}

fn explanations(outcomes: [Outcome]) -> List<Explanation> {
  plain = outcomes.filter(outcome => not outcome.was_reset and outcome.rollovers == 0)
  rolled = outcomes.filter(outcome => not outcome.was_reset and outcome.rollovers > 0)
  reset = outcomes.filter(outcome => outcome.was_reset)
  [plain, rolled, reset].filter_map(group => {
    busiest = try group.max_by(outcome => outcome.rollovers)
    amount = try span(group.map(outcome => outcome.amount))
    if busiest.was_reset { return Explanation { cause: :reset, amount } }
    if busiest.rollovers == 0 { return Explanation { cause: :counted_up, amount } }
    Explanation { cause: :rolled_over(busiest.rollovers), amount }
  })
}

fn Machine.meter(self) -> Meter {
  Meter {
    capacity: @capacity,
    max_rate: Rate { amount: @speed, per: 1s * @notches },
    can_reset: @can_reset,
  }
}

// The story as the package is told it.
fn Story.told(self) -> (Counter, List<Reading>) {
  var counter = Counter("tiny", @machine.meter()), at = Moment.epoch(), machine = @machine
  if @opening is some(edge) {
    counter.replace(Replacement { at: at - 1s * edge.wait, opening: edge.shown_by(@machine) })
  }

  var readings: List<Reading> = [Reading { at, value: @first % @machine.capacity }]
  for event in @events() {
    at += 1s * event.wait
    match event.sight {
      :reading(value) => readings.push(Reading { at, value })
      :replacement(closing, opening, next) => {
        counter.replace(Replacement { at, closing, opening, meter: next.meter() })
        machine = next
      }
    }
  }

  if @closing is some(edge) {
    counter.replace(Replacement {
      at: at + 1s * max(edge.wait, 1),
      closing: edge.shown_by(machine),
    })
  }

  (counter, readings)
}

fn expect_as_modeled(story: Story) {
  (counter, readings) = story.told()
  worlds = story.worlds()
  if worlds.is_empty() {
    expect counter.across(readings) fails Unexplained { problem: :too_fast(_), .. }
    return
  }

  usage = counter.across(readings)
  expect usage.bounds() == span(worlds.map(world => world.total))
  expect usage.rollover() == verdict(worlds)

  intervals = usage.intervals().filter(interval => interval.explanations[0].cause != :replaced)
  expect intervals.size == story.events().size
  for i, interval in intervals {
    expect interval.explanations == explanations(story.worlds(i).map(world => world.watched))
  }
}

// Cuts the story at each reading in turn. Where both halves are explained, their join is the usage
// across all the readings, or is refused with the same report.
fn expect_joins_as_modeled(story: Story) {
  (counter, readings) = story.told()
  is_explained = not story.worlds().is_empty()
  for seam in 0..readings.size {
    earlier = counter.across(readings[..=seam]) catch _ { continue }
    later = counter.across(readings[seam..]) catch _ { continue }
    if is_explained {
      expect earlier.join(later) == counter.across(readings)
    } else {
      expect earlier.join(later) fails Unexplained { counter: "tiny", problem }
        and problem == counter.problems(readings)[0]
    }

    expect_extends_as_joined(earlier, later)
  }
}

// Holds back each inner reading in turn. Where the others are explained, narrowing by it gives the
// usage across all the readings, or is refused with the same report.
fn expect_narrows_as_modeled(story: Story) {
  (counter, readings) = story.told()
  is_explained = not story.worlds().is_empty()
  for held in 1..readings.size - 1 {
    others = readings[..held] + readings[held + 1..]
    usage = counter.across(others) catch _ { continue }
    extra = readings[held]
    if is_explained {
      expect usage.narrow("tiny", extra) == counter.across(readings)
    } else {
      // An extra reading goes after any others at its moment.
      in_order = (others + [extra]).sorted_by(reading => reading.at)
      expect usage.narrow("tiny", extra) fails Unexplained { counter: "tiny", problem }
        and problem == counter.problems(in_order)[0]
    }
  }
}

fn Story.seconds(self) -> Int { @events().sum(event => event.wait) }

// The periods that start and end on a whole second.
fn Story.periods(self) -> List<(Int, Int)> {
  var periods = List<(Int, Int)>()
  for end in 0..=@seconds() {
    for start in 0..=end { periods.push((start, end)) }
  }

  periods
}

fn used(usage: Usage, start: Int, end: Int) -> Amount {
  usage.during(Moment.from_seconds(start), Moment.from_seconds(end)).total
}

// The estimated running total at each second of the story, straight from its definition.
fn Story.running_totals(self) -> List<Int> {
  var totals: List<Int> = [0], machine = @machine, marks = List<Int>(), start = 0
  for i, event in @events() {
    rise = @worlds(i).map(world => world.watched.amount).min() else panic("nothing fits")
    spread(edit totals, rise, event.wait)
    marks.push(totals.size - 1)
    if event.sight is :replacement(_, _, next) {
      raise(edit totals, start, marks, machine)
      (machine, marks, start) = (next, [], totals.size - 1)
    }
  }

  if @closing is some(edge) {
    spread(edit totals, @least_to_close(edge, machine), max(edge.wait, 1))
    marks.push(totals.size - 1)
  }

  raise(edit totals, start, marks, machine)
  totals
}

fn Story.least_to_close(self, edge: Edge, machine: Machine) -> Int {
  after = waited(@worlds(), machine, max(edge.wait, 1), is_watched: true)
  amounts = showing(after, edge.shown_by(machine)).map(world => world.watched.amount)
  amounts.min() else panic("nothing fits")
}

fn spread(edit totals: List<Int>, rise: Int, seconds: Int) {
  before = totals[totals.size - 1]
  for second in 1..=seconds { totals.push(before + rise * second / seconds) }
}

// Raises one meter's totals until it can get from each to those at its later marks.
fn raise(edit totals: List<Int>, start: Int, marks: [Int], machine: Machine) {
  for mark in marks {
    for second in start..mark {
      allowed = ((mark - second) * machine.speed).ceil_div(machine.notches)
      while totals[mark] - totals[second] > allowed { totals[second] += 1 }
    }
  }
}

fn expect_periods_as_modeled(story: Story) {
  (counter, readings) = story.told()
  usage = counter.across(readings) catch _ { return }
  totals = story.running_totals()
  expect used(usage, 0, story.seconds()).estimate == usage.bounds().least
  for (start, end) in story.periods() {
    worlds = story.worlds_watching((_, second) => start <= second < end)
    expect used(usage, start, end).bounds == span(worlds.map(world => world.watched.amount))
    expect used(usage, start, end).estimate == totals[end] - totals[start]
  }
}

test "bounds, explanations, verdicts and refusals are just what the model finds" (story: Story) {
  expect_as_modeled(story)
}

test "the model agrees on every three readings of a meter whose rate isn't whole" {
  machine = Machine { capacity: 3, speed: 3, notches: each(2, 4), can_reset: each(false, true) }
  middle = Event { wait: each(0..4), sight: :reading(each(0..3)) }
  story = Story { machine, first: each(0..3), middle: [middle], wait: each(0..4), last: each(0..3) }
  expect_as_modeled(story)
  expect_joins_as_modeled(story)
  expect_narrows_as_modeled(story)
}

test "the model agrees on every opening before two readings" {
  machine = Machine { capacity: 2, speed: each(1, 3), notches: 4, can_reset: each(false, true) }
  opening = Edge { wait: each(0..3), value: each(0..2) }
  expect_as_modeled(Story {
    machine,
    opening,
    first: each(0..2),
    middle: [],
    wait: each(0..4),
    last: each(0..2),
  })
}

test "the model agrees on every closing after three readings" {
  machine = Machine { capacity: 2, speed: each(1, 3), notches: 4, can_reset: each(false, true) }
  middle = Event { wait: each(0..3), sight: :reading(each(0..2)) }
  closing = Edge { wait: 1, value: each(0..2) }
  story = Story {
    machine,
    first: each(0..2),
    middle: [middle],
    wait: each(0..3),
    last: each(0..2),
    closing,
  }

  expect_as_modeled(story)
  expect_joins_as_modeled(story)
  expect_narrows_as_modeled(story)
}

test "a join is refused just when the model finds no way" (story: Story) {
  expect_joins_as_modeled(story)
}

test "an extra reading is refused just when the model finds no way" (story: Story) {
  expect_narrows_as_modeled(story)
}

test "joining the differences gives the usage across all the readings" (story: Story) {
  (counter, readings) = story.told()
  if story.worlds().is_empty() { return }

  var joined = counter.across(readings[..1])
  for i in 1..readings.size {
    joined = joined.join(counter.between(readings[i - 1], readings[i]))
  }

  expect joined == counter.across(readings)
}

test "extra readings never widen the bounds, and end at those of all the readings" (story: Story) {
  (counter, readings) = story.told()
  if story.worlds().is_empty() { return }

  var usage = counter.between(readings[0], readings[readings.size - 1])
  for reading in readings[1..readings.size - 1] {
    before = usage.bounds()
    usage = usage.narrow("tiny", reading)
    expect before.least <= usage.bounds().least and usage.bounds().most <= before.most
  }

  expect usage == counter.across(readings)
}

test "a period's bounds and estimate are just what the model finds" (story: Story) {
  expect_periods_as_modeled(story)
}

test "the model agrees on every period of three readings" {
  machine = Machine {
    capacity: each(2, 3),
    speed: 3,
    notches: each(2, 4),
    can_reset: each(false, true),
  }

  middle = Event { wait: each(0..4), sight: :reading(each(0..3)) }
  expect_periods_as_modeled(Story {
    machine,
    first: 0,
    middle: [middle],
    wait: each(0..4),
    last: each(0..3),
  })
}

test "the model agrees on every period between an opening and a closing" {
  machine = Machine { capacity: 3, speed: each(1, 3), notches: 4, can_reset: each(false, true) }
  (opening, closing) = (Edge { wait: 1, value: each(0..3) }, Edge { wait: 1, value: each(0..3) })
  expect_periods_as_modeled(Story {
    machine,
    opening,
    first: each(0..3),
    middle: [],
    wait: 3,
    last: each(0..3),
    closing,
  })
}

test "an extra reading never widens a period's bounds" (story: Story) {
  (counter, readings) = story.told()
  if story.worlds().is_empty() { return }

  var usage = counter.between(readings[0], readings[readings.size - 1])
  for reading in readings[1..readings.size - 1] {
    narrowed = usage.narrow("tiny", reading)
    for (start, end) in story.periods() {
      (before, after) = (used(usage, start, end).bounds, used(narrowed, start, end).bounds)
      expect before.least <= after.least and after.most <= before.most
    }

    usage = narrowed
  }
}
