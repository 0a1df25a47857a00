import ./helpers { at }

test "the forecast continues the last movement for a second, and then lapses" {
  start = Clock.monotonic()
  var motion = Motion()
  motion.record(at(0, 0), start)
  expect motion.forecast(start) is none
  motion.record(at(2, -1), start + 200ms)
  expect motion.forecast(start + 1199ms) == at(12, -6)
  expect motion.forecast(start + 1200ms) is none
}

test "reports that arrive together don't count as a great speed" {
  start = Clock.monotonic()
  var motion = Motion()
  for x in 0..5 { motion.record(at(x, 0), start) }
  expect motion.forecast(start) is none
  motion.record(at(5, 0), start + 500ms)
  expect motion.forecast(start + 500ms) == at(15, 0)
}

test "a leap across the whole map gives no forecast" {
  start = Clock.monotonic()
  var motion = Motion()
  motion.record(at(-1_000_000_000, 0), start)
  motion.record(at(1_000_000_000, 0), start + 100ms)
  expect motion.forecast(start + 100ms) is none
}
