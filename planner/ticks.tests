test "a line has a tick for each whole write that it can pay for" {
  var timing = Timing.uniform(write_cycles: 8, line_cycles: 23, blank_cycles: 40)
  timing.spare_cycles[2] = 7
  ticks = Ticks.new(timing)
  expect List.filled_by(10, tick => ticks.line(tick)) == [0, 0, 0, 0, 0, 1, 1, 3, 3, 4]
  expect [-9, 0, 1, 2, 3].map(y => ticks.deadline(y)) == [5, 5, 7, 7, 9]
  expect [1, 2, 3, 4].map(bottom => ticks.release(bottom)) == [5, 7, 7, 9]
}

test "a shape that reaches the foot of the screen never frees its slot" {
  ticks = Ticks.new(Timing.uniform(1, u32.max_value(), u32.max_value()))
  expect ticks.release(each(224, 255)) == max_ticks and ticks.deadline(223) == max_ticks
}
