import random

// The plain version, which plays out every load from the top down. A span is (deadline, release).
fn all_fit(spans: [(Int, Int)]) -> Bool {
  var free_at = [0; 8], now = 0
  for (deadline, release) in spans.sorted() {
    free_at.sort()
    now = max(now, free_at[0]) + 4
    if now > deadline { return false }
    free_at[0] = release
  }

  true
}

// Offers each span in turn, checks each answer, and returns how many were accepted.
fn offer(spans: [(Int, Int)]) -> Int {
  var bookings = Bookings.new(), accepted = List<(Int, Int)>()
  for (deadline, release) in spans {
    has_room = all_fit(accepted + [(deadline, release)])
    expect bookings.try_add(Tick(deadline), Tick(release)) == has_room
    if has_room { accepted.push((deadline, release)) }
  }

  accepted.size
}

expect offer(List.filled(9, (100, 200))) == 8
expect offer([(0, 9), (3, 9), (4, 9), (7, 9), (8, 9)]) == 2

test "a ninth object needs time for its writes after a slot comes free" {
  eight = List.filled(8, (100, 200))
  expect offer(eight + [(203, 300)]) == 8
  expect offer(eight + [(204, 300)]) == 9
}

test "an object is refused if it would make one that was accepted late" {
  expect offer(List.filled(7, (100, 300)) + [(203, 300), (100, 200), (100, 199)]) == 9
}

test "all 64 can be accepted, up to the last tick of the longest frame" {
  expect offer(List.filled_by(64, n => (7168 - 4 * n, 7168 - 4 * n))) == 64
}

test "the bookings agree with the plain version, from dense crowds to sparse ones" (seed: u64) {
  var rng = random.new(seed)
  spread = 1 + rng.below(600)
  longest = 1 + rng.below(120)
  _ = offer(List.filled_by(max_objects, _ => {
    deadline = rng.below(spread)
    (deadline, deadline + rng.below(longest))
  }))
}
