// Why the two lists in Bookings decide exactly whether the objects fit.
part of bookings

// The nth load starts as soon as it has a slot and the one before it is done.
spec fn is_earliest(starts: [Int], spans: [Span]) -> Bool {
  opaque

  starts.size == max_objects + 1
    and starts[0] == -load_ticks
    and every n in 1..=max_objects { is_nth_earliest(starts[n], starts[n - 1], n, spans) }
}

spec fn is_nth_earliest(start: Int, previous: Int, n: Int, spans: [Span]) -> Bool {
  if n > slot_count + spans.size { return start == end_of_time }
  previous + load_ticks <= start <= max_ticks + n * load_ticks
    and ready(spans, start + 1) >= n
    and (start == previous + load_ticks or ready(spans, start) < n)
}

// The nth load has to be done by the nth deadline.
spec fn is_latest(starts: [Int], spans: [Span]) -> Bool {
  opaque

  starts.size == max_objects + 1
    and starts[0] == -load_ticks
    and every n in 1..=max_objects { is_nth_latest(starts[n], n, spans) }
}

spec fn is_nth_latest(start: Int, n: Int, spans: [Span]) -> Bool {
  if n > spans.size { return start == end_of_time }
  end = start + load_ticks
  0 <= end <= max_ticks and due(spans, end - 1) < n <= due(spans, end)
}

spec fn is_rising(starts: [Int]) -> Bool {
  every later in 0..starts.size {
    every n in 0..later { starts[n] <= starts[later] }
  }
}

proof fn earliest_are_apart(starts: [Int], spans: [Span], n: Int, later: Int) {
  require is_earliest(starts, spans), 0 <= n <= later <= max_objects
  claim starts.size == max_objects + 1 and starts[n] <= starts[later]
  claim if later <= slot_count + spans.size {
    starts[n] + (later - n) * load_ticks <= starts[later]
  }

  decreases later

  if n < later { earliest_are_apart(starts, spans, n, later - 1) }
}

proof fn earliest_rise(starts: [Int], spans: [Span]) {
  require is_earliest(starts, spans)
  claim starts.size == max_objects + 1 and starts[0] == -load_ticks
  claim is_rising(starts)
}

// `ahead` loads start before the new object's release, and the rest make way for one more.
proof fn earliest_with(was: [Int], now: [Int], spans: [Span], span: Span, ahead: Int, start: Int) {
  require is_earliest(was, spans), 0 <= span.release <= max_ticks
  require was.size == max_objects + 1, now.size == was.size, 0 <= ahead <= max_objects
  require every n in 0..=max_objects { (was[n] < span.release) == (n <= ahead) }
  require start == max(span.release, was[ahead] + load_ticks)
  require every n in 0..=max_objects {
    now[n]
      == if n <= ahead { was[n] } else { max(was[n - 1], start + (n - 1 - ahead) * load_ticks) }
  }

  claim is_earliest(now, spans + [span])

  prove every n in 1..=max_objects { is_nth_earliest(now[n], now[n - 1], n, spans + [span]) } by {
    if n > ahead {
      counts_grow(spans, was[n - 1] + 1, now[n] + 1)
      counts_grow(spans, span.release, was[n])
    }
  }
}

proof fn latest_with(was: [Int], now: [Int], spans: [Span], span: Span) {
  require is_latest(was, spans), 0 <= span.deadline <= max_ticks
  require was.size == max_objects + 1, now.size == was.size, now[0] == was[0]
  require every n in 1..=max_objects {
    now[n] == max(was[n - 1], min(was[n], span.deadline - load_ticks))
  }

  claim is_latest(now, spans + [span])

  prove every n in 1..=max_objects { is_nth_latest(now[n], n, spans + [span]) } by {
    end = now[n] + load_ticks
    counts_of_one_more(spans, span, end)
    counts_of_one_more(spans, span, end - 1)
    counts_grow(spans, was[n - 1] + load_ticks, end)

    if now[n] <= was[n] { counts_grow(spans, end - 1, was[n] + load_ticks - 1) }
  }
}

proof fn fits_if_none_is_late(earliest: [Int], latest: [Int], spans: [Span]) {
  require is_earliest(earliest, spans), is_latest(latest, spans)
  require earliest.size == max_objects + 1, latest.size == earliest.size
  require are_proper(spans), spans.size <= max_objects
  require every n in 1..=max_objects { earliest[n] <= latest[n] }
  claim fits(spans)

  prove every to in 0..=max_ticks {
    every from in 0..=to { has_time(spans, from, to) }
  } by {
    has_time_by_counts(spans, from, to)
    first = ready(spans, from) + 1
    last = due(spans, to)
    if first <= last {
      prove is_nth_earliest(earliest[first], earliest[first - 1], first, spans)
      prove is_nth_latest(latest[last], last, spans)
      earliest_are_apart(earliest, spans, first, last)
    }
  }
}

proof fn none_is_late_if_fits(earliest: [Int], latest: [Int], spans: [Span], n: Int) {
  require is_earliest(earliest, spans), is_latest(latest, spans)
  require earliest.size == max_objects + 1, latest.size == earliest.size
  require are_proper(spans), fits(spans), 1 <= n <= max_objects
  claim earliest[n] <= latest[n]

  if n <= spans.size { leaves_time(earliest, spans, n, latest[n] + load_ticks) }
}

// There's time from the nth load's start for it and all the later ones that are due by `to`.
proof fn leaves_time(earliest: [Int], spans: [Span], n: Int, to: Int) {
  require is_earliest(earliest, spans), earliest.size == max_objects + 1
  require are_proper(spans), fits(spans), 0 <= to <= max_ticks
  require 1 <= n <= max_objects, n <= due(spans, to)
  claim earliest[n] + (due(spans, to) - n + 1) * load_ticks <= to
  decreases n

  if ready(spans, earliest[n]) < n {
    time_for_the_rest(spans, earliest[n], to)
  } else {
    leaves_time(earliest, spans, n - 1, to)
  }
}
