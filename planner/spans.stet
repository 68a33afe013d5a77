// What it means for objects to fit in a frame's ticks. This is only for proofs.
import ../console/hardware { registers_per_slot, slot_count }
import ./ticks { max_ticks }

// An object that has to be loaded by `deadline`, and that frees its slot at `release`.
pub spec data Span { deadline: Int, release: Int }

pub spec fn are_proper(spans: [Span]) -> Bool {
  every span in spans { 0 <= span.deadline <= span.release <= max_ticks }
}

// No stretch of the frame has more loads that must be made in it than it has time for.
pub spec fn fits(spans: [Span]) -> Bool {
  opaque

  every to in 0..=max_ticks {
    every from in 0..=to { has_time(spans, from, to) }
  }
}

// Of the objects that need a slot during from..to, eight can be loaded earlier, if anything can.
pub spec fn has_time(spans: [Span], from: Int, to: Int) -> Bool {
  early = if from > 0 { slot_count } else { 0 }
  registers_per_slot * (crowd(spans, from, to) - early) <= to - from
}

pub spec fn crowd(spans: [Span], from: Int, to: Int) -> Int {
  spans.count(span => span.deadline <= to and span.release >= from)
}

// How many loads have to be done by a tick.
pub spec fn due(spans: [Span], tick: Int) -> Int { spans.count(span => span.deadline <= tick) }

// How many loads could have a slot before a tick.
pub spec fn ready(spans: [Span], tick: Int) -> Int {
  if tick <= 0 { 0 } else { slot_count + spans.count(span => span.release < tick) }
}

pub proof fn counts_grow(spans: [Span], from: Int, to: Int) {
  require from <= to
  claim due(spans, from) <= due(spans, to)
  claim ready(spans, from) <= ready(spans, to)
}

pub proof fn counts_of_one_more(spans: [Span], span: Span, tick: Int) {
  claim due(spans + [span], tick) == due(spans, tick) + Int(span.deadline <= tick)
  claim ready(spans + [span], tick) == ready(spans, tick) + Int(0 < tick and span.release < tick)
}

pub proof fn has_time_by_counts(spans: [Span], from: Int, to: Int) {
  require are_proper(spans), 0 <= from <= to
  claim has_time(spans, from, to)
    == (from + registers_per_slot * (due(spans, to) - ready(spans, from)) <= to)

  prove crowd(spans, from, to) == due(spans, to) - spans.count(span => span.release < from)
}

// The loads that have no slot before `from` can all be made between then and their deadlines.
pub proof fn time_for_the_rest(spans: [Span], from: Int, to: Int) {
  require are_proper(spans), fits(spans), 0 <= from, 0 <= to <= max_ticks
  require ready(spans, min(from, to)) < due(spans, to)
  claim from + registers_per_slot * (due(spans, to) - ready(spans, from)) <= to

  has_time_by_counts(spans, min(from, to), to)
}
