// Turns a frame's objects into register writes.
import ../console/hardware { Timing, Write }
import ../console/rules { is_legal }
import ../console/shape { Shape }
import ./check { ObjectError, check }
import ./choice { choose }
import ./contest { Contest }
import ./entries { Entries }
import ./height_order { HeightOrder, pairs_passed }
import ./ids { Id, IdSet, max_objects }
import ./lineup { Cast }
import ./objects {
  Group, GroupSet, Object, are_valid, drawn_of, is_report_on, max_groups, takes_turns, with_ids,
}
import ./schedule { draws_just, max_writes, schedule }
import ./turns { Offers, Turns }

pub type Plan {
  write_buffer: [Write; max_writes] = [Write { line: 0, slot: 0, register: :x(0) }; max_writes],
  write_count: Size = 0,
  left_out_buffer: [Id; max_objects] = [0; max_objects],
  left_out_count: Size = 0,
  too_big_buffer: [Group; max_groups] = [0; max_groups],
  too_big_count: Size = 0,

  // The sort's work beyond one pass. Nothing else in a plan shows which order the sort began with.
  sort_moves: Int = 0,
}
  claim @write_count <= max_writes
    and @left_out_count <= max_objects
    and @too_big_count <= max_groups

pub fn Plan.new() -> Plan { Plan {} }

pub fn Plan.writes(self) -> [Write] { @write_buffer[..@write_count] }

pub fn Plan.left_out(self) -> [Id] { @left_out_buffer[..@left_out_count] }

pub fn Plan.too_big(self) -> [Group] { @too_big_buffer[..@too_big_count] }

pub type Planner {
  pub readonly entries: Entries,
  order: HeightOrder = HeightOrder.new(),
  pub readonly turns: Turns = Turns.new(),

  // The ids that were on the screen in the last frame, whether or not they were drawn.
  pub readonly on_screen: IdSet = IdSet {},

  // Claims speak of the last frame's groups that were too big, and its order of offers. The next
  // frame needs neither, so they aren't stored.
  pub readonly too_big: ProofOnly<GroupSet> = proof_only(GroupSet {}),
  pub readonly offers: ProofOnly<Offers> = proof_only(Turns.new().plain_offers()),
}

pub fn Planner.new(timing: Timing) -> Planner { Planner { entries: Entries.new(timing) } }

// Who competed in the last frame, given its objects and shapes.
pub spec fn Planner.contest(self, objects: [Object], shapes: [Shape]) -> Contest {
  Contest { objects, shapes, timing: @entries.timing, too_big: @too_big }
}

// Replaces `plan` with the next frame's. A frame that's refused changes nothing.
pub fn Planner.plan(edit self, objects: [Object], shapes: [Shape], edit plan: Plan)
    fails ObjectError {
  claim fails == not are_valid(objects, shapes)
  claim if fails { identical(self, old self) and identical(plan, old plan) }
  claim never panics except [turns.wait_overflows]
  claim @entries.timing == old @entries.timing
  claim if succeeds { is_legal(plan.writes(), shapes, @entries.timing) }
  claim if succeeds { is_report_on(plan.left_out(), objects, shapes) }
  claim if succeeds {
    draws_just(plan.writes(), drawn_of(objects, shapes, plan.left_out()), shapes)
  }

  claim if succeeds {
    contest = @contest(objects, shapes)
    contest.is_list_of_too_big(plan.too_big())
      and contest.is_judged_by(drawn_of(objects, shapes, plan.left_out()))
      and contest.splits_nobody(plan.left_out())
      and every id: Id { @on_screen.has(id) == contest.is_on_screen(id) }
  }

  claim if succeeds {
    contest = @contest(objects, shapes)
    shown = drawn_of(objects, shapes, plan.left_out())
    new = @on_screen.without(old @on_screen)
    takes_turns(old @turns, @turns, new, shown, plan.left_out())
      and contest.is_offered_by(@offers, old @turns, new)
      and contest.has_no_room_for(plan.left_out(), shown, @offers)
  }

  // The sort starts from the last frame's order, and leaves this frame's for the next.
  claim if succeeds {
    plan.sort_moves == pairs_passed((old @order).ids(), @entries.ys)
  }

  claim if succeeds { @order.is_sorted_by(@entries.ys) }

  check(objects, shapes)
  on_screen = @entries.enter(objects, shapes)
  cast = Cast.of(objects, on_screen, was_on_screen: @on_screen)
  verdict = choose(objects, cast, @entries, @turns, proof_only(shapes))
  left_out = on_screen.without(verdict.drawn)

  plan.sort_moves = @order.update(@entries.ys)
  plan.write_count = schedule(
    verdict.drawn,
    @entries,
    @order,
    edit plan.write_buffer,
    proof_only(objects),
    proof_only(shapes),
  )
  plan.left_out_count = left_out.list_into(edit plan.left_out_buffer)
  plan.too_big_count = verdict.too_big.list_into(edit plan.too_big_buffer)

  @turns.record(verdict.drawn, left_out, cast.newcomers)
  @on_screen = on_screen
  @too_big = proof_only(verdict.too_big)
  @offers = verdict.offers
  proof reports_the_rest(verdict.drawn, plan.left_out(), @contest(objects, shapes))
}

// A game knows the drawn objects as those on the screen that aren't reported.
proof fn reports_the_rest(drawn: IdSet, left_out: [Id], contest: Contest) {
  spec shown = drawn_of(contest.objects, contest.shapes, left_out)

  require are_valid(contest.objects, contest.shapes)
  require every id: Id {
    drawn.has(id) == (contest.is_on_screen(id) and not left_out.has(id))
  }

  claim shown == with_ids(contest.objects, drawn)
  claim every id: Id {
    drawn.has(id) == any object in shown { object.id == id }
  }

  filter_same(
    contest.objects,
    object => drawn.has(object.id),
    object => object.is_on_screen(contest.shapes) and not left_out.has(object.id),
  )
}
