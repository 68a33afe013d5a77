// Why flicker is shared evenly over many frames. This is only for proofs.
part of sprites

// A competitor that lasts from frame to frame, whatever its group's number. It's known by one of
// its ids, and has just `ids` on the screen. For a single object, that's only its own.
data Character { id: Id, ids: IdSet }

// What a game draws in one frame.
data Scene { objects: List<Object>, shapes: List<Shape> }

// How many more frames one character was left out of than the other, and who competed in each.
data Tally { extra_losses: Int = 0, contests: ProofOnly<List<Contest>> = proof_only([]) }

// Plays any frames. If two characters were equals in each, they were left out equally often, give
// or take one frame, whatever else was there and whatever came before.
//
// That can't be required of the scenes beforehand. Two groups are only equals while neither is too
// big, which depends on who is drawn. So the claim is about the contests that really took place.
fn Multiplexer.tally(edit self, scenes: [Scene], one: Character, other: Character) -> Tally
    fails ObjectError {
  claim if succeeds {
    are_contests_of(result.contests, scenes, old @planner.entries.timing)
  }

  claim if succeeds and are_always_equals(result.contests, one, other) {
    -1 <= result.extra_losses <= 1
  }

  var tally = Tally {}
  for scene in scenes {
    // Either may be a newcomer in the first frame, which can move the lead though neither loses.
    invariant if are_always_equals(tally.contests, one, other) {
      (tally.extra_losses == 0 or were_on_screen(@planner.on_screen, one, other))
        and -1 <= tally.extra_losses - lead(@planner.turns.queue, one, other) <= 0
    }

    tally.extra_losses += @extra_loss(scene, one, other)
    tally.contests = proof_only(tally.contests + [@planner.contest(scene.objects, scene.shapes)])
  }

  tally
}

spec fn are_contests_of(contests: [Contest], scenes: [Scene], timing: Timing) -> Bool {
  contests.size == scenes.size and every at, contest in contests {
    contest.objects == scenes[at].objects
      and contest.shapes == scenes[at].shapes
      and contest.timing == timing
  }
}

spec fn are_always_equals(contests: [Contest], one: Character, other: Character) -> Bool {
  every contest in contests { are_equals(contest, one, other) }
}

// Each is one competitor, and they match in kind and in their objects' y and height.
spec fn are_equals(contest: Contest, one: Character, other: Character) -> Bool {
  first = contest.competitor(one.id)
  second = contest.competitor(other.id)
  one.is_in(contest)
    and other.is_in(contest)
    and contest.is_essential(first) == contest.is_essential(second)
    and are_level(contest, first, second)
}

spec fn Character.is_in(self, contest: Contest) -> Bool {
  @ids.has(@id) and is_together_with(@ids, @id, contest)
}

spec fn are_level(contest: Contest, one: Competitor, other: Competitor) -> Bool {
  is_permutation(
    contest.members(one).map(object => rows_of(object, contest.shapes)),
    contest.members(other).map(object => rows_of(object, contest.shapes)),
  )
}

// That covers any two objects on the screen that have no group, and the same kind, y and height.
internal proof fn singles_are_equals(contest: Contest, one: Object, other: Object) {
  require are_valid(contest.objects, contest.shapes),
    contest.objects.has(one),
    contest.objects.has(other)
  require one.is_on_screen(contest.shapes), other.is_on_screen(contest.shapes)
  require one.is_essential == other.is_essential, are_level_singles(one, other, contest.shapes)

  claim are_equals(
    contest,
    Character { id: one.id, ids: IdSet.of(one.id) },
    Character { id: other.id, ids: IdSet.of(other.id) },
  )

  is_single(one, contest, Turns.new())
  is_single(other, contest, Turns.new())
}

// It also covers any two groups that aren't too big, and match in kind and in their parts' y and
// height.
internal proof fn groups_are_equals(
  contest: Contest,
  groups: (Group, Group),
  one: Character,
  other: Character,
) {
  require are_valid(contest.objects, contest.shapes), are_level_groups(contest, groups.0, groups.1)
  require has_essential_part(contest.objects, groups.0)
    == has_essential_part(contest.objects, groups.1)
  require one.is_made_of(contest.parts(groups.0)), other.is_made_of(contest.parts(groups.1))

  claim are_equals(contest, one, other)

  group_is_in(one, groups.0, contest)
  group_is_in(other, groups.1, contest)
}

spec fn Character.is_made_of(self, parts: [Object]) -> Bool {
  @ids.has(@id) and every id: Id {
    @ids.has(id) == any part in parts { part.id == id }
  }
}
