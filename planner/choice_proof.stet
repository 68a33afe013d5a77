// What `Planner.choose` promises, in terms of ids and ticks.
part of planner

spec fn Planner.spans(self, ids: [Id]) -> [Span] {
  ids.map(id => Span { deadline: @entries[id].deadline, release: @entries[id].release })
}

spec fn is_list_of(ids: [Id], set: IdSet) -> Bool {
  ids.size <= max_objects
    and ids.all_distinct(id => id)
    and every id: Id { ids.has(id) == set.has(id) }
}

spec fn Planner.outranks(self, id: Id, other: Id, essential: IdSet) -> Bool {
  if essential.has(id) != essential.has(other) { return essential.has(id) }
  @turns.is_ahead(id, other)
}

spec fn Planner.can_load(self, drawn: IdSet) -> Bool {
  opaque

  any ids: List<Id> { is_list_of(ids, drawn) and fits(@spans(ids)) }
}

// The loser doesn't fit beside some of the drawn objects that outrank it.
spec fn Planner.is_crowded_out(self, loser: Id, drawn: IdSet, essential: IdSet) -> Bool {
  opaque

  any rivals: List<Id> { @crowds_out(rivals, loser, drawn, essential) }
}

spec fn Planner.crowds_out(self, rivals: [Id], loser: Id, drawn: IdSet, essential: IdSet) -> Bool {
  (rivals + [loser]).all_distinct(id => id)
    and not fits(@spans(rivals + [loser]))
    and every rival in rivals { drawn.has(rival) and @outranks(rival, loser, essential) }
}

proof fn can_load_list(planner: Planner, drawn: IdSet, ids: [Id]) {
  require is_list_of(ids, drawn), fits(planner.spans(ids))
  claim planner.can_load(drawn)
}

proof fn is_crowded_out_by(
  planner: Planner,
  loser: Id,
  drawn: IdSet,
  essential: IdSet,
  rivals: [Id],
) {
  require rivals.size <= max_objects, planner.crowds_out(rivals, loser, drawn, essential)
  claim planner.is_crowded_out(loser, drawn, essential)
}

proof fn stays_crowded_out(
  planner: Planner,
  loser: Id,
  drawn: IdSet,
  more: IdSet,
  essential: IdSet,
) {
  require planner.is_crowded_out(loser, drawn, essential)
  require every id: Id {
    if drawn.has(id) { more.has(id) }
  }

  claim planner.is_crowded_out(loser, more, essential)
}
