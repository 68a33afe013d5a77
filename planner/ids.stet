// Objects are known by small numbers, so that a set of them fits in one word.
import masks

// The sixty that games want, rounded up to the bits of a word.
pub const max_objects = 64

// A list of u8s would count as bytes, which a caller can't print as numbers.
pub type Id = u16 where it < max_objects

pub data IdSet { bits: u64 = 0 }

pub fn IdSet.has(self, id: Id) -> Bool { (@bits & (u64(1) << id)) != 0 }

pub fn IdSet.of(id: Id) -> IdSet {
  claim every other: Id { result.has(other) == (other == id) }

  IdSet { bits: u64(1) << id }
}

pub fn IdSet.add(edit self, id: Id) {
  claim every other: Id { @has(other) == (other == id or (old self).has(other)) }

  @bits |= u64(1) << id
}

pub fn IdSet.union(self, other: IdSet) -> IdSet {
  claim every id: Id { result.has(id) == (@has(id) or other.has(id)) }

  IdSet { bits: @bits | other.bits }
}

pub fn IdSet.without(self, other: IdSet) -> IdSet {
  claim every id: Id { result.has(id) == (@has(id) and not other.has(id)) }

  IdSet { bits: @bits & ~other.bits }
}

// Writes the ids at the start of `out`, from the lowest up, and returns how many there are.
pub fn IdSet.list_into(self, edit out: [Id; max_objects]) -> Size {
  claim never panics
  claim result <= max_objects
  claim every id: Id { out[..result].has(id) == @has(id) }
  claim every later in 0..result {
    every k in 0..later { out[k] < out[later] }
  }

  count = @bits.count_ones()
  var rest = @bits
  for position in 0..count {
    invariant rest.count_ones() == count - position
    invariant every id: Id { @has(id) == (has_bit(rest, id) or out[..position].has(id)) }
    invariant every k in 0..position { out[k] < masks.first_set_bit(rest) }

    out[position] = Id(masks.first_set_bit(rest))
    rest = masks.clear_first_set_bit(rest)
  }

  count
}

// A list of 64 different ids has them all.
pub proof fn none_is_missing(ids: [Id]) {
  require ids.size == max_objects, ids.all_distinct(id => id)
  claim every id: Id { ids.has(id) }

  pigeonhole_in_range(ids, id => id, 0, max_objects)
}
