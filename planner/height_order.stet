// Keeps the ids sorted from the top of the screen to the bottom, from one frame to the next.
import ./ids { Id, max_objects }

// Each key is y * max_objects + id, so one comparison orders by y and then by id. That keeps two
// level objects from swapping which is in front.
pub type HeightOrder { keys: [i32; max_objects] }
  claim @keys.all_distinct(key => id_of(key))

pub spec fn HeightOrder.ids(self) -> [Id] { @keys.map(key => id_of(key)) }

// Whether one id comes before another, from the top down.
pub spec fn is_above(ys: [i16; max_objects], id: Id, other: Id) -> Bool {
  ys[id] < ys[other] or (ys[id] == ys[other] and id < other)
}

pub spec fn HeightOrder.is_sorted_by(self, ys: [i16; max_objects]) -> Bool {
  every later, other in @ids() {
    every id in @ids()[..later] { is_above(ys, id, other) }
  }
}

// The number of pairs of these ids that are in the wrong order.
pub spec fn pairs_passed(ids: [Id], ys: [i16; max_objects]) -> Int {
  last = ids.last() else return 0
  others = ids[..ids.size - 1]
  pairs_passed(others, ys) + others.count(id => is_above(ys, last, id))
}

pub fn HeightOrder.new() -> HeightOrder {
  var keys = [i32(0); max_objects]
  for id, edit key in keys { key = i32(id) }
  HeightOrder { keys }
}

// Returns the id at a position, counting from the top.
pub fn HeightOrder.at(self, position: Int) -> Id { id_of(@keys[position]) }

// Sorts by this frame's y of each id. Objects move little between frames, so this is an insertion
// sort that starts from the last order. It returns its work beyond one pass, which is the number of
// pairs that have passed each other.
pub fn HeightOrder.update(edit self, ys: [i16; max_objects]) -> Int {
  claim never panics
  claim @is_sorted_by(ys)
  claim result == pairs_passed((old self).ids(), ys)

  spec ids = @ids()
  spec fresh = ids.map(id => Int(ys[id]) * max_objects + id)
  var moves = 0
  for position in 0..max_objects {
    invariant 0 <= moves <= position * max_objects and moves == pairs_passed(ids[..position], ys)
    invariant @keys.all_distinct(key => id_of(key))
    invariant every k in position..max_objects { @keys[k] == (old @keys)[k] }
    invariant every k in 0..position {
      @keys[k] == Int(ys[id_of(@keys[k])]) * max_objects + id_of(@keys[k])
    }

    invariant every later in 0..position {
      every k in 0..later { @keys[k] < @keys[later] }
    }

    invariant every bar: Int {
      count_past(@keys[..position], bar) == count_past(fresh[..position], bar)
    }

    spec before = @keys
    id = id_of(@keys[position])
    key = i32(Int(ys[id]) * max_objects + id)

    var hole = position
    while hole > 0 and @keys[hole - 1] > key {
      invariant every k in 0..max_objects {
        if k < hole or k > position { @keys[k] == before[k] }
      }

      invariant every k in hole + 1..position + 1 { @keys[k] == before[k - 1] and @keys[k] > key }

      @keys[hole] = @keys[hole - 1]
      hole -= 1
    }

    @keys[hole] = key
    moves += position - hole

    // It has moved past just the keys that are greater, and those are the ids that it's above.
    prove @keys[..=position] == before[..hole] + [key] + before[hole..position]
    prove before[..position] == before[..hole] + before[hole..position]
    prove count_past(before[..position], key) == position - hole
    prove count_past(fresh[..position], key)
      == ids[..position].count(other => is_above(ys, id, other))
  }

  moves
}

fn id_of(key: i32) -> Id { Id(key & (max_objects - 1)) }

spec fn count_past(keys: [Int], bar: Int) -> Int { keys.count(key => key > bar) }
