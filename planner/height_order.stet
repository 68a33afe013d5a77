// Keeps the ids sorted from the top of the screen to the bottom, from one frame to the next.
import ./ids { Id, max_objects }

// Each key is y * max_objects + id, so one comparison orders by y and then by id. That keeps two
// level objects from swapping which is in front.
pub type HeightOrder { keys: [i32; max_objects] }

pub fn HeightOrder.new() -> HeightOrder {
  var keys = [i32(0); max_objects]
  for id, edit key in keys { key = i32(id) }
  HeightOrder { keys }
}

// Returns the id at a position, counting from the top.
pub fn HeightOrder.at(self, position: Int) -> Id { id_of(@keys[position]) }

// Sorts by this frame's y of each id. Objects move little between frames, so this is an insertion
// sort that starts from the last order. It returns its work beyond one pass, which is the number of
// pairs that have passed each other.
pub fn HeightOrder.update(edit self, ys: [i16; max_objects]) -> Int {
  var moves = 0
  for position in 0..max_objects {
    id = id_of(@keys[position])
    key = i32(Int(ys[id]) * max_objects + id)

    var hole = position
    while hole > 0 and @keys[hole - 1] > key {
      @keys[hole] = @keys[hole - 1]
      hole -= 1
    }

    @keys[hole] = key
    moves += position - hole
  }

  moves
}

fn id_of(key: i32) -> Id { Id(key & (max_objects - 1)) }
