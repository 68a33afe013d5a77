// Refuses a frame whose objects make no sense.
import ../console/shape { Shape }
import ./ids { Id, IdSet }
import ./objects { Object, are_valid }

pub type ObjectError = duplicate_id(Id) | unknown_shape(id: Id)

ObjectError is Shown {
  fn text(self) -> Text {
    match self {
      :duplicate_id(id) => "two objects have the id {id}"
      :unknown_shape(id) => "object {id} has a shape that doesn't exist"
    }
  }
}

// Fails for the first bad object in the list.
pub fn check(objects: [Object], shapes: [Shape]) fails ObjectError {
  claim fails == not are_valid(objects, shapes)

  var seen = IdSet {}
  for at, object in objects {
    // The set holds just the ids of the objects before this one.
    invariant every id: Id {
      seen.has(id) == any other in objects[..at] { other.id == id }
    }

    if seen.has(object.id) { fail :duplicate_id(object.id) }
    if object.shape >= shapes.size { fail :unknown_shape(object.id) }
    seen.add(object.id)
  }
}
