// Puts a wire into plain English.
import ./sketch { End, Sketch }

pub fn noun(drawn: Sketch, end: End) -> Text {
  if end.role.is_blank() { drawn.entities[end.entity].title() } else { end.role.trim() }
}
