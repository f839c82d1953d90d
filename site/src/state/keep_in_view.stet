// Moves the camera after a change to the sketch, if that has put something out of sight.
import ../rules/geometry { Frame }
import ../rules/schema { TableId }
import ../rules/table_fields
import ./camera
import ./editor

// As much of a sketch as it takes to tell what a change has done to the diagram.
data Outline { tables: Map<TableId, TableOutline>, wires: List<Int> }
data TableOutline { frame: Frame, field_count: Int }

// The sketch as it was before its latest change.
var earlier = present_outline()

fn present_outline() -> Outline {
  tables = Map.of(editor.placed.frames.keys(), id => {
    field_count = table_fields.of(editor.current.sketch, id).size
    (id, TableOutline { frame: editor.placed.frames[id], field_count })
  })

  Outline { tables, wires: editor.current.sketch.wires.keys() }
}

// The tables of a sketch that has just been opened aren't new ones, to be brought into view.
pub fn forget_earlier_sketch() { @earlier = present_outline() }

// A new table may have found room only off the screen, and Undo or another tab can bring in a
// sketch that lies somewhere else altogether.
task follow_changes {
  restart on editor.current.sketch

  await next_draw()
  (seen, now) = (camera.in_view(), present_outline())
  before = replace(edit @earlier, now)
  if now.tables.any((id, it) => not before.tables.has(id) and not seen.surrounds(it.frame)) {
    camera.fit()
  } else if have_fields_or_wires_changed(before, now)
      and links_to_show(before, now, seen) is some(links) {
    camera.bring_into_view(links)
  } else if not now.tables.any((_, it) => it.frame.is_within(0.0, seen)) {
    camera.fit()
  }
}

// When either comes or goes, a linking table has to find room again.
fn have_fields_or_wires_changed(before: Outline, now: Outline) -> Bool {
  now.wires != before.wires
    or now.tables.any(
      (id, it) => before.tables.get(id) is some(was) and was.field_count != it.field_count
    )
}

// If a change has taken a linking table out of what's `seen`, this surrounds all those that were in
// it, so that none is lost for another.
fn links_to_show(before: Outline, now: Outline, seen: Frame) -> Frame? {
  links = now.tables.keys().filter(id => {
    id is :link(_) and before.tables.get(id) is some(was) and seen.contains(was.frame.middle())
  })

  is_one_lost = links.any(
    id => now.tables[id] != before.tables[id] and not seen.surrounds(now.tables[id].frame)
  )
  if is_one_lost { geometry.bounds(links.map(id => now.tables[id].frame)) } else { none }
}
