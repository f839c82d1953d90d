import ../rules/schema { TableId }

// Red, amber and purple are left for what a deletion does. Its green is far deeper than a box's.
const hues = [255, 160, 205, 120, 280, 180, 230, 140]

pub fn hue_of(id: TableId) -> Int {
  match id {
    :entity(entity) => hues[entity.floor_mod(hues.size)]
    :link(_) => 80
  }
}
