// What deleting the picked row would do, and why.
import icons { Icon }
import extra/tree_view
import extra/viewers/trees
import ../rules/database { RowId }
import ../rules/impact { Fate, Impact, Stranded }
import ../rules/wording
import ../state/editor
import ./parts { Panel }
import ./row_dot { FateSign }

pub view Report(preview: Impact) {
  label = editor.current.label(preview.picked)

  <Panel kind="What if you delete" title={label} on.close={editor.toggle_pick(preview.picked)}>
    <Tallies preview={preview}/>
    if preview.is_blocked {
      <p class="refusal fate-block">
        <strong>"The whole deletion is refused. "</strong>
        for heir in preview.missing_stand_ins() key heir {
          loss = if editor.current.database.rows.has(heir) {
            "would be deleted"
          } else {
            "has been deleted"
          }
          "{editor.current.label(heir)} is the stand-in and {loss}, so can’t be handed any rows. "
        }
        "Delete the blocking rows first, or change their wire’s rule."
      </p>
    } else {
      if not preview.stranded.is_empty() { <StrandedNote all={preview.stranded}/> }
      <button on.click={editor.delete_picked()}>
        <Icon name={icons.trash}/>"Delete from the sample"
      </button>
    }
    if preview.effects.is_empty() {
      <p class="muted">"No other row points at this one."</p>
    } else {
      <Chain key={preview} preview={preview}/>
    }
  </Panel>
}

view Tallies(preview: Impact) {
  would = if preview.is_blocked { "would " } else { "" }

  <dl class="tallies">
    for (fate, words) in [
      (Fate.cascade, "{would}vanish"),
      (Fate.clear, "{would}lose a reference"),
      (Fate.hand_over, if preview.is_blocked { "would be handed over" } else { "handed over" }),
      (Fate.block, "block it"),
    ]
        key fate {
      if fate == :hand_over and not editor.current.schema.has_rule(:hand_over) { continue }
      count = preview.row_count(fate)
      <div class="fate-{fate.name}" class.zero={count == 0}><dt>{words}</dt><dd>{count}</dd></div>
    }
  </dl>
}

view StrandedNote(all: [Stranded]) {
  drawn = editor.current.sketch

  <p class="alert warning stranded">
    for at, stranded in all key at {
      reference = stranded.foreign_key.reference
      needed = drawn.wires[reference.wire].end(reference.toward.other())
      "{editor.current.label(stranded.row)} would be left with no {wording.noun(drawn, needed)}. "
    }
    "The sketch requires one, but no reference column can enforce that."
  </p>
}

// Each row hangs under the one that it points at. An item's id is the position of its effect.
view Chain(preview: Impact) {
  live items = items_under(preview.picked, preview)

  <tree_view.Tree items={@items} label="Rows that the deletion reaches" class="chain">
    view text(row) {
      if row.id.to_int() is some(at) and preview.effects.get(at) is some(effect) {
        fate = Fate.under(effect.rule)
        <FateSign fate={fate} is_spared={preview.is_blocked}/>
        <span class="reached">"{row.label} "</span>
        <small class="fate-{fate.name}" data-tip={row.detail}>{row.detail}</small>
      }
    }
  </tree_view.Tree>
}

fn items_under(row: RowId, preview: Impact) -> List<trees.Item> {
  var items = List<trees.Item>()
  for at, effect in preview.effects {
    via = effect.via
    if via.to != row { continue }
    items.push(trees.Item {
      id: "{at}",
      label: editor.current.label(via.from),
      detail: preview.detail(effect, editor.current.schema),
      children: if effect.rule == :cascade { items_under(via.from, preview) } else { [] },
      starts_open: true,
    })
  }

  items
}
