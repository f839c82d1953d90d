// What deleting the picked row would do, and why.
import icons { Icon }
import extra/tree_view
import extra/viewers/trees
import ../rules/database { RowId }
import ../rules/impact { Fate, Impact }
import ../rules/wording
import ../state/editor
import ./parts { Panel }
import ./row_dot { FateSign }

pub view Report(impact: Impact) {
  label = editor.current.label(impact.picked)

  <Panel kind="What if you delete" title={label} on.close={editor.toggle_pick(impact.picked)}>
    <Tallies impact={impact}/>
    if impact.is_blocked {
      <p class="refusal fate-block">
        <strong>"The whole deletion is refused. "</strong>
        {wording.refusal_advice(impact, editor.current)}
      </p>
    } else {
      if not impact.stranded.is_empty() {
        <p class="alert warning stranded">{wording.stranded_warning(impact, editor.current)}</p>
      }
      <button on.click={editor.delete_picked()}>
        <Icon name={icons.trash}/>"Delete from the sample"
      </button>
    }
    if impact.effects.is_empty() {
      <p class="muted">"No other row points at this one."</p>
    } else {
      <Chain key={impact} impact={impact}/>
    }
  </Panel>
}

view Tallies(impact: Impact) {
  <dl class="tallies">
    for tally in wording.tallies(impact, editor.current.schema) {
      <div class="fate-{tally.fate.name}" class.zero={tally.row_count == 0}>
        <dt>{tally.words}</dt>
        <dd>{tally.row_count}</dd>
      </div>
    }
  </dl>
}

// Each row hangs under the one that it points at. An item's id is the position of its effect.
view Chain(impact: Impact) {
  live items = items_under(impact.picked, impact)

  <tree_view.Tree items={@items} label="Rows that the deletion reaches" class="chain">
    view text(row) {
      if row.id.to_int() is some(at) and impact.effects.get(at) is some(effect) {
        fate = Fate.under(effect.rule)
        <FateSign fate={fate} is_spared={impact.is_blocked}/>
        <span class="reached">"{row.label} "</span>
        <small class="fate-{fate.name}" data-tip={row.detail}>{row.detail}</small>
      }
    }
  </tree_view.Tree>
}

fn items_under(row: RowId, impact: Impact) -> List<trees.Item> {
  var items = List<trees.Item>()
  for at, effect in impact.effects {
    via = effect.via
    if via.to != row { continue }
    items.push(trees.Item {
      id: "{at}",
      label: editor.current.label(via.from),
      detail: wording.detail(impact, effect, editor.current.schema),
      children: if effect.rule == :cascade { items_under(via.from, impact) } else { [] },
      starts_open: true,
    })
  }

  items
}
