// A dot stands for a sample row. It picks the row, and shows what a deletion does to it.
import icons { Icon }
import ../rules/database { RowId }
import ../rules/impact { Fate }
import ../rules/wording
import ../state/editor

pub view RowDot(row: RowId, ...button) {
  label = editor.current.label(row)
  fate = editor.fate_of(row)
  outcome = if editor.impact is some(impact) and fate is some(it) {
    wording.row_fate(impact, it)
  } else {
    none
  }

  <button
    class="plain dot"
    aria-label="Try deleting {label}"
    aria-pressed={fate == :picked}
    data-tip={if outcome is some(words) { "{label}: {words}" } else { "Try deleting {label}" }}
    style.--steps="{editor.impact?.effect_on(row)?.steps_away else 0}"
    on.click={
      event.stop_propagation()  // A box would take the click as its own, and open its editor.
      editor.toggle_pick(row)
    }
    ...
  >
    if fate is some(it) {
      <FateSign key={editor.impact?.picked} fate={it} is_spared={editor.is_blocked}/>
    }
  </button>
}

// A blocked deletion spares the rows that it would have changed, so their signs are hollow.
pub view FateSign(fate: Fate, is_spared: Bool = false) {
  <span
    class="fate-sign fate-{fate.name}"
    class.spared={is_spared and fate is :cascade | :clear | :hand_over}
  >
    match fate {
      :picked => <Icon name={icons.trash}/>
      :cascade => <Icon name={icons.x}/>
      :clear => <Icon name={icons.slash}/>
      :block => <Icon name={icons.minus}/>
      :hand_over => <Icon name={icons.arrow_right}/>
    }
  </span>
}
