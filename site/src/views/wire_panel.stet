// Edits a wire: the marks at its ends, what a deletion does along it, and any linking table.
import icons { Icon }
import ../rules/schema { ForeignKey }
import ../rules/sketch { Rule, Side, Wire }
import ../rules/wording
import ../state/editor
import ./link_panel { LinkPanel }
import ./parts { Panel }
import ./wires { MarkIcon }

pub view WirePanel(id: Int) {
  drawn = editor.current.sketch
  wire = drawn.wires.get(id) else return

  <Panel
    kind="Wire · {wording.kind(wire)}"
    title={wording.title(drawn, wire)}
    on.close={editor.select(none)}
  >
    for side in Side.all { <EndFields id={id} wire={wire} side={side}/> }
    for foreign_key in editor.current.schema.foreign_keys_of(id) key foreign_key.reference.toward {
      <RuleFields wire={wire} foreign_key={foreign_key}/>
    }
    <LinkPanel id={id} wire={wire}/>
    <button class="ghost danger" on.click={editor.remove_selected()}>
      <Icon name={icons.trash}/>"Remove wire"
    </button>
  </Panel>
}

view EndFields(id: Int, wire: Wire, side: Side) {
  end = wire.end(side)
  name = editor.current.sketch.entities[end.entity].title()

  <div class="part at-{side.name}" role="group" aria-label="The {name} end">
    <p class="sentence">
      <span>{wording.sentence(editor.current.sketch, wire, side)}</span>
      <MarkIcon mark={end.mark()}/>
    </p>
    <div class="choices">
      <Either
        first="One"
        second="Many"
        is_first={not end.is_many}
        on.choose={editor.change_end(id, side, it => it.is_many = not value)}
      />
      <Either
        first="Required"
        second="Optional"
        is_first={end.is_required}
        on.choose={editor.change_end(id, side, it => it.is_required = value)}
      />
    </div>
    <label>
      "Known as"
      <input
        placeholder={wording.noun(editor.current.sketch, end)}
        maxlength="40"
        autocomplete="off"
        value={end.role}
        on.input={editor.change_end(id, side, it => it.role = value, source: "role at {side.name}")}
      />
    </label>
  </div>
}

view Either(first: Str, second: Str, is_first: Bool, on.choose: Bool) {
  <div class="segmented">
    <button aria-pressed={is_first} on.click={on.choose(true)}>{first}</button>
    <button aria-pressed={not is_first} on.click={on.choose(false)}>{second}</button>
  </div>
}

view RuleFields(wire: Wire, foreign_key: ForeignKey) {
  reference = foreign_key.reference
  arrow = wording.arrow(editor.current.schema, foreign_key)

  <div
    class="part rule fate-{reference.on_delete.name} toward-{reference.toward.name}"
    role="group"
    aria-label={arrow}
  >
    <p class="consequence">{wording.consequence(editor.current, foreign_key)}</p>
    <div class="segmented">
      for rule in Rule.all {
        <button
          aria-pressed={rule == reference.on_delete}
          disabled={
            (rule == :clear and foreign_key.column.is_required)
              or (rule == :hand_over and not wire.is_one_to_many())
          }
          on.click={editor.change_end(reference.wire, reference.toward, it => it.on_delete = rule)}
        >
          <span>{rule.words}</span>
        </button>
      }
    </div>
    <small>
      <span class="arrow">{arrow}</span>
      if foreign_key.column.is_required {
        <span>"It must be filled, so it can’t be cleared."</span>
      }
      if wire.is_many_to_many() {
        <span>"Only a one-to-many wire can hand over. Here a pair could be linked twice."</span>
      } else if not wire.is_one_to_many() {
        <span>"Only a one-to-many wire can hand over. Here no two rows may share a stand-in."</span>
      } else if reference.on_delete == :hand_over {
        <span>"The stand-in can’t be deleted while rows need it."</span>
      }
    </small>
  </div>
}
