// A table in the diagram: the box that someone drew, with the columns that were derived for it.
import icons { Icon }
import ../rules/geometry { Frame }
import ../rules/schema { Column, Table, TableId }
import ../state/drawing
import ../state/editor { Selection }
import ../state/presses
import ./hues { hue_of }
import ./row_dot { RowDot }

pub view TableBox(table: Table, frame: Frame) {
  // A linking table isn't edited by itself, but by way of its wire.
  selection: Selection = match table.id {
    :entity(id) => :entity(id)
    :link(wire) => :wire(wire)
  }

  is_wire_over = table.id is :entity(under) and presses.loose_wire?.over == under

  <article
    class="box tinted"
    class.linking={table.id is :link(_)}
    class.selected={editor.selection == selection or is_wire_over}
    aria-label={table.name}
    tabindex="-1"
    data-stands-for={selection.token()}
    style.--hue="{hue_of(table.id)}"
    style.translate="{frame.x}px {frame.y}px"
    style.width="{frame.width}px"
    style.height="{frame.height}px"
    on.click={
      editor.select(selection)
      if table.id is :link(_) { Window.scroll_into_view("linking-table") }
    }
    on.keydown={drawing.nudge(table.id, event)}
    on.pointerdown={presses.hold(:box(table.id), event)}
    on.pointermove={presses.move_held(event)}
    on.pointerup={presses.release_held(event)}
    on.pointercancel={presses.cancel_hold()}
  >
    <button
      class="plain heading"
      aria-label="Edit {table.name}"
      data-stands-for={selection.token()}
    >
      if table.id is :entity(id) {
        <strong>{editor.current.sketch.entities[id].title()}</strong>
        <code>{table.name}</code>
      } else {
        <Icon name={icons.link_2}/>
        <strong><code>{table.name}</code></strong>
      }
    </button>
    <ul>
      for column in table.columns key column.name {
        <ColumnLine holder={table.id} column={column}/>
      }
    </ul>
    // The keyboard reaches the same dots among the sample rows.
    <footer on.pointerdown={if not event.target_is_self { event.stop_propagation() }}>
      for row in editor.current.database.rows_of(table.id) key row.number {
        <RowDot row={row} tabindex="-1"/>
      }
    </footer>
    if table.id is :entity(id) { <Handle entity={id}/> }
  </article>
}

// Its empty on.pointermove makes it hold on to the pointer, whose moves then bubble to the box.
view Handle(entity: Int) {
  <span
    class="handle"
    role="presentation"
    data-tip="Drag to another box to wire them"
    on.pointerdown={presses.hold(:handle(entity), event)}
    on.pointermove={}
    on.click={presses.click_handle(entity, event)}
  >
    <Icon name={icons.plus}/>
  </span>
}

fn points_at(id: TableId) -> Text {
  target = editor.current.schema.get(id)
  "Points at {target.name}.{target.key_column().name}"
}

view ColumnLine(holder: TableId, column: Column) {
  target = column.reference?.target

  <li
    class.tinted={target is not none}
    style.--hue="{hue_of(target else holder)}"
    data-tip={if target is some(id) { points_at(id) } else { none }}
  >
    <span class="sign">
      if column.is_key {
        <Icon name={icons.key_round}/>
      } else if target is not none {
        <Icon name={icons.arrow_up_right}/>
      }
    </span>
    <span class="name">"{column.name} "</span>
    <span class="type">
      if column.is_unique {
        if target is none { "unique " } else { "1:1 " }
      }
      {column.data_type.name}
      if not column.is_required { "?" }
    </span>
  </li>
}
