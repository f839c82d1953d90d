// The pane below the diagram, which has what the sketch comes to.
import icons { Icon }
import widgets/tabs
import ../rules/wording
import ../state/editor
import ./sample_table { SampleTable }
import ./sql_view { SqlOptions, SqlScript }

table Tab | title: Str {
  rows    | "Sample rows"
  sql     | "SQL"
}

pub view Results() {
  var tab = Tab.rows

  <section class="results" aria-label="Tables">
    <header>
      <tabs.Tabs
        id="results"
        aria-label="Show"
        items={Tab.all}
        selected={@tab}
        on.select={@tab = value}
      >
        view label(it) { {it.title} }
      </tabs.Tabs>
      <Verdict/>
      if @tab == :rows { <RowButtons/> } else { <SqlOptions/> }
    </header>
    <tabs.Panel id="results" class="content">
      if editor.current.schema.tables.is_empty() {
        <p class="empty">"There are no tables yet."</p>
      } else if @tab == :rows {
        <div class="samples">
          for table in editor.current.schema.tables key table.id { <SampleTable table={table}/> }
        </div>
      } else {
        <SqlScript/>
      }
    </tabs.Panel>
  </section>
}

view Verdict() {
  <p role="status" class="verdict">
    if editor.impact is some(impact) {
      <strong>"Deleting {editor.current.label(impact.picked)}: "</strong>
      {wording.verdict(impact)}
    } else if not editor.current.database.rows.is_empty() {
      <span class="muted">"Pick any row to see what deleting it would do."</span>
    }
  </p>
}

view RowButtons() {
  if editor.has_deleted_rows {
    <button class="small" on.click={editor.restore_rows()}>
      <Icon name={icons.rotate_ccw}/>"Restore rows"
    </button>
  }
  <button
    class="ghost small"
    disabled={editor.current.sketch.wires.is_empty()}
    on.click={editor.shuffle_rows()}
  >
    <Icon name={icons.shuffle}/>"Shuffle rows"
  </button>
}
