// The pane below the diagram, which has what the sketch comes to.
import icons { Icon }
import ../state/editor
import ./sample_table { SampleTable }

pub view Results() {
  <section class="results" aria-label="Tables">
    <header>
      <p role="status" class="verdict">
        if editor.preview is some(preview) {
          <strong>"Deleting {editor.current.label(preview.picked)}: "</strong>
          {preview.verdict()}
        } else if not editor.current.database.rows.is_empty() {
          <span class="muted">"Pick any row to see what deleting it would do."</span>
        }
      </p>
      if editor.has_deleted_rows {
        <button class="small" on.click={editor.restore_rows()}>
          <Icon name={icons.rotate_ccw}/>"Restore rows"
        </button>
      }
      <button class="ghost small" on.click={editor.shuffle_rows()}>
        <Icon name={icons.shuffle}/>"Shuffle rows"
      </button>
    </header>
    <div class="content">
      if editor.current.schema.tables.is_empty() {
        <p class="empty">"There are no tables yet."</p>
      } else {
        <SampleRows/>
      }
    </div>
  </section>
}

view SampleRows() {
  <div class="samples">
    for shown in editor.current.schema.tables key shown.id { <SampleTable shown={shown}/> }
  </div>
}
