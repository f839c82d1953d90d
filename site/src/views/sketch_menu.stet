import icons { Icon }
import widgets/menus
import ../rules/examples { Example }
import ../rules/sketch { Sketch }
import ../state/documents
import ../state/editor
import ../state/saving

pub view SketchMenu() {
  var files_opened = 0

  <menus.Menu class="ghost">
    view label() { "Sketch" <Icon name={icons.chevron_down}/> }
    <menus.MenuItem on.click={documents.open(Sketch())}>
      <Icon name={icons.file}/>"Start a blank one"
    </menus.MenuItem>
    <menus.MenuItem on.click={Window.click_match("#sketch-file", 0)}>
      <Icon name={icons.folder_open}/>"Open a file…"
    </menus.MenuItem>
    <menus.MenuItem on.click={saving.download(editor.current.sketch)}>
      <Icon name={icons.download}/>"Save as a file"
    </menus.MenuItem>
    <hr/>
    for example in Example.all {
      <menus.MenuItem
        aria-label="{example.title} example"
        on.click={documents.open(example.sketch())}
      >
        "{example.title} " <small class="muted">{example.summary}</small>
      </menus.MenuItem>
    }
  </menus.Menu>

  // A new key replaces the field, so that the same file can be chosen again.
  <input
    type="file"
    id="sketch-file"
    class="sr-only"
    tabindex="-1"
    aria-label="Sketch file"
    accept=".json"
    key={@files_opened}
    on.change={
      for file in event.files { documents.open_file(file) }
      @files_opened += 1
    }
  />
}
