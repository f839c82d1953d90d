import widgets/dialog
import widgets/shortcuts
import ../rules/sketch { Mark }
import ../state/commands
import ./wires { MarkIcon }

pub view Guide() {
  <h2>"Sketch it, then try to break it"</h2>
  <ol>
    <li><strong>"Add a box"</strong>" for each kind of record, and click it to give it fields."</li>
    <li><strong>"Drag its + handle"</strong>" onto another box to wire them together."</li>
    <li>
      <strong>"Click a wire"</strong>
      " to mark its ends. Reference columns and linking tables appear by themselves."
    </li>
    <li>
      <strong>"Pick a dot"</strong>
      " at the foot of a box. Each is a made-up row, and you’ll see what deleting it would do."
    </li>
  </ol>
  <ul aria-label="What the marks mean">
    for mark in Mark.all { <li><MarkIcon mark={mark}/>{mark.words}</li> }
  </ul>
}

pub view HelpDialog() {
  <dialog.Dialog class="help" aria-label="How it works" on.close={commands.show_help(false)}>
    <div><Guide/></div>
    <shortcuts.Sheet commands={commands.all}/>
    <p class="muted">
      "Drag the paper or scroll to pan, and pinch or Ctrl-scroll to zoom. "
      "Tab brings each box and wire into view, and the arrow keys move a box."
    </p>
    <footer><button on.click={commands.show_help(false)}>"Done"</button></footer>
  </dialog.Dialog>
}
