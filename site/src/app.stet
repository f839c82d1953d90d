import widgets/tooltips
import ./views/diagram { Diagram }

view Page() {
  <div class="app">
    <main><Diagram/></main>
    <tooltips.Tooltips/>
  </div>
}
