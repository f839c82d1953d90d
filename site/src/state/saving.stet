// Keeps the sketch in the browser, which its tabs share, and says so when that goes wrong.
import browser
import json
import router
import storage
import widgets/toasts
import ../rules/examples { Example }
import ../rules/sketch { Sketch }

const storage_key = "sketch"

// `on.outside_change` runs when `sketch` becomes one that this tab didn't save.
pub helper keeper(on.outside_change) {
  // Only the :unsent area outlasts a crash. Earlier versions of the page saved in the usual one.
  live earlier = storage.slot(storage_key, Example.shop.sketch())

  live slot =
    storage.slot(storage_key, @earlier.value, area: :unsent, on.outside_change: on.outside_change())

  // What storage held just before the first of the edits that aren't saved.
  var text_before_edits: Text? = none

  // This tab's sketch, for as long as saving it would erase another tab's.
  var refused: Sketch? = none

  pub live sketch = @slot.value
  pub live is_first_visit = @slot.found is none and @earlier.found is none
  pub live is_explaining_refusal = explain_refusal.running

  task report_damage {
    if @slot.is_unreadable or (@slot.found is none and @earlier.is_unreadable) {
      fallback = if @earlier.found is none { "the shop" } else { "an earlier one" }
      toasts.show("Your saved sketch couldn’t be read, so here’s {fallback}.", kind: :warning)
    }
  }

  task guard_unsaved_changes {
    run while @slot.has_failed

    await router.ask_before_leaving("Your latest changes aren’t saved. Leave anyway?")
  }

  pub fn read_again() { @slot.read_again() }

  // After a save has failed, the slot takes in nothing from other tabs, so this looks in storage
  // itself. `@slot.change` would refuse too, but silently, and even if storage had only been
  // emptied.
  pub fn save(drawn: Sketch) {
    if drawn == @slot.value and @refused is none { return }
    stored = Storage.get(:unsent, storage_key)
    if not @slot.has_failed { @text_before_edits = stored }
    if stored is not none and stored != @text_before_edits {
      @refused = drawn
      explain_refusal()
    } else {
      @refused = none
      explain_refusal.stop()
      @slot.set(drawn)
    }
  }

  // It stays until it's dismissed or a save goes ahead, and comes back at the next refusal.
  action explain_refusal() {
    skip if running

    is_wanted = await toasts.show_with_button(
      "Another tab has saved a different sketch, so your changes here aren’t saved. "
        + "Download yours to keep it, and reload to see the other.",
      "Download mine",
      kind: :error,
      duration: 0s,
    )
    if is_wanted and @refused is some(drawn) { download(drawn) }
  }
}

pub fn download(drawn: Sketch) { Files.download(File([json.encode(drawn)], "sketch.json")) }
