# Reviews

## 2027-01-08, at d60614e (after Hand over)

I found two small bugs, and no wrong table, preview, deletion or SQL.

### Bugs

1. **A double click on a dialog's button or a mark's menu adds a box to the sketch.**
   - Input: in the shop at 1440 by 900, rename Customer to Client. Choose Sketch, then Forum, and
     double-click **Keep mine**. The clicks were 80 ms apart, and then 200.
   - Right answer: the sketch stays as it was, since that's what the button says.
   - What it did: it added a box called Record, with a table `records`, and saved it. The box is
     still there after a reload.
   - **Replace it** does the same to the new sketch, so a blank one isn't blank. The page then says
     "Undo brings back the sketch you had", but one Undo only removes the stray box.
   - A box is also added if you open the mark at Customer's end of Customer – Order, and
     double-click "Each Order has at most one Customer".

2. **Show all leaves boxes out of view on a phone.**
   - Input: at 390 by 800, open a sketch with 11 boxes in a row, 420 apart as the examples' are.
     Press **Show all**.
   - Right answer: all 11 are in view. README.md says "Fitting the diagram shows everything".
   - What it did: it stopped at 10%, with the first and last boxes wholly out of view. **Zoom out**
     can still be pressed, and does nothing. Ten boxes are cut off at both ends, and nine fit.

### For the owner to decide

- **The default tab of SQL, PostgreSQL's, has never run in PostgreSQL.** I couldn't run it either,
  since it won't run as root and a session may not change user. One case is worth trying first.
  PostgreSQL is thought to check `SET DEFAULT` at once, so it may refuse to delete a stand-in whose
  rows a cascade would take anyway. The page and SQLite allow that.
- **Hand over's default also applies to new rows.** Choose it on Customer – Review, load SQLite's
  script with its rows, and insert a review that names no author. It silently becomes Ada Okafor's.
  Without the rows, that insert is refused, though the author is optional. The ticket asks for this
  default, but neither the panel nor the SQL's comment mentions inserts.
- **Backspace removes the selected box when the focus is on nothing,** as README.md says, and that's
  easy to reach by accident. Click Customer, Add field and Undo, and press Backspace: Customer and
  its two wires go. It's the same after a click on the "Deleting…" line above the tables. Undo
  brings them back, but not after a reload.
- **Add field may bring deleted sample rows back.** Delete Ada Okafor from the shop's sample. A new
  field in Customer leaves her deleted, but one in Order restores every row, with no notice.
- **A box that grows covers what's below it.** Four more fields in the forum's Post hide the tag of
  Comment's wire to itself. With eight, Comment hides Post's dots. Moving a box cures it.
- **A stand-in can be handed to itself.** In the company, make the reports' end of Employee –
  Employee required, choose Hand over, and pick Bo Lindqvist. Ada Okafor becomes her own manager.

### What I tried

All of it was on the built page, in Chromium.

- 336 random sketches, opened as files, with odd names, every mark and rule, wires from a box to
  itself, and shuffles. SQLite ran the SQL that the page copies, and agreed with the page about
  2,871 previews and 1,892 deletions, cell by cell. The counts and last-partner warnings were right.
- 2,880 random clicks, drags and edits. The panel's fields always matched what was saved, a second
  tab drew the same diagram, and undoing and redoing everything gave the first and last sketches.
- Adding, removing and undoing fields, at six window sizes and several zooms. In 1,609 checks, no
  linking table left the view.
- Empty, cut-off and malformed files, damaged storage, two tabs, replacing a sketch and getting it
  back, keys while a dialog or a menu is open, and typing through an input method.
- Size. With 150 boxes of ten fields, opening took 5 s, a pick 1.4 s and a keystroke under 1 s.
- Two planted slips, in a copy: one listed every made-up row twice, and one had **Delete from the
  sample** always take its table's first row. All 120 claims were still proved, so README.md now
  says that those two things are only tested.
