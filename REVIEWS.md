# Reviews

## 2027-01-08, at f87afc1 (touch, dragging and saving)

I looked where the review below didn't, and found three bugs. Each changes the sketch in a way that
nobody asked for. I found no wrong table or preview. That review's two bugs are still open.

### Bugs

1. **On a touch screen, one tap on a box's + can draw a wire that nobody chose.**
   - Input: open the shop on a phone that's held sideways, at 844 by 390. Tap Review's + once.
   - Right answer: the menu of boxes to wire to opens, as it does for a mouse at 800 by 390, and
     the sketch stays as it is until one is chosen.
   - What it did: it wired Review to Customer, so `customers` got a required `review_id`. That's
     still there after a reload. It's the same at 667 by 375, 800 by 390 and 915 by 412.
   - On the other boxes that I tapped, and on an upright phone or a tablet, the tap draws no wire,
     but the menu closes as soon as it opens.

2. **A pinch with a finger on a box moves the box, and doesn't zoom.**
   - Input: open the shop on a phone, at 390 by 800. Put one finger on the middle of Customer and
     another on the middle of Review, and pinch them together.
   - Right answer: the diagram shrinks, and the sketch stays as it is. The help says "pinch or
     Ctrl-scroll to zoom", and that works when both fingers are on bare paper.
   - What it did: the zoom stayed at 70%, and Review moved from 210, 220 to 150, 150. It's still
     there after a reload. With the second finger on bare paper, Customer moved and the view panned.

3. **A wire that's dropped on another box's +, or on a linking table, makes a stray box.**
   - Input: in the shop at 1440 by 900, drag Product's + to Review's +. Let go 2 pixels above its
     middle, or 2 to the right of it.
   - Right answer: a wire from Product to Review, as when it's let go on the very middle. README.md
     says to drag a + "to another box, to itself, or to empty paper", and this isn't empty paper.
   - What it did: it added a box called Record, with a `product_sku`, and Review got no wire. Most
     of the + does this.
   - Dropping Review's + on the middle of `orders_products` also adds a Record, with a `review_id`.
     It should add nothing, since only a box can be wired to.

### For the owner to decide

- **A new wire sends `orders_products` mostly out of view.** In the shop at 1440 by 900, drag
  Product's + to Review. The linking table jumps above its wire, and only its dots show. The ticket
  called that jump clumsy, but asked for a cure only when fields change.
- **Moving a box in another tab undoes this tab's sample deletions.** Delete Order 203 from the
  sample, and then move Review in a second tab. The order is back, with no notice and no Undo.
  README.md's list of what brings rows back doesn't have this.
- **A wire can run behind other boxes, which hide its tag.** With twelve boxes in three rows, the
  wire from the end of one row to the start of the next looks as if it joins a box on the way.
- **Some plurals are made plural again.** Boxes called People, Children and Menus get the tables
  `peoples`, `childrens` and `menuses`. A table's name can't be set by hand.
- **The toolbar needs 375 pixels on a touch screen.** At 360, Help is cut off.

### What I tried

All of it was on the built page, in Chromium. Touch was Chromium's emulation, and not a real phone.
I didn't try PostgreSQL, for the reason given below.

- Taps at nine screen sizes, pinches, a wire dragged by finger, and drops on things other than boxes.
- Double clicks and double taps on the buttons of the box's and the wire's panels, at three sizes.
  None removed anything extra. A double tap on Forum or Start a blank one adds the stray box of the
  last review's first bug.
- 511 random sketches with 1,533 wires, for things that README.md calls only tested. The rows obeyed
  every wire's marks, and no two had the same label. Make it a box kept each reference's name and
  rule all 700 times. In 2,044 previews, the dots and the tree agreed with the tables.
- Killing the browser just after an edit, blocked and full storage, a frozen tab, coming back by
  Back, and another tab's edit while "Replace your sketch?" was open. Nothing was lost unannounced.
- Names in Hindi, Thai, Hebrew and Russian, a file with a byte order mark, and a cascade through
  twelve tables.
- Many wires. With 100 boxes and 160 wires, opening took 4 s, a pick 1 s and a keystroke 0.4 s.

## 2027-01-08, at d60614e (after Hand over)

I found two small bugs, and no wrong table, preview, deletion or SQL.

### Bugs

1. **A double click on a dialog's button or a mark's menu adds a box to the sketch.**
   - Input: in the shop at 1440 by 900, rename Customer to Client. Choose Sketch, then Forum, and
     double-click **Keep mine**. The clicks were 80 ms apart, and then 200.
   - Right answer: the sketch stays as it was, since that's what the button says.
   - What it did: it added a box called Record, with a table `records`, and saved it. The box is
     still there after a reload.
   - **Replace it** does the same to the new sketch, so a blank one isn't blank. The page then says
     "Undo brings back the sketch you had", but one Undo only removes the stray box.
   - A box is also added if you open the mark at Customer's end of Customer – Order, and
     double-click "Each Order has at most one Customer".

2. **Show all leaves boxes out of view on a phone.**
   - Input: at 390 by 800, open a sketch with 11 boxes in a row, 420 apart as the examples' are.
     Press **Show all**.
   - Right answer: all 11 are in view. README.md says "Fitting the diagram shows everything".
   - What it did: it stopped at 10%, with the first and last boxes wholly out of view. **Zoom out**
     can still be pressed, and does nothing. Ten boxes are cut off at both ends, and nine fit.

### For the owner to decide

- **The default tab of SQL, PostgreSQL's, has never run in PostgreSQL.** I couldn't run it either,
  since it won't run as root and a session may not change user. One case is worth trying first.
  PostgreSQL is thought to check `SET DEFAULT` at once, so it may refuse to delete a stand-in whose
  rows a cascade would take anyway. The page and SQLite allow that.
- **Hand over's default also applies to new rows.** Choose it on Customer – Review, load SQLite's
  script with its rows, and insert a review that names no author. It silently becomes Ada Okafor's.
  Without the rows, that insert is refused, though the author is optional. The ticket asks for this
  default, but neither the panel nor the SQL's comment mentions inserts.
- **Backspace removes the selected box when the focus is on nothing,** as README.md says, and that's
  easy to reach by accident. Click Customer, Add field and Undo, and press Backspace: Customer and
  its two wires go. It's the same after a click on the "Deleting…" line above the tables. Undo
  brings them back, but not after a reload.
- **Add field may bring deleted sample rows back.** Delete Ada Okafor from the shop's sample. A new
  field in Customer leaves her deleted, but one in Order restores every row, with no notice.
- **A box that grows covers what's below it.** Four more fields in the forum's Post hide the tag of
  Comment's wire to itself. With eight, Comment hides Post's dots. Moving a box cures it.
- **A stand-in can be handed to itself.** In the company, make the reports' end of Employee –
  Employee required, choose Hand over, and pick Bo Lindqvist. Ada Okafor becomes her own manager.

### What I tried

All of it was on the built page, in Chromium.

- 336 random sketches, opened as files, with odd names, every mark and rule, wires from a box to
  itself, and shuffles. SQLite ran the SQL that the page copies, and agreed with the page about
  2,871 previews and 1,892 deletions, cell by cell. The counts and last-partner warnings were right.
- 2,880 random clicks, drags and edits. The panel's fields always matched what was saved, a second
  tab drew the same diagram, and undoing and redoing everything gave the first and last sketches.
- Adding, removing and undoing fields, at six window sizes and several zooms. In 1,609 checks, no
  linking table left the view.
- Empty, cut-off and malformed files, damaged storage, two tabs, replacing a sketch and getting it
  back, keys while a dialog or a menu is open, and typing through an input method.
- Size. With 150 boxes of ten fields, opening took 5 s, a pick 1.4 s and a keystroke under 1 s.
- Two planted slips, in a copy: one listed every made-up row twice, and one had **Delete from the
  sample** always take its table's first row. All 120 claims were still proved, so README.md now
  says that those two things are only tested.
