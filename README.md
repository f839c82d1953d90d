# Data Model Sketchpad

This page helps a team decide how to store its records, before there's a database. You draw a box
for each kind of record, and wire the boxes together. The page derives the tables and keys, fills
them with made-up rows, and shows what deleting any one row would take with it.

It's written in Stet, and runs in the browser with no server. Stet's pages are experimental, and
this one has been tried only in Chromium.

## Starting it

You need Stet, and Node 22.15 or later. Run this in the project's folder, and then open
http://127.0.0.1:8080.

    stet run --watch

A first visit opens on a small shop, with the deletion of one customer already previewed.

## An example

1. Choose **Sketch**, and then **Start a blank one**.
2. Press **Add box**, and type `Author`. Press **Add box** again, and type `Book`.
3. Drag the **+** on Author's box, and let go on Book's. That draws a wire, whose panel says "Each
   Book has exactly one Author" and "Each Author has any number of Books".
4. Read the two tables below the diagram. The wire has given `books` the column `author_id`.

       authors             books
       id   name           id   name         author_id
       101  Ines Vidal     201  First frost  104
       102  Jon Mbeki      202  On bread     103
       103  Kit Novak      203  Slow trains  101
       104  Lena Roth      204  Small boats  104
                           205  Night shift  101
                           206  Odd maps     101

5. Click Ines Vidal's row. Her three books need an author, so the page says "Deleting Ines Vidal:
   Blocked by 3 rows. Nothing changes."
6. Click the wire's tag, and choose **Cascade**. The page now says "Deleting Ines Vidal: Takes 3
   other rows with it.", and strikes out her row, Slow trains, Night shift and Odd maps.

## Using it

- Press **Add box**, or double-click the paper, to add a box. Click a box to set its name, key and
  fields. Any field can be **Required**, **Unique** or both. The diagram ends an optional one's type
  with "?".
- **Drag a box's +** to another box, to itself, or to empty paper to draw a wire. Click or tap it
  for a menu of the boxes to wire to.
- **Click a wire** to mark each end one or many and required or optional, and to choose whether a
  deletion cascades along it, clears the reference or is blocked. On a one-to-many wire it can also
  **Hand over**: the rows stay, and point at a stand-in, which is the first made-up row of the table
  that they pointed at. In SQL, the stand-in's key is the column's default.
- A wire with many at both ends gets a linking table. **Click a linking table** to give it a name
  and fields. **Make it a box** turns it into an ordinary box with two wires, so that others can
  point at its rows. A pair may then occur twice.
- **Pick a row**, in the tables or by its dot in a box, to preview deleting it. The preview follows
  your edits. **Delete from the sample** carries it out, so that you can try the next one.
- **SQL** has the tables for PostgreSQL or SQLite. **Sketch** has three examples, and saves or opens
  a file. **?** lists the keys.

## The rules

SPEC.md is the owner's brief. These rules settle what it leaves open.

### Tables and their names

- A one-to-one wire gets one unique column. It points at the required end, or in a tie at the end
  that the wire was drawn from.
- Names become lower case with underscores, and tables get a guessed English plural. A linking table
  is named in the same way, or from both its ends if its name is blank. A table's name never begins
  with `sqlite_` or `pg_`, which the databases keep for their own, so it loses that underscore.
- A name that clashes is numbered, as in `orders_2`. A box's table keeps its name in a clash with a
  linking table, and a field keeps its name in a clash with a reference. A note under the field then
  says what the reference is called.
- A linking table's fields come after its two references, which alone are the key. While the wire
  isn't many-to-many, its name and fields are kept, and make nothing.
- **Make it a box** keeps each reference's name, type and rule. A rule that was only the default
  becomes a chosen one, and the second end of a box that was linked to itself stays "other", as in
  `other_person_id`, until it's given a role. A field called `id` is numbered, since the key has
  that name. The new box's rows are made up afresh.

### Fields

- A boolean can't be unique, so that choice lapses while the field is boolean.
- A field from **Add field** takes its type from its name, unlike the `name` field that a new box
  comes with. A last word of quantity, count or stars makes it integer; price, total or amount,
  decimal; on or date, date; and at, timestamp. Otherwise a first word of "is" or "has" makes it
  boolean, and else it's text. That ends when you open or change its menu of types, when the panel
  closes or shows something else, or when another tab changes the sketch.

### Sample rows

- A unique field has its usual made-up values, except that one which would repeat is changed: text
  is numbered, as in "paid 2", and an integer is raised, even past five stars.
- Rows that have the same made-up name are told apart by their tables, as in "Kettle (products)".
- At most one row of a linking table joins a row to itself.
- Sample rows aren't kept. Deleted ones come back at a reload, a shuffle, any change from another
  tab, or a change to the sketch that alters the rows, their references or their rules.

### Deletions

- Until you choose a rule, a required reference blocks, an optional one is cleared, and a linking
  row cascades. A choice of Clear lapses while its column is required, and one of Hand over while
  its wire isn't one-to-many.
- A row that the deletion takes anyway doesn't block it. That's SQL's deferred `NO ACTION`, and not
  `RESTRICT`. So where a chain of cascades leads from a box to the table that holds a reference to
  it, the wire's sentences for Block, Clear and Hand over end "unless a cascade takes them".
- Rows can't be handed to a stand-in that the same deletion takes, or that has been deleted. They
  block the deletion instead, as in a database, and the report says why. No other row takes the
  stand-in's place, and it can be deleted like any other if nothing has to be handed to it.
- Losing a last required partner warns, and doesn't block. No reference column can enforce "Each
  Order has one or more Products", so the page allows the deletion, as a database would. A stand-in
  that's handed a row has a partner, so it gets no warning.
- The report's counts count rows, though it has a line for each column by which a row blocks. A row
  with several fates shows, and is counted under, the first of blocks, cleared and handed over. Each
  of its cells still shows its own. There's a count of the rows that are handed over only if some
  wire has that rule.

### What's in view

- **Add box** fills the paper in view a row at a time. When that's full, the box goes where the
  diagram has to shrink least.
- In a small window, which is up to 760 pixels wide or 520 high, a sketch opens at no less than 70%,
  with its first box in view. That goes for an example or a file too.
- **Show all** fits the diagram, which shows everything down to a zoom of 10%. So does narrowing a
  large window, or adding a table that would be out of view. **Zoom in** stops at 200%.
- A linking table stays in view when fields or wires are added or removed, if its middle was in
  view. A fitted diagram is fitted again. Any other is panned, and shrinks only if that isn't
  enough.
- Resizing the window keeps the open tab and the focus, unless that's on the divider between the
  panes, which a small window doesn't have.

### Presses, keys and Undo

- A press is a click until it strays more than 5 pixels, or a tap until it strays more than 15. A
  double click or tap adds a box only if both of its presses were on bare paper.
- A wire goes to what's on top where it's dropped, and a box's + counts as that box. Dropping it on
  anything but a box or bare paper changes nothing, even on another wire's line.
- Two fingers on the diagram zoom it, wherever they land. The second takes back a drag that the
  first had begun, and until all have lifted they only zoom and pan.
- A key or a click removes only what it's aimed at, so a double click on a field's X removes just
  that field. Delete and Backspace remove the selected box or wire only while the focus is on it, on
  the bare paper or on nothing. A wire's tag and its linking table count as the wire, and a wire
  that's dragged between two boxes takes the focus. A dot, a mark's menu and the side panel don't
  count.
- Undo has 200 steps, and a run of typing in one field, or of arrows on one box, is one of them. A
  reload or a change from another tab clears it.

### Saving

- The browser keeps one sketch, which outlasts a crash and is shared by its tabs. If that can't be
  read, the page says so, and opens the one that an earlier version kept, or else the shop.
- The page asks before replacing the sketch, unless it's blank or an untouched example. It asks even
  if a script or an assistive tool sent the click, with no key or pointer press. If **Replace it**
  finds a change from another tab that this one hadn't shown, the page shows it and asks again.
- After a save fails, as it does when storage is full, closing, reloading or leaving asks first,
  until the next change is saved. The question is the browser's own. A phone's browser may not ask,
  and none does if it crashes or discards the tab, so use **Save as a file** meanwhile.
- A tab with unsaved edits doesn't save over a sketch that another tab has saved since. It says so
  at each change, keeps its edits on screen, and still asks before it's left. A reload shows the
  other tab's sketch, and the two aren't merged.
- A sketch that an earlier version saved, in the browser or as a file, still opens. It has the same
  tables, rows, SQL and previews.

## Limits

The diagram has these limits.

- **Show all** stops at 10%, so some of a very wide or tall sketch stays out of view. **Zoom out**
  can still be pressed there, and does nothing.
- A wire can run behind other boxes, which hide its tag, and a box that gains fields can cover
  what's below it. Moving a box cures both.
- The focus is easily left on nothing, as when the Undo button runs out of steps, or you click on
  plain text. Backspace then removes the selected box and its wires. Undo brings them back, but not
  after a reload.
- On a touch screen that's less than 375 pixels wide, Help is cut off.
- A sketch of 100 to 150 boxes can take 5 seconds to open, and a second for each pick or
  keystroke. A file of over a megabyte is refused.

The tables and their rows have these.

- A table's name can't be set by hand, and some plurals are made plural again, so a box called
  People gets the table `peoples`.
- Deleted sample rows can come back with no notice. Any change from another tab does it, even one
  that only moves a box, and so does adding a field to a box whose table has a reference.
- A stand-in can be handed to itself, so an employee may become her own manager.
- Hand over's default also goes to a new row that names no partner, which then points at the
  stand-in. If the stand-in isn't in the database, that row is refused, even if its partner is
  optional.
- PostgreSQL may refuse to delete a stand-in whose rows a cascade takes anyway, though the page and
  SQLite allow it. Nobody has tried it.

## What's proved, and what's only tested

A proof covers every input, and a test covers only those that it tries. These two commands check
both. The second needs Chromium and sqlite3.

    stet prove --thorough
    stet test --thorough --scripts

The proofs are about the functions in `site/src/rules`, where the files named here are, and cover
only calls that return. That the page's buttons carry out those rules, and that it draws their
answers, is only tested. That includes **Delete from the sample** deleting the row that was
previewed, from the rows on show.

### Proved for every sketch

The claims are in `derive.stet`, `schema.stet` and `sketch.stet`.

- Every many-to-many wire yields exactly one linking table, and no other wire yields any. Its first
  two columns point at the wire's two ends, and together are its whole key. After them it has just
  the wire's fields.
- Every other wire gets exactly one reference column, in the table that its marks call for. The
  column is required just if the end that it points at is, and unique just if the wire is
  one-to-one.
- Every reference column has the rule that was chosen for it, or else the one given above.
- Every reference column points at a table that exists and has a key of one column, and has that
  key's type.
- Every box has a table, which has its key and its fields, and otherwise only references.
- Every field's column has its type. It's required just if the field is, and unique just if the
  field is and isn't boolean.
- No two tables share a name, nor do two columns of a table, and no column is named like one of
  PostgreSQL's own.
- No wire has a loose end. Adding, changing or removing a box or a wire leaves all the others alone,
  except that removing a box takes its own wires.

### Proved for Make it a box

The claims are in `boxing.stet`.

- It acts on just the many-to-many wires. One box and two wires take that wire's place, and every
  other box and wire stays as it was.
- The box has an integer key `id`, and the linking table's fields, each as required and as unique as
  it was.
- Each new wire goes from exactly one of an old end's box to many of the new one, which is required
  just if the opposite end was.
- Each of the linking table's references has a required one in the box's table, with the same
  target, type and rule. That the names are kept, and where the box stands, are only tested.

### Proved for any rows and references

The claims are in `database.stet`.

- A deletion either is blocked and changes nothing, or leaves no row pointing at a missing one.
- The rows that vanish are just the picked one and those that a chain of cascades leads to. Finding
  them always ends, even in a ring.
- Where a row that would stay points at one that would go, that reference's rule decides. Clear
  empties it, Hand over points it at the stand-in, and Block blocks the deletion. Hand over blocks
  too if no stand-in would be left. Nothing else blocks, and no other reference changes.
- Deleting removes or moves just the rows and references that the preview found.

### Proved for the sample rows, after any deletions

The claims are in `model.stet`, `impact.stet` and `promises.stet`.

- Each reference belongs to a reference column, and has that column's target table and rule. No cell
  holds two.
- Every required reference is filled, and different rows of a box's table have different keys. That
  no row is listed twice is only tested.
- Whatever the shuffle, no field's cell is empty, and no two rows have the same text in a unique
  field. That the values suit their types, and so differ to a database too, is only tested.
- Each reference shows in its cell as its target's key, and a reference cell is either empty or
  shows the key of a row that's there.
- The preview marks each row as the rules above say, and each cell that's cleared, blocks or is
  handed over. A row with several fates has the first of blocks, cleared and handed over.
- Deleting takes just the rows that were marked to go. In the others, it clears or hands over just
  the references that were marked, and leaves the rest as they were. It never empties a required
  one. That their keys and fields read the same afterwards is only tested.
- Unless the deletion is blocked, there's a warning for just those rows that stay and lose their
  last required partner without being handed another, on any kind of wire. A row that's warned of
  really has none afterwards.
- When the page works out which tables a deletion's cascades can reach, it never misses one. That it
  lists no others is only tested, and so is which wires then say "unless a cascade takes them".

Two things are checked on every call, and not proved: that a made-up reference joins two rows that
exist, and that a table with a unique field has no more than 11 rows.

### Only tested

- Tests check that each table has made-up rows, and that they obey the wires' other marks: each row
  has the partner that it needs, no two share a one-to-one partner, and no pair is linked twice.
  That at most one linking row joins a row to itself is proved of the pairs as they're chosen
  (`samples.stet`), and tested of the rows.
- They check how tables, columns and rows are named, which fields get a note, which type a new field
  gets, and that any name can go in SQL.
- They compare the tables, rows, SQL and previews of one old sketch, and of the three examples, with
  a record of what they were.
- They check the counts, sentences, wire tags and tree of causes, how a UUID is shortened for its
  cell, all that's drawn, dragged, undone or saved, and the example above. That the sketch outlasts
  a killed browser was tried by hand, and so was choosing to stay when the browser asks.
- They check that a click, tap, drag or pinch changes only what it's aimed at. Touch is Chromium's
  emulation, and not a real phone. The tests have to send a double tap's last event themselves, so
  whole ones were tried by hand.
- They check that no tab saves over another's work without having shown it. Two saves within a few
  milliseconds can still lose one, since browsers have no lock for them.
- `test/sqlite.stet` loads the SQL into SQLite for 55 sketches. It tries to repeat each key, to
  empty and repeat each field, and to empty, share and misdirect each reference column, and expects
  just the refusals that the sketch calls for. Then it tries deleting each row, and compares what's
  left with the page's answer. Where a wire hands over, it also deletes the rows one after another.
- PostgreSQL's SQL goes through the same tries in SQLite, with its foreign keys moved into their
  tables. Its types and reserved names are checked as text. It hasn't been run in PostgreSQL itself,
  so nothing shows that PostgreSQL allows and refuses the same deletions as the page.

## The code

The page starts at `site/src/app.stet`. `stet release` writes the finished site to `site/dist`.

`site/src/rules` has plain functions, with their claims, and with their tests beside them. Some spec
functions and test models restate the code on purpose. Keep them apart from it, or one slip would
change both.

| To find | Look in |
|-|-|
| What people draw, and what's saved | `sketch.stet`, `table_fields.stet` and `examples.stet` |
| The tables that a sketch comes to | `derive.stet`, `schema.stet`, `names.stet` and `sql.stet` |
| Make it a box | `boxing.stet` |
| The made-up rows and their values | `samples.stet` and `values.stet` |
| A `Model`, which is a sketch with its tables and rows | `model.stet` |
| A `Preview`, which is the rows and references that a deletion reaches | `database.stet` |
| An `Impact`, which adds each row's fate and its cause | `impact.stet` and `promises.stet` |
| The English for wires and deletions | `wording.stet` |
| Where boxes and wires are drawn | `layout.stet` and `geometry.stet` |

`site/src/state` has the vars and what changes them.

| To find | Look in |
|-|-|
| The open sketch, Undo, the selection and the picked row | `editor.stet` |
| Storage, other tabs, failed saves and downloads | `saving.stet` |
| Opening an example or a file, and asking first | `documents.stet` |
| The types that follow the names of new fields | `guessing.stet` |
| Whether a press is a click, a drag, a pan or a pinch | `presses.stet` |
| What a drag does | `dragging.stet` |
| Adding boxes and wires, and moving a box by keys | `drawing.stet` |
| The keyboard's shortcuts | `commands.stet` |
| Panning, zooming and fitting | `camera.stet` |
| What's brought into view after a change | `keep_in_view.stet` |

`site/src/views` draws the page, and each view's styles are beside it.

The page's tests are in `site/src`, with a file for each subject. They share the steps in
`driver.tests` and `pointer.tests`. The scripts in `test` run the SQL, and check that the animations
use only cheap properties.

The page uses Stet's look, data_table, panes, tree_view, code_view, gestures, undo, icons, dialog,
menus, tabs, toasts, tooltips and shortcuts. Of zoomable it uses just the buttons, since the paper
has no edges. It leaves out uploads, since the one file that it opens is read in place and never
sent, and combobox, since its lists are short enough for a menu.
