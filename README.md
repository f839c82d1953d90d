# Data Model Sketchpad

Draw a box for each kind of record, and wire the boxes together. The page derives the tables and
keys, fills them with made-up rows, and shows what deleting any one row would take with it.

It's written in Stet, and runs in the browser with no server. Stet's pages are experimental, and
this one has been tried only in Chromium.

    stet run --watch                  # serves it on port 8080, and needs Node 22.15 or later
    stet prove --thorough
    stet test --thorough --scripts    # needs Chromium and sqlite3
    stet release                      # writes the site to site/dist

## Using it

- **Add box**, or double-click the paper. Click a box to set its name, key and fields. Any field
  can be **Required**, **Unique** or both. The diagram ends an optional one's type with "?".
- **Drag a box's +** to another box, to itself, or to empty paper to draw a wire. Click or tap it
  for a menu of the boxes to wire to.
- **Click a wire** to mark each end one or many and required or optional, and to choose whether a
  deletion cascades along it, clears the reference or is blocked. On a one-to-many wire it can also
  **Hand over**: the rows stay, and point at a stand-in, which is the first made-up row of the table
  that they pointed at. In SQL, the stand-in's key is the column's default.
- **Click a linking table** to give it a name and fields. **Make it a box** turns it into an
  ordinary box with two wires, so that others can point at its rows. A pair may then occur twice.
- **Pick a row**, in the tables or by its dot in a box, to preview deleting it. The preview follows
  your edits. **Delete from the sample** carries it out, so that you can try the next one.
- **SQL** has the tables for PostgreSQL or SQLite. **Sketch** has three examples, and saves or opens
  a file. **?** lists the keys.

## Where the brief is silent

- Losing a last required partner warns, and doesn't block. No reference column can enforce "Each
  Order has one or more Products", so the page allows the deletion, as a database would.
- A row that the deletion takes anyway doesn't block it. That's SQL's deferred `NO ACTION`, and not
  `RESTRICT`. So where a chain of cascades leads from a box to the table that holds a reference to
  it, the wire's sentences for Block, Clear and Hand over end "unless a cascade takes them".
- Until you choose a rule, a required reference blocks, an optional one is cleared, and a linking
  row cascades. A choice of Clear lapses while its column is required, and one of Hand over while
  its wire isn't one-to-many.
- Rows can't be handed to a stand-in that the same deletion takes, or that has been deleted. They
  block the deletion instead, as in a database, and the report says why. No other row takes the
  stand-in's place, and it can be deleted like any other if nothing has to be handed to it.
- A stand-in that's handed a row has a partner, so there's no warning that it loses its last one.
- A row with several fates shows, and is counted under, the first of blocks, cleared and handed
  over. Each of its cells still shows its own. The report has a count of the rows that are handed
  over only if some wire has that rule.
- A one-to-one wire gets one unique column. It points at the required end, or in a tie at the end
  that the wire was drawn from.
- Names become lower case with underscores, and tables get a guessed English plural. A name that
  clashes is numbered, as in `orders_2`. A table's name never begins with `sqlite_` or `pg_`, which
  the databases keep for their own, so it loses that underscore.
- A field keeps its name even if a wire makes a column of that name, and the reference is numbered.
  A note under the field then says what the reference is called.
- A linking table's name is made as a box's is, or from both its ends if it's blank. In a clash, a
  box's table keeps its name. The fields come after the two references, which alone are the key.
  While the wire isn't many-to-many, the name and fields are kept, and make nothing.
- Making a box keeps each reference's name, type and rule. A rule that was only the default becomes
  a chosen one, and the second end of a box that was linked to itself stays "other", as in
  `other_person_id`, until it's given a role. A field called `id` is numbered, since the key has
  that name. The new box's rows are made up afresh.
- A boolean can't be unique, so that choice lapses while the field is boolean.
- A unique field has its usual made-up values, except that one which would repeat is changed: text
  is numbered, as in "paid 2", and an integer is raised, even past five stars.
- A field from **Add field** takes its type from its name. A last word of quantity, count or stars
  makes it integer; price, total or amount, decimal; on or date, date; and at, timestamp. Otherwise
  a first word of "is" or "has" makes it boolean, and else it's text. That ends when you open or
  change its menu of types, when the panel closes or shows something else, or when another tab
  changes the sketch. The `name` field that a new box comes with doesn't follow its name.
- **Add box** fills the paper in view a row at a time. When that's full, the box goes where the
  diagram has to shrink least.
- In a small window, which is up to 760 pixels wide or 520 high, a sketch opens at no less than 70%,
  with its first box in view. That goes for an example or a file too. Fitting the diagram shows
  everything, down to a zoom of 10%. So does narrowing a large window, or adding a table that would
  be out of view.
- A linking table stays in view when fields or wires are added or removed, if its middle was in
  view. A fitted diagram is fitted again. Any other is panned, and shrinks only if that isn't enough.
- Rows that have the same made-up name are told apart by their tables, as in "Kettle (products)".
- At most one row of a linking table joins a row to itself.
- The report has a line for each column by which a row blocks, but its counts count rows.
- The browser keeps one sketch, which outlasts a crash and is shared by its tabs. The page asks
  before replacing it, unless it's blank or an untouched example. It asks after plain clicks too,
  which a script or an assistive tool may send with no key or pointer press.
- After a save fails, as it does when storage is full, closing, reloading or leaving asks first,
  until the next change is saved. The question is the browser's own. A phone's browser may not ask,
  and none does if it crashes or discards the tab, so use **Save as a file** meanwhile.
- A tab with unsaved edits doesn't save over a sketch that another tab has saved since. It says so at
  each change, keeps its edits on screen, and still asks before it's left. A reload shows the other
  tab's sketch, and the two aren't merged.
- If **Replace it** finds a change from another tab that this one hadn't shown, the page shows it and
  asks again.
- Delete and Backspace remove the selected box or wire only while the focus is on it, on the bare
  paper or on nothing. A wire's tag and its linking table count as the wire, and a wire that's
  dragged between two boxes takes the focus. A dot, a mark's menu and the side panel don't count.
- A key or a click removes only what it's aimed at, so a double click on a field's X removes just
  that field.
- A press is a click until it strays more than 5 pixels, or a tap until it strays more than 15.
- A double click or tap adds a box only if both of its presses were on bare paper.
- A wire goes to what's on top where it's dropped, and a box's + counts as that box. Dropping it on
  anything but a box or bare paper changes nothing, even on another wire's line.
- Two fingers on the diagram zoom it, wherever they land. The second takes back a drag that the first
  had begun, and until all have lifted they only zoom and pan.
- Resizing the window keeps the open tab and the focus, unless that's on the divider between the
  panes, which a small window doesn't have.
- Undo has 200 steps, and a run of typing in one field, or of arrows on one box, is one of them. A
  reload or a change from another tab clears it.
- Sample rows aren't kept. Deleted ones come back at a reload, a shuffle, or a change to the sketch
  that alters the rows, their references or their rules.

## Limits

- **Show all** stops at 10%, so some of a very wide or tall sketch stays out of view.
- Any change from another tab brings deleted sample rows back, even one that only moves a box.
- Hand over's default also goes to a new row that names no partner, which then points at the
  stand-in.
- PostgreSQL may refuse to delete a stand-in whose rows a cascade takes anyway, though the page and
  SQLite allow it. Nobody has tried it.

## The rules, and what's proved

The proofs are about the functions in `site/src/rules`, where the files named here are, and cover
only calls that return. That the page's buttons carry out those rules, and that it draws their
answers, is only tested. That includes **Delete from the sample** deleting the row that was
previewed, from the rows on show.

Proved for every sketch (`derive.stet`, `schema.stet` and `sketch.stet`):

- Every many-to-many wire yields exactly one linking table, and no other wire yields any. Its first
  two columns point at the wire's two ends, and together are its whole key. After them it has just
  the wire's fields.
- Every other wire gets exactly one reference column, in the table that its marks call for. The
  column is required just if the end that it points at is, and unique just if the wire is
  one-to-one.
- Every reference column has the rule that was chosen for it, or else the one given above.
- Every reference column points at a table that exists and has a key of one column, and has that
  key's type.
- Every box has a table, which has its key and its fields, and otherwise only references.
- Every field's column has its type. It's required just if the field is, and unique just if the
  field is and isn't boolean.
- No two tables share a name, nor do two columns of a table, and no column is named like one of
  PostgreSQL's own.
- No wire has a loose end. Adding, changing or removing a box or a wire leaves all the others alone,
  except that removing a box takes its own wires.

Proved for Make it a box (`boxing.stet`):

- It acts on just the many-to-many wires. One box and two wires take that wire's place, and every
  other box and wire stays as it was.
- The box has an integer key `id`, and the linking table's fields with their marks.
- Each new wire goes from exactly one of an old end's box to many of the new one, which is required
  just if the opposite end was.
- Each of the linking table's references has a required one in the box's table, with the same
  target, type and rule. That the names are kept, and where the box stands, are only tested.

Proved for any rows and references (`database.stet`):

- A deletion either is blocked and changes nothing, or leaves no row pointing at a missing one.
- The rows that vanish are just the picked one and those that a chain of cascades leads to. Finding
  them always ends, even in a ring.
- Where a row that would stay points at one that would go, that reference's rule decides. Clear
  empties it, Hand over points it at the stand-in, and Block blocks the deletion. Hand over blocks
  too if no stand-in would be left. Nothing else blocks, and no other reference changes.
- Deleting removes or moves just the rows and references that the preview found.

Proved for the sample rows, after any deletions (`model.stet`, `impact.stet` and `promises.stet`):

- Each reference belongs to a reference column, and has that column's target table and rule. No cell
  holds two.
- Every required reference is filled, and different rows of a box's table have different keys. That
  no row is listed twice is only tested.
- Whatever the shuffle, no field's cell is empty, and no two rows have the same text in a unique
  field. That the values suit their types, and so differ to a database too, is only tested.
- Each reference shows in its cell as its target's key, and a reference cell is either empty or
  shows the key of a row that's there.
- The preview marks each row as the rules above say, and each cell that's cleared, blocks or is
  handed over. A row with several fates has the first of blocks, cleared and handed over.
- Deleting takes just the rows that were marked to go. In the others, it clears or hands over just
  the references that were marked, and leaves the rest as they were. It never empties a required
  one. That their keys and fields read the same afterwards is only tested.
- Unless the deletion is blocked, there's a warning for just those rows that stay and lose their
  last required partner without being handed another, on any kind of wire. A row that's warned of
  really has none afterwards.
- When the page works out which tables a deletion's cascades can reach, it never misses one. That it
  lists no others is only tested, and so is which wires then say "unless a cascade takes them".

Two things are checked on every call, and not proved: that a made-up reference joins two rows that
exist, and that a table with a unique field has no more than 11 rows.

Only tested:

- That each table has made-up rows, and that they obey the other marks: each row has the partner
  that it needs, no two share a one-to-one partner, and no pair is linked twice. That at most one
  linking row joins a row to itself is proved of the pairs as they're chosen (`samples.stet`), and
  tested of the rows.
- How tables, columns and rows are named, which fields get a note, which type a new field gets, and
  that any name can go in SQL.
- That a sketch saved before fields had marks has the same tables, rows and SQL as it had then, and
  the previews that it had before there was Hand over.
- The counts, sentences, wire tags and tree of causes, how a UUID is shortened for its cell, and all
  that's drawn, dragged, undone or saved. That the sketch outlasts a killed browser was tried by
  hand, and so was choosing to stay when the browser asks.
- That a click, tap, drag or pinch changes only what it's aimed at, and that no tab saves over
  another's work without having shown it. Two saves within a few milliseconds can still lose one,
  since browsers have no lock for them. Touch is Chromium's emulation, and not a real phone. The
  tests have to send a double tap's last event themselves, so whole ones were tried by hand.
- The SQL. `test/sqlite.stet` loads it into SQLite for 55 sketches. It tries to repeat each key, to
  empty and repeat each field, and to empty, share and misdirect each reference column, and expects
  just the refusals that the marks call for. Then it tries deleting each row, and compares what's
  left with the page's answer. Where a wire hands over, it also deletes the rows one after another.
- PostgreSQL's SQL goes through the same tries in SQLite, with its foreign keys moved into their
  tables. Its types and reserved names are checked as text. It hasn't been run in PostgreSQL itself,
  so nothing shows that PostgreSQL allows and refuses the same deletions as the page.

## The code

`site/src/rules` has plain functions, `site/src/state` has the vars and what changes them, and
`site/src/views` draws. The page's tests are in `site/src`.

It uses Stet's look, data_table, panes, tree_view, code_view, gestures, undo, icons, dialog, menus,
tabs, toasts, tooltips and shortcuts. Of zoomable it uses just the buttons, since the paper has no
edges. It leaves out uploads, since the one file that it opens is read in place and never sent,
and combobox, since its lists are short enough for a menu.
