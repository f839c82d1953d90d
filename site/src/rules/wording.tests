import ./fixtures { AnyEnd, end, tangle, wired }
import ./schema { TableId }
import ./sketch { Rule }

test "each rule has its own consequence" {
  said = Rule.all.map(rule => {
    drawn = wired(["Team", "Desk"], [(end(1, "0..*"), end(0, "0..1", rule))])
    consequence(Model(drawn), Model(drawn).schema.foreign_keys()[0])
  })

  expect said == [
    "Deleting one Team takes its desks with it",
    "Deleting one Team keeps its desks, with no team_id",
    "Deleting one Team is refused while it has desks",
    "Deleting one Team hands its desks over to Team 101",
  ]
}

test "a wire's sentence says so if its stand-in has been deleted" {
  drawn = wired(["Team", "Desk"], [(end(0, "1", :hand_over), end(1, "0..*"))])
  made =
    Model(drawn, deleted: Model(drawn).database.rows_of(:entity(1)) + [stand_in_of(:entity(0))])
  expect consequence(made, made.schema.foreign_keys()[0])
    == "Deleting one Team can’t hand its desks over to the deleted Team 101, so they block it"
}

expect kind(Wire { start: end(0, "1"), finish: end(1, "0..*") }) == "one to many"

fn has_exception(made: Model, foreign_key: ForeignKey) -> Bool {
  consequence(made, foreign_key).ends_with(", unless a cascade takes them")
}

test "a deletion does what a sentence with no exception says" (
  wires: [(AnyEnd, AnyEnd)],
  seed: u8,
) {
  made = Model(tangle(wires), seed)
  for foreign_key in made.schema.foreign_keys().filter(it => not has_exception(made, it)) {
    for row in made.database.rows_of(foreign_key.holder) {
      picked = made.database.target(row, foreign_key.position) else continue
      if picked == row { continue }
      preview = made.database.preview(picked)
      match foreign_key.reference.on_delete {
        :cascade => expect preview.vanishing.has(row)
        :clear | :hand_over => expect not preview.vanishing.has(row)
        :block => expect preview.is_blocked()
      }
    }
  }
}

// Tries every chain of one to `most` cascading references.
fn has_chain(all: [ForeignKey], from: TableId, to: TableId, most: Int) -> Bool {
  most > 0 and all.any(it => {
    it.reference.on_delete == :cascade
      and it.reference.target == from
      and (it.holder == to or has_chain(all, it.holder, to, most - 1))
  })
}

test "Block, Clear and Hand over have the exception just where cascades lead to their table" (
  wires: [(AnyEnd, AnyEnd)],
) {
  made = Model(tangle(wires))
  all = made.schema.foreign_keys()
  for it in all {
    // No chain needs to pass through any of the four boxes twice.
    is_reached = has_chain(all, it.reference.target, it.holder, 4)
    expect has_exception(made, it) == (it.reference.on_delete != :cascade and is_reached)
  }
}

test "each tally has its words, and Hand over has one just if some wire has that rule" {
  (rule, is_blocked, wanted) = each(
    (Rule.clear, false, "vanish, lose a reference, block it"),
    (Rule.clear, true, "would vanish, would lose a reference, block it"),
    (Rule.hand_over, false, "vanish, lose a reference, handed over, block it"),
    (Rule.hand_over, true, "would vanish, would lose a reference, would be handed over, block it"),
  )
  made = Model(wired(["Team", "Desk"], [(end(0, "0..1", rule), end(1, "0..*"))]))
  found = Impact { picked: stand_in_of(:entity(0)), is_blocked, effects: [], stranded: [] }
  expect tallies(found, made.schema).map(it => it.words).join(", ") == wanted
}

test "a refusal names a stand-in that the deletion would take, and then says what to do" {
  made = Model(wired(["Team", "Desk"], [(end(0, "1", :hand_over), end(1, "1..*"))]))
  expect refusal_advice(impact.assess(made, stand_in_of(:entity(0))), made)
    == "Team 101 is the stand-in and would be deleted, so can’t be handed any rows. "
      + "Delete the blocking rows first, or change their wire’s rule."
}
