import ./derive { derive }
import ./fixtures { end, wired }
import ./sketch { Rule }

test "each rule has its own consequence" {
  said = Rule.all.map(rule => {
    drawn = wired(["Team", "Desk"], [(end(1, "0..*"), end(0, "0..1", rule))])
    consequence(drawn, derive(drawn), derive(drawn).foreign_keys()[0])
  })

  expect said == [
    "Deleting one Team takes its desks with it",
    "Deleting one Team keeps its desks, with no team_id",
    "Deleting one Team is refused while it has desks",
  ]
}

expect kind(Wire { start: end(0, "1"), finish: end(1, "0..*") }) == "one to many"
