// Makes up rows that obey every mark on the sketch. Where a mark allows it, some row is left with
// no partner, so that the difference between "optional" and "required" can be seen.
import random { Rng }
import ./database { Database, Pointer, RowId, fills, fills_required_columns, fit_their_columns }
import ./schema { ForeignKey, Schema, TableId, are_in_different_columns }
import ./sketch { Sketch }

const fewest_rows = 4
const most_rows = 8
const extra_links = 3

// No table has more rows than a linking table may.
pub const row_limit = most_rows + extra_links

// The rows that each row of a table points at, by their numbers, for one of its reference columns.
data Filling { foreign_key: ForeignKey, targets: List<Int?> }

// `derived` has to be the schema of `drawn`. The same seed always gives the same rows.
pub fn make_up(drawn: Sketch, derived: Schema, seed: Int) -> Database {
  proved require derived.follows(drawn)
  claim fit_their_columns(result.pointers, derived) and fills_required_columns(result, derived)
  claim every row in result.rows { row.number >= 0 }

  var counts = row_counts(drawn, derived), fillings = List<Filling>()
  for id, _ in drawn.wires {
    invariant every filling in fillings {
      derived.has_foreign_key(filling.foreign_key)
        and not _rest.has(filling.foreign_key.reference.wire)
    }

    invariant are_in_different_columns(fillings.map(it => it.foreign_key))
    invariant have_rows(counts) and every it in fillings {
      if it.foreign_key.column.is_required {
        is_full(it.targets, counts.get(it.foreign_key.holder))
      }
    }

    invariant every it: ForeignKey {
      if derived.has_foreign_key(it) and not _rest.has(it.reference.wire) {
        any filling in fillings { filling.foreign_key == it }
      }
    }

    // Adding a linking table's count leaves the boxes' counts high enough.
    invariant every it: ForeignKey {
      if derived.has_foreign_key(it) { has_enough_targets(it, counts) }
    }

    // Each wire has its own numbers, so that drawing one doesn't reshuffle the others.
    var rng = random.new(i128(seed) * 1000 + id)
    match derived.foreign_keys_of(id) {
      [only] => fillings.push(Filling {
        foreign_key: only,
        targets: targets(drawn, only, counts, edit rng),
      })
      [left, right] => {
        pairs = linked_pairs(drawn, left, right, counts, edit rng)
        counts[:link(id)] = pairs.size
        fillings.push(Filling { foreign_key: left, targets: pairs.map(pair => some(pair.0)) })
        fillings.push(Filling { foreign_key: right, targets: pairs.map(pair => some(pair.1)) })
      }
      else => panic("a wire has one reference column, or two in its linking table")
    }
  }

  assemble(counts, fillings)
}

spec fn is_full(numbers: [Int?], row_count: Int?) -> Bool {
  numbers.size >= (row_count else 0) and every number in numbers { number is not none }
}

// Each box has a row to point at, besides the one that may be left with no partner.
spec fn have_rows(counts: Map<TableId, Int>) -> Bool {
  every home, count in counts {
    if home is :entity(_) { count >= 2 }
  }
}

// A column that's required and unique needs a target of its own for every row.
spec fn has_enough_targets(it: ForeignKey, counts: Map<TableId, Int>) -> Bool {
  not (it.column.is_unique and it.column.is_required)
    or (counts.get(it.reference.target) else 0) >= (counts.get(it.holder) else 0)
}

spec fn is_made_for(pointer: Pointer, foreign_key: ForeignKey) -> Bool {
  pointer.from.home == foreign_key.holder
    and pointer.column == foreign_key.position
    and pointer.to.home == foreign_key.reference.target
    and pointer.on_delete == foreign_key.reference.on_delete
}

fn assemble(counts: Map<TableId, Int>, fillings: [Filling]) -> Database {
  proved require are_in_different_columns(fillings.map(it => it.foreign_key))
  claim every row in result.rows { row.number >= 0 }
  claim every pointer in result.pointers {
    any filling in fillings { is_made_for(pointer, filling.foreign_key) }
  }

  claim every it in fillings {
    if is_full(it.targets, counts.get(it.foreign_key.holder)) { fills(result, it.foreign_key) }
  }

  var rows = List<RowId>()
  for home, count in counts {
    invariant every row in rows { 0 <= row.number < (counts.get(row.home) else 0) }

    rows.append(List.filled_by(count, number => RowId { home, number }))
  }

  var made = Database(rows)
  for at, filling in fillings {
    // Filling this column leaves the earlier ones filled.
    invariant every done in fillings[..at] {
      if is_full(done.targets, counts.get(done.foreign_key.holder)) {
        fills(made, done.foreign_key)
      }
    }

    ForeignKey { holder, position, reference, .. } = filling.foreign_key
    for number, target in filling.targets {
      invariant every pointer in made.pointers {
        (is_made_for(pointer, filling.foreign_key) and pointer.from.number < number)
          or any done in 0..at { is_made_for(pointer, fillings[done].foreign_key) }
      }

      invariant every row in made.rows {
        if is_full(filling.targets, counts.get(holder))
            and row.home == holder
            and row.number < number {
          any it in made.pointers { it.from == row and it.column == position }
        }
      }

      to = RowId { home: reference.target, number: target else continue }
      from = RowId { home: holder, number }
      made.point(Pointer { from, column: position, to, on_delete: reference.on_delete })
    }
  }

  made
}

// Whether the sketch says that every row of the target table has a row pointing at it.
pub fn needs_every_target(drawn: Sketch, foreign_key: ForeignKey) -> Bool {
  reference = foreign_key.reference
  drawn.wires[reference.wire].end(reference.toward.other()).is_required
}

// A table at a many end gets more rows than the one that it points at. Counts only rise, and have
// a limit, so they settle even if the wires make a cycle.
fn row_counts(drawn: Sketch, derived: Schema) -> Map<TableId, Int> {
  claim have_rows(result)
  claim every it: ForeignKey {
    if derived.has_foreign_key(it) and it.holder is :entity(_) { has_enough_targets(it, result) }
  }

  var counts = Map.of(drawn.entities.keys(), id => (TableId.entity(id), fewest_rows))
  foreign_keys = derived.foreign_keys().filter(it => it.holder is :entity(_))
  loop {
    before = copy counts
    for at, it in foreign_keys {
      invariant every home, count in before { counts.get(home) is some(now) and now >= count }
      invariant every home: TableId { counts.has(home) == before.has(home) }

      // A pass that raises no count has found them all high enough.
      invariant (any home, count in before { counts.get(home) != count })
        or every done in 0..at { has_enough_targets(foreign_keys[done], before) }

      (holder, target) = (it.holder, it.reference.target)
      if not it.column.is_unique {
        parents = if holder == target { fewest_rows } else { counts[target] }
        counts[holder] = max(counts[holder], min(parents + 2, most_rows))
        continue
      }

      larger = max(counts[holder], counts[target])
      if needs_every_target(drawn, it) { counts[holder] = larger }
      if it.column.is_required { counts[target] = larger }
    }

    if counts == before { return counts }
  }
}

// The rows of the target table that may be pointed at, in a random order.
fn candidates(
  drawn: Sketch,
  foreign_key: ForeignKey,
  count: Int,
  at_least: Int,
  edit rng: Rng,
) -> List<Int> {
  wanted = if needs_every_target(drawn, foreign_key) { count } else { max(count - 1, at_least) }
  rng.sample(List.filled_by(count, number => Int(number)), wanted)
}

fn targets(
  drawn: Sketch,
  foreign_key: ForeignKey,
  counts: Map<TableId, Int>,
  edit rng: Rng,
) -> List<Int?> {
  proved require have_rows(counts) and foreign_key.reference.target is :entity(_)
  proved require has_enough_targets(foreign_key, counts)
  claim if foreign_key.column.is_required { is_full(result, counts.get(foreign_key.holder)) }

  ForeignKey { holder, column, reference, .. } = foreign_key
  size = counts[holder]
  if holder == reference.target { return own_targets(drawn, foreign_key, size, edit rng) }

  at_least = if column.is_unique and column.is_required { size } else { 0 }
  chosen = candidates(drawn, foreign_key, counts[reference.target], at_least, edit rng)
  var found = chosen.map(number => some(number))
  can_be_empty =
    not column.is_required and (found.size < size or not needs_every_target(drawn, foreign_key))
  if can_be_empty { found.insert(0, none) }
  while found.size < size {
    found.push(if column.is_unique { none } else { rng.choice(chosen) })
  }

  found.truncate(size)
  rng.shuffle(edit found)
  found
}

// A table that points at itself gets a tree or a chain, unless the marks only allow a ring.
fn own_targets(drawn: Sketch, foreign_key: ForeignKey, size: Int, edit rng: Rng) -> List<Int?> {
  column = foreign_key.column
  if needs_every_target(drawn, foreign_key) or (column.is_unique and column.is_required) {
    return List.filled_by(size, number => some((number + 1) % size))
  }

  var found: List<Int?> = [if column.is_required { 0 } else { none }]
  for number in 1..size {
    found.push(if column.is_unique { number - 1 } else { max(0, number - 1 - rng.below(3)) })
  }

  found
}

fn linked_pairs(
  drawn: Sketch,
  left: ForeignKey,
  right: ForeignKey,
  counts: Map<TableId, Int>,
  edit rng: Rng,
) -> List<(Int, Int)> {
  claim if left.reference.target == right.reference.target {
    result.count(((one, other)) => one == other) <= 1
  }

  lefts = candidates(drawn, left, counts[left.reference.target], 0, edit rng)
  var rights = candidates(drawn, right, counts[right.reference.target], 0, edit rng)
  is_loop = left.reference.target == right.reference.target

  // In a full turn of `rights`, each pair joins a row to itself at most once. There are under twice
  // as many pairs as steps in the turn, so some step has no more than one that does.
  while is_loop and self_link_count(paired(lefts, rights)) > 1 {
    first = rights.remove(0)
    rights.push(first)
  }

  var pairs = paired(lefts, rights)
  for _ in 0..extra_links {
    pair = (lefts[rng.below(lefts.size)], rights[rng.below(rights.size)])
    is_second_self_link = is_loop and pair.0 == pair.1 and self_link_count(pairs) > 0
    if not pairs.has(pair) and not is_second_self_link { pairs.push(pair) }
  }

  pairs.sorted()
}

// Uses every number of both lists, by going round the shorter one again.
fn paired(lefts: [Int], rights: [Int]) -> List<(Int, Int)> {
  List.filled_by(
    max(lefts.size, rights.size),
    at => (lefts[at % lefts.size], rights[at % rights.size]),
  )
}

fn self_link_count(pairs: [(Int, Int)]) -> Int { pairs.count(pair => pair.0 == pair.1) }
