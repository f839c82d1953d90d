// Sketches that were saved before fields had marks, or linking tables had names and fields. Each
// digest is of the SQL, with its rows, that the page wrote for that sketch then.
import codec
import json
import sha256
import ./examples { Example }
import ./impact
import ./model { Model }
import ./sketch { Sketch }
import ./sql { Dialect }
import ./wording

// It has every type, values that repeat, names that clash and each kind of wire.
const saved = `
  {"entities":[
    [0,{"name":"Person","spot":{"x":0,"y":0},"primary_key":{"name":"code","data_type":"uuid"},
      "fields":[{"name":"name","data_type":"text"},{"name":"email","data_type":"text"},
        {"name":"phone","data_type":"text"},{"name":"is active","data_type":"boolean"}]}],
    [2,{"name":"Order","spot":{"x":400,"y":0},"primary_key":{"name":"id","data_type":"integer"},
      "fields":[{"name":"status","data_type":"text"},{"name":"price","data_type":"text"},
        {"name":"quantity","data_type":"integer"},{"name":"person code","data_type":"integer"},
        {"name":"total","data_type":"decimal"},{"name":"due on","data_type":"date"},
        {"name":"paid at","data_type":"timestamp"},{"name":"token","data_type":"uuid"}]}]
  ],"wires":[
    [0,{"start":{"entity":0,"is_many":false,"is_required":true,"role":"","on_delete":"cascade"},
      "finish":{"entity":2,"is_many":true,"is_required":false,"role":""}}],
    [1,{"start":{"entity":0,"is_many":true,"is_required":false,"role":""},
      "finish":{"entity":0,"is_many":true,"is_required":true,"role":""},"link_spot":{"x":0,"y":300}}],
    [3,{"start":{"entity":2,"is_many":true,"is_required":true,"role":"gift","on_delete":"block"},
      "finish":{"entity":0,"is_many":true,"is_required":false,"role":""}}],
    [4,{"start":{"entity":2,"is_many":false,"is_required":false,"role":""},
      "finish":{"entity":2,"is_many":false,"is_required":false,"role":""}}]
  ]}
  `

fn digest(drawn: Sketch) -> Text {
  scripts = Dialect.all.map(dialect => sql.script(Model(drawn), dialect, with_rows: true))
  codec.hex(sha256.sha256(scripts.join("").bytes)).first_bytes(16)
}

test "a sketch that an earlier version saved has the same tables, rows and SQL" {
  expect digest(json.decode<Sketch>(saved)) == "777df606cdd3d1da"
}

test "the examples have the tables, rows and SQL that they had in earlier versions" {
  expect Example.all.map(it => digest(it.sketch()))
    == ["60a80166d369602e", "c00daa9aaf646670", "14f1b41788fb2cfa"]
}

// Each wire's sentences, and all that the preview of each row says.
fn preview_digest(drawn: Sketch) -> Text {
  made = Model(drawn)
  var said = made.schema.foreign_keys().map(it => wording.consequence(made, it))
  for picked in made.database.rows {
    found = impact.assess(made, picked)
    said.push(wording.verdict(found))
    for it in found.effects {
      said.push(
        "{made.label(it.via.from)} {wording.detail(found, it, made.schema)} {it.steps_away}"
      )
    }

    said.append(made.database.rows.map(row => found.fate(row)?.name else "stays"))
    said.append(found.stranded.map(it => made.label(it.row)))
    for id, _ in drawn.wires {
      crossing = found.crossing(made.schema.foreign_keys_of(id))
      said.push(crossing.map(it => wording.crossing(found, it)) else "not crossed")
    }
  }

  codec.hex(sha256.sha256(said.join("\n").bytes)).first_bytes(16)
}

test "an old sketch and the examples have the previews that they had before there was Hand over" {
  sketches = [json.decode<Sketch>(saved)] + Example.all.map(it => it.sketch())
  expect sketches.map(preview_digest)
    == ["a6be81b80b199e53", "1205038f4174d1de", "b1bec12e3cf81d68", "4561378913f8897d"]
}
