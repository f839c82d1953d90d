// Sketches to start from.
import ./sketch { DataType, End, Entity, Field, Mark, Rule, Sketch, Spot, Wire }

pub table Example | title: Str | summary: Str {
  shop            | "Shop"     | "Customers, orders and products"
  forum           | "Forum"    | "Replies that cascade a long way"
  company         | "Company"  | "Managers, desks and things that block"
}

pub fn Example.sketch(self) -> Sketch {
  match self {
    :shop => shop()
    :forum => forum()
    :company => company()
  }
}

// Whether it's blank or an untouched example, and so has nobody's work in it.
pub fn is_ready_made(drawn: Sketch) -> Bool {
  drawn.entities.is_empty() or Example.all.any(it => it.sketch() == drawn)
}

fn shop() -> Sketch {
  var drawn = Sketch()
  customer = add(edit drawn, "Customer", 0, 0, [("name", :text), ("city", :text)])
  order = add(edit drawn, "Order", 420, 0, [("total", :decimal)])
  product = add(edit drawn, "Product", 840, 0, [("name", :text), ("price", :decimal)])
  review = add(edit drawn, "Review", 210, 220, [("stars", :integer)])
  drawn.change_entity(product, it => it.primary_key = Field { name: "sku" })
  join(edit drawn, end(customer, :exactly_one, :cascade), end(order, :any_number))
  join(edit drawn, end(order, :any_number), end(product, :one_or_more, :block))
  join(edit drawn, end(customer, :at_most_one, role: "author"), end(review, :any_number))
  drawn
}

fn forum() -> Sketch {
  var drawn = Sketch()
  user = add(edit drawn, "User", 0, 0, [("name", :text), ("joined on", :date)])
  post = add(edit drawn, "Post", 420, 0, [("title", :text)])
  tag = add(edit drawn, "Tag", 840, 0, [("name", :text), ("color", :text)])
  comment = add(edit drawn, "Comment", 340, 290, [("body", :text)])
  join(edit drawn, end(user, :exactly_one, :cascade, "author"), end(post, :any_number))
  join(edit drawn, end(post, :any_number), end(tag, :any_number))
  join(edit drawn, end(post, :exactly_one, :cascade), end(comment, :any_number))
  join(edit drawn, end(user, :at_most_one, role: "author"), end(comment, :any_number))
  join(
    edit drawn,
    end(comment, :at_most_one, :cascade, "parent"),
    end(comment, :any_number, role: "reply"),
  )
  drawn
}

fn company() -> Sketch {
  var drawn = Sketch()
  team = add(edit drawn, "Team", 0, 20, [("name", :text), ("city", :text)])
  employee = add(edit drawn, "Employee", 420, 10, [("name", :text)])
  project = add(edit drawn, "Project", 840, 20, [("name", :text), ("due on", :date)])
  desk = add(edit drawn, "Desk", 130, 210, [("is standing", :boolean)])
  drawn.change_entity(project, it => it.primary_key.data_type = :uuid)
  join(edit drawn, end(team, :exactly_one), end(employee, :one_or_more))
  join(
    edit drawn,
    end(employee, :at_most_one, role: "manager"),
    end(employee, :any_number, role: "report"),
  )
  join(edit drawn, end(employee, :one_or_more), end(project, :any_number))
  join(edit drawn, end(employee, :at_most_one), end(desk, :at_most_one))
  drawn
}

fn add(edit drawn: Sketch, name: Str, x: Int, y: Int, fields: [(Str, DataType)]) -> Int {
  drawn.add_entity(Entity {
    name,
    spot: Spot { x, y },
    fields: fields.map(field => Field { name: field.0, data_type: field.1 }),
  })
}

fn end(entity: Int, mark: Mark, on_delete: Rule? = none, role: Str = "") -> End {
  End { entity, is_many: mark.is_many, is_required: mark.is_required, role, on_delete }
}

fn join(edit drawn: Sketch, take start: End, take finish: End) {
  _ = drawn.add_wire(Wire { start, finish }) else panic("an example names its own entities")
}
