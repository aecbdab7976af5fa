// Draws statements and queries about the model's small world.
import completeness {
  Condition, Interval, Ledger, Query, Statement, at_least, at_most, category, exactly, none_of,
  number, one_of, open_category, rows_of,
}
import random { Rng }
import ./model { Expression, Row, TableRow, field_names, is_category, words }

const tables: List<Text> = ["orders", "returns", "prices"]

pub fn ledger_with(statements: [Statement]) -> Ledger {
  var ledger = Ledger.new()
  ledger.add_table("orders", [
    number("month"),
    category("region", ["x", "y"]),
    open_category("product"),
  ])
  ledger.add_table("returns", [category("region", ["z", "y", "x"]), number("month", 1, 2)])
  ledger.add_table("prices", [open_category("product"), number("day", 1)])
  for each in statements { ledger.record(each.id, each.table, each.conditions) }
  ledger
}

pub const all_rows: List<TableRow> = every_table_row()

fn every_table_row() -> List<TableRow> {
  var rows = List<TableRow>()
  for a in 0..4 {
    for b in 0..4 {
      for region in 0..2 {
        rows.push(TableRow { table: "orders", row: [region, a, b, none, none] })
      }

      if a < 3 and 1 <= b <= 2 {
        rows.push(TableRow { table: "returns", row: [a, none, b, none, none] })
      }

      if b >= 1 {
        rows.push(TableRow { table: "prices", row: [none, a, none, b, none] })
      }
    }
  }

  rows
}

pub fn draw_statements(edit rng: Rng) -> List<Statement> {
  List.filled_by(rng.below(12), at => {
    table = pick(edit rng, tables)
    Statement { id: "{at}", table, conditions: draw_conditions(edit rng, table_sample(table)) }
  })
}

// One query, as the package and the model each write it.
pub data Sample { query: Query, expression: Expression, fields: List<Size> }

pub fn draw_query(edit rng: Rng, depth: Int) -> Sample {
  if depth == 0 { return table_sample(pick(edit rng, tables)) }

  input = draw_query(edit rng, depth - 1)
  match rng.below(6) {
    0 | 1 =>
      filtered(input, List.filled_by(rng.between(1, 2), _ => draw_conditions(edit rng, input)))
    2 => {
      keys = rng.sample(input.fields, rng.between(0, input.fields.size))
      total = rng.between(2, 4)
      grouped(input, keys, if keys.has(total) { none } else { total })
    }
    3 => {
      field = rng.choice(input.fields) else return input
      unused = [0, 1, 2, 3, 4].filter(at => not input.fields.has(at))
      new_field = unused.first_where(at => is_category(at) == is_category(field)) else return input
      renamed(input, field, new_field)
    }
    4 => united(input, draw_query(edit rng, rng.below(depth)))
    else => joined(input, draw_query(edit rng, rng.below(depth)))
  }
}

// Takes values from the rows that the sample can have, so that the conditions aren't refused.
pub fn draw_conditions(edit rng: Rng, sample: Sample) -> List<Condition> {
  rows = model.run(sample.expression, all_rows, :every_value).keys()
  if rows.is_empty() or sample.fields.is_empty() or rng.below(12) == 0 { return [] }

  List.filled_by(rng.between(1, 2), _ => {
    field = pick(edit rng, sample.fields)
    values = List.filled_by(2, _ => pick(edit rng, rows)[field] else panic("a row lacks a field"))
    name = field_names[field]
    if is_category(field) {
      named = values.filter(value => value < 3).map(value => words[value])
      if rng.chance(0.5) { one_of(name, named) } else { none_of(name, named) }
    } else {
      match rng.below(3) {
        0 if values[0] > 0 => at_least(name, values[0])
        1 if values[0] < 3 => at_most(name, values[0])
        else => Condition { field: name, allowed: :within(values.map(interval_at)) }
      }
    }
  })
}

// In the model, 0 stands for the numbers below it too, and 3 for those above.
fn interval_at(value: Int) -> Interval {
  Interval {
    low: if value == 0 { Int.min_value() } else { value },
    high: if value == 3 { Int.max_value() } else { value },
  }
}

fn pick<T: Copy>(edit rng: Rng, items: [T]) -> T { items[rng.below(items.size)] }

fn names(fields: [Size]) -> List<Text> { fields.map(field => field_names[field]) }

fn table_sample(table: Str) -> Sample {
  example = all_rows.first_where(each => each.table == table) else panic("an unknown table")
  fields =
    List<Size>.filled_by(field_names.size, at => at).filter(at => example.row[at] is not none)
  Sample { query: rows_of(table), expression: :table(table), fields }
}

fn filtered(input: Sample, alternatives: [List<Condition>]) -> Sample {
  Sample {
    query: input.query.filter_any(alternatives),
    expression: :filter(input.expression, alternatives),
    fields: input.fields,
  }
}

fn grouped(input: Sample, keys: [Size], total: Size?) -> Sample {
  totals: List<Size> = if total is some(field) { [field] } else { [] }
  Sample {
    query: input.query.group(names(keys), names(totals)),
    expression: :group(input.expression, keys, total),
    fields: keys + totals,
  }
}

fn renamed(input: Sample, field: Size, new_field: Size) -> Sample {
  Sample {
    query: input.query.rename(field_names[field], field_names[new_field]),
    expression: :rename(input.expression, field, new_field),
    fields: input.fields.map(each => if each == field { new_field } else { each }),
  }
}

fn united(left: Sample, right: Sample) -> Sample {
  fields = left.fields.filter(field => right.fields.has(field))
  (a, b) = (grouped(left, fields, none), grouped(right, fields.reversed(), none))
  Sample { query: a.query.union(b.query), expression: :union(a.expression, b.expression), fields }
}

fn joined(left: Sample, right: Sample) -> Sample {
  Sample {
    query: left.query.join(
      right.query,
      names(left.fields.filter(field => right.fields.has(field))),
    ),
    expression: :join(left.expression, right.expression),
    fields: left.fields + right.fields.filter(field => not left.fields.has(field)),
  }
}
