// Draws statements, facts and queries about one of the model's small worlds.
import completeness { Condition, Fact, Interval, Query, Statement, Value, none_of, one_of, rows_of }
import random { Rng }
import ./model { Expression, Row, all_fields, field_names, is_category, meets, words }
import ./worlds { Column, Table, World, any_value }

// One query, as the package and the model each write it. Its columns have the values that a
// condition may name, going by NOTES.md.
pub data Sample { query: Query, expression: Expression, columns: List<Column> }

// Keeps the model quick. It's every row of five fields.
const max_joined_rows = 1024

pub fn draw_statements(edit rng: Rng, world: World) -> List<Statement> {
  List.filled_by(rng.below(12), at => {
    table = pick(edit rng, world.tables)
    conditions = draw_conditions(edit rng, world, table_sample(table))
    Statement { id: "{at}", table: table.name, conditions }
  })
}

// Draws a fact that suits its table, though it may clash with others. It's none if the table has no
// fields.
pub fn draw_fact(edit rng: Rng, world: World, id: Str) -> Fact? {
  table = pick(edit rng, world.tables)
  column = try rng.choice(table.columns)
  is_name = is_category(column.field)
  chosen = pick(edit rng, column.values.filter(each => not is_name or each < 3))
  value: Value = if is_name { :category(words[chosen]) } else { :number(chosen) }

  named = if rng.chance(0.1) { table.columns } else { table.columns.filter(each => each != column) }
  conditions = conditions_for(edit rng, named, table_sample(table).possible_rows(world))
  Fact { id, table: table.name, conditions, field: field_names[column.field], value }
}

// Adds some facts that the model accepts.
pub fn with_drawn_facts(edit rng: Rng, take world: World) -> World {
  for _ in 0..rng.between(1, 12) {
    fact = draw_fact(edit rng, world, "fact {world.facts.size}") else continue

    // A fact about every row leaves its field one value, so many of those would leave few rows.
    if fact.conditions.is_empty() and rng.chance(0.8) { continue }
    if model.refusal(fact, world.facts, world.declared_rows()) is none {
      world = world.with_fact(fact)
    }
  }

  world
}

pub fn draw_query(edit rng: Rng, world: World, depth: Int) -> Sample {
  if depth == 0 { return table_sample(pick(edit rng, world.tables)) }

  input = draw_query(edit rng, world, depth - 1)
  fields = input.fields()
  match rng.below(6) {
    0 | 1 => {
      rows = input.possible_rows(world)
      count = if rng.below(12) == 0 { 0 } else { draw_length(edit rng) }
      filtered(input, List.filled_by(count, _ => conditions_for(edit rng, input.columns, rows)))
    }
    2 => {
      keys = rng.sample(fields, rng.between(0, fields.size))
      if rng.chance(0.3) { return selected(input, keys) }

      totals = rng.sample(all_fields.filter(at => not is_category(at)), rng.between(1, 2))
      grouped(input, keys, totals.filter(total => not keys.has(total)))
    }
    3 => {
      field = rng.choice(fields) else return input
      unused = all_fields.filter(at => not fields.has(at) and is_category(at) == is_category(field))
      renamed(input, field, rng.choice(unused) else field)
    }
    4 => {
      count = draw_length(edit rng)
      united(input, List.filled_by(count, _ => draw_query(edit rng, world, rng.below(depth))))
    }
    else => {
      join = joined(input, draw_query(edit rng, world, rng.below(depth)))
      var rows = 1
      for column in join.columns { rows *= column.values.size }
      if rows <= max_joined_rows { join } else { input }
    }
  }
}

// Most lists are short, but any may be long.
fn draw_length(edit rng: Rng) -> Int {
  rng.between(1, if rng.chance(0.6) { 2 } else { 9 })
}

pub fn draw_conditions(edit rng: Rng, world: World, sample: Sample) -> List<Condition> {
  conditions_for(edit rng, sample.columns, sample.possible_rows(world))
}

// Hardly any row would meet a long list by chance, so most lists are made to fit one.
fn conditions_for(edit rng: Rng, columns: [Column], rows: [Row]) -> List<Condition> {
  if columns.is_empty() or rng.below(12) == 0 { return [] }

  target = if rng.chance(0.7) { rng.choice(rows) } else { none }
  count = draw_length(edit rng)
  var conditions = List<Condition>()
  while conditions.size < count {
    condition = draw_condition(edit rng, pick(edit rng, columns))
    if target is some(row) and not meets(row, [condition]) { continue }
    conditions.push(condition)
  }

  conditions
}

fn draw_condition(edit rng: Rng, column: Column) -> Condition {
  name = field_names[column.field]
  values = List.filled_by(draw_length(edit rng), _ => pick(edit rng, column.values))
  if is_category(column.field) {
    named = values.filter(value => value < 3).map(value => words[value])
    return if rng.chance(0.5) { one_of(name, named) } else { none_of(name, named) }
  }

  intervals = values.map(value => match rng.below(4) {
    0 => interval(value, rng.between(value, 3))
    1 => interval(rng.between(0, value), value)
    else => interval(value, value)
  })

  Condition { field: name, allowed: :within(intervals) }
}

pub fn interval(low: Int, high: Int) -> Interval {
  Interval { low: model.lowest(low), high: model.highest(high) }
}

fn pick<T: Copy>(edit rng: Rng, items: [T]) -> T { items[rng.below(items.size)] }

fn names(fields: [Size]) -> List<Text> { fields.map(field => field_names[field]) }

fn Sample.fields(self) -> List<Size> { @columns.map(column => column.field) }

pub fn Sample.column(self, field: Size) -> Column? {
  @columns.first_where(column => column.field == field)
}

fn Sample.possible_rows(self, world: World) -> List<Row> {
  model.run(@expression, world.rows, :every_value).keys()
}

fn table_sample(table: Table) -> Sample {
  Sample { query: rows_of(table.name), expression: :table(table.name), columns: table.columns }
}

fn filtered(input: Sample, alternatives: [List<Condition>]) -> Sample {
  Sample {
    query: input.query.filter_any(alternatives),
    expression: :filter(input.expression, alternatives),
    columns: input.columns,
  }
}

fn grouped(input: Sample, keys: [Size], totals: [Size]) -> Sample {
  Sample {
    query: input.query.group(names(keys), names(totals)),
    expression: :group(input.expression, keys, totals),
    columns: keys.filter_map(key => input.column(key))
      + totals.map(field => Column { field, values: any_value }),
  }
}

fn selected(input: Sample, fields: [Size]) -> Sample {
  Sample {
    query: input.query.select(names(fields)),
    expression: :select(input.expression, fields),
    columns: fields.filter_map(field => input.column(field)),
  }
}

fn renamed(input: Sample, field: Size, new_field: Size) -> Sample {
  Sample {
    query: input.query.rename(field_names[field], field_names[new_field]),
    expression: :rename(input.expression, field, new_field),
    columns: input.columns.map(each => {
      Column { ..each, field: if each.field == field { new_field } else { each.field } }
    }),
  }
}

// Makes a chain of unions. A link drops any fields that another lacks.
fn united(first: Sample, others: [Sample]) -> Sample {
  fields = first.fields().filter(field => others.all(other => other.fields().has(field)))
  var chain = first.with_only(fields)
  for other in others {
    link = other.with_only(fields.reversed())
    chain = Sample {
      query: chain.query.union(link.query),
      expression: :union(chain.expression, link.expression),
      columns: chain.columns.map(each => widened(each, link.column(each.field) else each)),
    }
  }

  chain
}

fn Sample.with_only(self, fields: [Size]) -> Sample {
  if @columns.size == fields.size { self } else { selected(self, fields) }
}

fn joined(left: Sample, right: Sample) -> Sample {
  keys = left.fields().filter(field => right.fields().has(field))
  Sample {
    query: left.query.join(right.query, names(keys)),
    expression: :join(left.expression, right.expression),
    columns: left.columns.map(each => paired(each, right.column(each.field) else each))
      + right.columns.filter(each => not keys.has(each.field)),
  }
}

fn paired(a: Column, b: Column) -> Column {
  if a.is_open() == b.is_open() { widened(a, b) } else if a.is_open() { b } else { a }
}

// Two ranges of numbers take in the numbers between them too.
fn widened(a: Column, b: Column) -> Column {
  both = a.values + b.values
  values = any_value.filter(value => if is_category(a.field) {
    both.has(value)
  } else {
    both.any(each => each <= value) and both.any(each => each >= value)
  })

  Column { field: a.field, values }
}
