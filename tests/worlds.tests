// Draws the tables of a small world, and lists every row that they could hold.
import completeness {
  Condition, Delivery, Fact, Field, Ledger, Statement, category, equals, none_of, number,
  open_category, rows_of, between,
}
import random { Rng }
import ./model { Row, TableRow, all_fields, field_names, is_category, words }

// A field of the model, and the values that it may have, in ascending order.
pub data Column { field: Size, values: List<Int> }

pub data Table { name: Text, columns: List<Column> }

// `rows` are those that can exist, and `ruled_out` are those that break a fact. With open ends, a
// number's 0 and 3 stand for those beyond them too. Otherwise no such numbers are declared.
pub data World {
  tables: List<Table>,
  facts: List<Fact> = [],
  rows: List<TableRow>,
  ruled_out: List<TableRow> = [],
  has_open_ends: Bool = true,
}

// `shop` is always the same three tables. `narrow` and `wide` ones are drawn.
pub type WorldKind = shop | narrow | wide

pub const any_value: List<Int> = [0, 1, 2, 3]

// Keeps the model quick.
const max_table_rows = 64

pub fn draw_world(edit rng: Rng, kind: WorldKind) -> World {
  tables = match kind {
    :shop => shop_tables()
    :narrow => draw_tables(edit rng, width: rng.between(1, 3))
    :wide => draw_tables(edit rng, width: rng.between(4, 7))
  }

  World { rows: tables.flat_map(table => table.every_row()), tables }
}

fn shop_tables() -> List<Table> {
  product = column("product", any_value)
  [
    Table {
      name: "orders",
      columns: [column("month", any_value), column("region", [0, 1]), product],
    },
    Table { name: "returns", columns: [column("region", [0, 1, 2]), column("month", [1, 2])] },
    Table { name: "prices", columns: [product, column("day", [1, 2, 3])] },
  ]
}

fn column(name: Str, values: [Int]) -> Column {
  Column { field: field_names.find(name) else panic("an unknown field"), values }
}

// Most tables have the same fields, so that they can be united as they are, or joined on many keys.
fn draw_tables(edit rng: Rng, width: Int) -> List<Table> {
  names: List<Text> = ["orders", "Orders", "orders ", "returns"]
  usual_fields = rng.sample(all_fields, width)
  names.first_items(rng.between(1, 4)).map(name => {
    var fields = if rng.chance(0.7) {
      copy usual_fields
    } else {
      rng.sample(all_fields, rng.below(width + 1))
    }

    var columns = List<Column>(), rows = 1
    rng.shuffle(edit fields)
    for field in fields {
      values = draw_values(edit rng, field, rng.between(1, min(4, max_table_rows / rows)))
      rows *= values.size
      columns.push(Column { field, values })
    }

    rng.shuffle(edit columns)
    Table { name, columns }
  })
}

// Most fields can have the value 1, so that most joins can have rows.
fn draw_values(edit rng: Rng, field: Size, count: Int) -> List<Int> {
  if count == 4 { return any_value }
  if count == 1 and rng.chance(0.8) { return [1] }
  if is_category(field) { return rng.sample([0, 1, 2], count).sorted() }

  low = if count == 1 { rng.between(1, 2) } else { rng.between(0, 4 - count) }
  any_value[low..low + count]
}

fn Table.every_row(self) -> List<TableRow> {
  var rows: List<Row> = [Row.filled(field_names.size, none)]
  for column in @columns {
    rows = model.with_each_value(rows, column.field, column.values)
  }

  rows.map(row => TableRow { table: @name, row })
}

// The same tables with no facts, declared afresh in another order. Some fields gain a value.
pub fn World.grown(self, edit rng: Rng) -> World {
  tables = @tables.map(table => {
    var columns = copy table.columns
    for _ in 0..2 {
      rng.shuffle(edit columns)
      edit column = columns.first() else break
      column.gain(rng.below(4))
    }

    Table { ..table, columns }
  })

  World { rows: tables.flat_map(table => table.every_row()), tables }
}

// A listed category stays listed, and a number's values have no gaps.
fn Column.gain(edit self, value: Int) {
  can_gain = if is_category(@field) { value < 3 } else { @values.any(v => (v - value).abs() == 1) }
  if can_gain { @values.push_unique(value) }
  @values.sort()
}

pub fn Column.is_open(self) -> Bool { is_category(@field) and @values.has(3) }

fn Column.declared(self, has_open_ends: Bool) -> Field {
  name = field_names[@field]
  if @is_open() { return open_category(name) }
  if is_category(@field) {
    return category(name, @values.map(value => words[value]).reversed())
  }

  (low, high) = (@values[0], @values[@values.size - 1])
  if has_open_ends {
    number(name, model.lowest(low), model.highest(high))
  } else {
    number(name, low, high)
  }
}

pub fn World.with_fact(self, fact: Fact) -> World {
  World {
    ..self,
    facts: @facts + [fact],
    rows: @rows.filter(each => not model.breaks(each, fact)),
    ruled_out: @ruled_out + @rows.filter(each => model.breaks(each, fact)),
  }
}

pub fn World.sets(self, table: Str, field: Str) -> Bool {
  @facts.any(fact => fact.table == table and fact.field == field)
}

// The row without the fields that facts set.
pub fn World.combination(self, each: TableRow) -> TableRow {
  row = Row.filled_by(each.row.size, at => {
    if @sets(each.table, field_names[at]) { none } else { each.row[at] }
  })

  TableRow { table: each.table, row }
}

// What tables with no facts, and none of the fields that facts set, would ask for to get these
// rows.
pub fn World.deliveries_without_set_fields(self, combinations: [TableRow]) -> List<Delivery> {
  var deliveries = List<Delivery>()
  for table in @tables.sorted_by(table => table.name[..]) {
    columns = table.columns.filter(column => not @sets(table.name, field_names[column.field]))
    var ledger = Ledger.new()
    ledger.add_table(table.name, columns.map(column => column.declared(@has_open_ends)))

    wanted = combinations
      .filter(each => each.table == table.name)
      .map(each => columns.map(column => column.equals_that_of(each.row)))
    deliveries.extend(ledger.assess(rows_of(table.name).filter_any(wanted)).needed)
  }

  deliveries
}

fn Column.equals_that_of(self, row: Row) -> Condition {
  (name, value) = (field_names[@field], row[@field] else panic("a field that the row lacks"))
  if not is_category(@field) {
    return between(name, model.lowest(value), model.highest(value))
  }

  if value == 3 { none_of(name, words[..3]) } else { equals(name, words[value]) }
}

pub fn World.declared_rows(self) -> List<TableRow> { @rows + @ruled_out }

pub fn World.ledger_with(self, statements: [Statement]) -> Ledger {
  var ledger = Ledger.new()
  for table in @tables {
    ledger.add_table(table.name, table.columns.map(each => each.declared(@has_open_ends)))
  }

  for fact in @facts { record_fact(edit ledger, fact) }
  for each in statements { ledger.record(each.id, each.table, each.conditions) }
  ledger
}

pub fn record_fact(edit ledger: Ledger, fact: Fact) {
  ledger.record_fact(fact.id, fact.table, fact.conditions, fact.field, fact.value)
}
