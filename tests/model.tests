// A slow, plain database that really runs queries, in a world small enough to list every row. It's
// written from SPEC.md, and uses only the package's data types.
import completeness { Condition, Fact, Problem }

// Some names and words differ only in their case or their spaces.
pub const field_names: List<Text> = [
  "region", "product", "Region", "region ", "month", "day", "total", "Month",
]

pub const all_fields: List<Size> = List.filled_by(field_names.size, at => at)

// Each field has a value from 0 to 3. A category's value is the word at that position. Nothing ever
// names the last word, so it stands for all the values that an open category could still have.
pub const words: List<Text> = ["x", "X", "x ", "unnamed"]

pub fn is_category(field: Size) -> Bool { field < 4 }

// A number's 0 stands for those below it too, and its 3 for those above.
pub fn lowest(value: Int) -> Int {
  if value == 0 { Int.min_value() } else { value }
}

pub fn highest(value: Int) -> Int {
  if value == 3 { Int.max_value() } else { value }
}

// Has a place for each of `field_names`, which is none if the row lacks that field.
pub type Row = List<Int?>

pub data TableRow { table: Text, row: Row }

pub type Expression =
  | table(Text)
  | filter(Expression, List<List<Condition>>)
  | group(Expression, List<Size>, List<Size>)
  | select(Expression, List<Size>)
  | rename(Expression, Size, Size)
  | union(Expression, Expression)
  | join(Expression, Expression)

// How often a row is in a result, and the positions of the table rows that went into it.
pub data Origin { copies: Int, sources: Set<Size> }

pub type Rows = Map<Row, Origin>

// A total is the count of its group's rows, or else the group has a row for each possible total.
pub type Totals = counted | every_value

pub fn meets(row: Row, conditions: [Condition]) -> Bool {
  conditions.all(condition => {
    field = field_names.find(condition.field) else panic("an unknown field")
    value = row[field] else panic("a field that the row lacks")
    match condition.allowed {
      :one_of(names) => names.has(words[value])
      :none_of(names) => not names.has(words[value])
      :within(intervals) => intervals.any(each => each.low <= value <= each.high)
    }
  })
}

pub fn breaks(each: TableRow, fact: Fact) -> Bool {
  if each.table != fact.table or not meets(each.row, fact.conditions) { return false }

  field = field_names.find(fact.field) else panic("an unknown field")
  value = each.row[field] else panic("a field that the row lacks")
  match fact.value {
    :category(name) => words[value] != name
    :number(n) => value != n
  }
}

// Why a fact can't join the standing ones, if it can't. `rows` has every row of declared values.
pub fn refusal(fact: Fact, standing: [Fact], rows: [TableRow]) -> Problem? {
  others = standing.filter(other => other.table == fact.table).sorted_by(other => other.id[..])
  about = rows.filter(each => each.table == fact.table and meets(each.row, fact.conditions))
  for other in others {
    if other.field == fact.field
        and other.value != fact.value
        and about.any(each => meets(each.row, other.conditions)) {
      return :contradicts_fact(other.id)
    }
  }

  // Each pair is a field, and one that it depends on.
  var pairs = Set.of(
    (others + [fact]).flat_map(each => each.conditions.map(named => (each.field, named.field)))
  )
  for middle in field_names {
    for a in field_names {
      for b in field_names {
        if pairs.has((a, middle)) and pairs.has((middle, b)) { pairs.add((a, b)) }
      }
    }
  }

  if pairs.any(((a, b)) => a == b) { :circular_field(fact.field) } else { none }
}

pub fn run(expression: Expression, dataset: [TableRow], totals: Totals) -> Rows {
  var result = Rows()
  match expression {
    :table(name) => for at, each in dataset {
      if each.table == name {
        add(edit result, each.row, Origin { copies: 1, sources: Set.of([at]) })
      }
    }
    :filter(input, alternatives) => for row, origin in run(input, dataset, totals) {
      if alternatives.any(conditions => meets(row, conditions)) { add(edit result, row, origin) }
    }
    :group(input, keys, added) => result = grouped(run(input, dataset, totals), keys, added, totals)
    :select(input, fields) => for row, origin in run(input, dataset, totals) {
      add(edit result, with_only(row, fields), origin)
    }
    :rename(input, old_field, new_field) => for row, origin in run(input, dataset, totals) {
      var renamed = copy row
      renamed.swap(old_field, new_field)
      add(edit result, renamed, origin)
    }
    :union(left, right) => {
      result = run(left, dataset, totals)
      for row, origin in run(right, dataset, totals) { add(edit result, row, origin) }
    }
    :join(left, right) => result = joined(run(left, dataset, totals), run(right, dataset, totals))
  }

  result
}

fn add(edit rows: Rows, row: Row, origin: Origin) {
  edit found = rows.get_or_insert(row, Origin { copies: 0, sources: Set() })
  found.copies += origin.copies
  found.sources.add_all(origin.sources)
}

fn with_only(row: Row, fields: [Size]) -> Row {
  Row.filled_by(row.size, at => if fields.has(at) { row[at] } else { none })
}

fn grouped(rows: Rows, keys: [Size], total_fields: [Size], totals: Totals) -> Rows {
  var groups = Rows(), result = Rows()
  if keys.is_empty() {
    add(edit groups, Row.filled(field_names.size, none), Origin { copies: 0, sources: Set() })
  }

  for row, origin in rows { add(edit groups, with_only(row, keys), origin) }
  for key, origin in groups {
    values: List<Int> = if totals == :counted { [origin.copies] } else { [0, 1, 2, 3] }
    var filled: List<Row> = [key]
    for field in total_fields { filled = with_each_value(filled, field, values) }
    for row in filled { result[row] = Origin { copies: 1, sources: origin.sources } }
  }

  result
}

pub fn with_each_value(rows: [Row], field: Size, values: [Int]) -> List<Row> {
  rows.flat_map(row => values.map(value => {
    var filled = copy row
    filled[field] = value
    filled
  }))
}

// Pairs the rows that are equal in every field that both have.
fn joined(left: Rows, right: Rows) -> Rows {
  var result = Rows()
  for a, first in left {
    for b, second in right {
      if all_fields.any(at => a[at] is some(x) and b[at] is some(y) and x != y) { continue }

      sources = first.sources.union(second.sources)
      row = Row.filled_by(a.size, at => a[at] else b[at])
      add(edit result, row, Origin { copies: first.copies * second.copies, sources })
    }
  }

  result
}
