// Conditions on one field each. Statements, filters and reports are all written as lists of them.

part of completeness

pub data Condition is Json { field: Text, allowed: Allowed }

pub type Allowed = one_of(List<Text>) | none_of(List<Text>) | within(List<Interval>)

// Both ends are included. An open end is the smallest or the largest Int.
pub data Interval { low: Int, high: Int }

// A category has this value.
pub fn equals(field: Str, value: Str) -> Condition {
  claim result.field == field and result.allowed is :one_of([only]) and only == value

  one_of(field, [value])
}

// A category has one of these values.
pub fn one_of(field: Str, values: [Text]) -> Condition {
  claim result.field == field and result.allowed is :one_of(names) and names == values

  Condition { field, allowed: :one_of(values) }
}

// A category has any value but these.
pub fn none_of(field: Str, values: [Text]) -> Condition {
  claim result.field == field and result.allowed is :none_of(names) and names == values

  Condition { field, allowed: :none_of(values) }
}

// A number is from `low` to `high`, including both.
pub fn between(field: Str, low: Int, high: Int) -> Condition {
  claim result.field == field
    and every n: Int { result.allowed.permits(n, []) == (low <= n <= high) }

  Condition { field, allowed: :within([Interval { low, high }]) }
}

pub fn exactly(field: Str, value: Int) -> Condition {
  claim result.field == field and every n: Int { result.allowed.permits(n, []) == (n == value) }

  between(field, value, value)
}

pub fn at_least(field: Str, low: Int) -> Condition {
  claim result.field == field and every n: Int { result.allowed.permits(n, []) == (n >= low) }

  between(field, low, Int.max_value())
}

pub fn at_most(field: Str, high: Int) -> Condition {
  claim result.field == field and every n: Int { result.allowed.permits(n, []) == (n <= high) }

  between(field, Int.min_value(), high)
}

fn check_conditions(conditions: [Condition], fields: [Field]) fails Problem {
  claim if are_distinct(fields) { succeeds == can_ask(conditions, fields) }

  for condition in conditions {
    check_condition(condition, field_named(fields, condition.field))
  }
}

// A mistyped value in a filter would select no rows, and a result with no rows is complete. So a
// value that the field can't have is refused.
fn check_condition(condition: Condition, field: Field) fails Problem {
  claim succeeds == condition.allowed.suits(field.domain)

  match (condition.allowed, field.domain) {
    (:one_of(values) | :none_of(values), :listed(known)) => for value in values {
      if not known.has(value) { fail :unknown_value(field.name, value) }
    }
    (:one_of(_) | :none_of(_), :any_text) => {}
    (:within(intervals), :numbers(bounds)) => for interval in intervals {
      if interval.overlap(bounds) is none { fail :empty_range(field.name, interval) }
    }
    else => fail :wrong_kind(field.name)
  }
}

fn Interval.overlap(self, other: Interval) -> Interval? {
  (low, high) = (max(@low, other.low), min(@high, other.high))
  if low <= high { Interval { low, high } } else { none }
}

fn Interval.spans(self, other: Interval) -> Bool { @low <= other.low and other.high <= @high }

fn Condition.sort_key(self) -> (Text, Bool, List<Text>, List<(Int, Int)>) {
  match @allowed {
    :one_of(values) => (@field, false, values, [])
    :none_of(values) => (@field, true, values, [])
    :within(intervals) => (@field, false, [], intervals.map(each => (each.low, each.high)))
  }
}

Condition is Shown {
  fn text(self) -> Text {
    field = name_text(@field)
    match @allowed {
      :one_of([value]) => "{field} = {name_text(value)}"
      :one_of(values) => "{field} in ({names_text(values)})"
      :none_of([value]) => "{field} != {name_text(value)}"
      :none_of(values) => "{field} not in ({names_text(values)})"
      :within([]) => "{field} in ()"
      :within([interval]) => interval.text_for(field)
      :within(intervals) => "({intervals.map(interval => interval.text_for(field)).join(" or ")})"
    }
  }
}

// Quotes a name or a value that could be taken for another, or for the text around it.
fn name_text(name: Str) -> Text {
  if name.split(' ').all(word => is_plain(word)) { name } else { json.quote(name) }
}

fn is_plain(word: Str) -> Bool {
  word is not "" | "and" | "or" | "not" and not word.chars.any(c => {
    c is ',' | '(' | ')' | '=' | '<' | '>' | ':' | '"' or c.is_space() or c.is_unsafe_to_print()
  })
}

fn names_text(names: [Text]) -> Text { names.map(name => name_text(name)).join(", ") }

fn Interval.text_for(self, field: Str) -> Text {
  if @low == @high { return "{field} = {@low}" }
  if @low == Int.min_value() { return "{field} <= {@high}" }
  if @high == Int.max_value() { return "{field} >= {@low}" }

  "{field} from {@low} to {@high}"
}

fn conditions_text(conditions: [Condition]) -> Text {
  if conditions.is_empty() { return "everything" }

  conditions.map(condition => "{condition}").join(" and ")
}
