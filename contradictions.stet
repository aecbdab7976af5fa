// Finds the facts that a new one contradicts, by whether any row meets the conditions of both. It
// goes by names, since giving codes to a field's values would cost too much for each pair of facts.

part of completeness

// Returns the first id, in order, of the standing facts that this one contradicts.
fn Ledger.first_contradicted_by(self, fact: Fact) -> Text? {
  proved require fact.suits(@tables)
  claim if result is some(id) {
    @standing_facts.get(id) is some(other) and fact.clashes_with(other, @tables)
  }

  claim every id, other in @standing_facts {
    if fact.clashes_with(other, @tables) { result is some(first) and first <= id }
  }

  var first: Text? = none
  for id, other in @standing_facts {
    invariant every key, earlier in @standing_facts {
      if not _rest.has(key) and fact.clashes_with(earlier, @tables) {
        first is some(found) and found <= key
      }
    }

    if first is some(found) and found < id { continue }
    if fact.contradicts(other, @tables) { first = id }
  }

  first
}

// Other facts are ignored, even if they rule out every row that these two disagree about. They
// might be withdrawn.
fn Fact.contradicts(self, other: Fact, tables: Tables) -> Bool {
  proved require @suits(tables) and other.suits(tables) and are_distinct(tables[@table])
  claim result == @clashes_with(other, tables)

  @table == other.table
    and @field == other.field
    and @value != other.value
    and not are_plainly_apart(@conditions, other.conditions)
    and can_be_met(@conditions + other.conditions, tables[@table])
}

// Whether some row of declared values meets all the conditions.
fn can_be_met(conditions: [Condition], fields: [Field]) -> Bool {
  proved require are_distinct(fields) and can_ask(conditions, fields)
  claim result == every field in fields { has_value_for(field, conditions) }

  fields.all(field => match field.domain {
    :numbers(bounds) => leaves_a_number(conditions, field.name, bounds)
    else => leaves_a_name(conditions, field)
  })
}

fn leaves_a_name(conditions: [Condition], field: Field) -> Bool {
  proved require field.domain is not :numbers(_) and all_suit(conditions, field.name, field.domain)
  claim result == has_value_for(field, conditions)

  var only: Set<Text>? = none, excluded = Set<Text>()
  for at, condition in conditions {
    invariant (only is not none) == lists_names(conditions[..at], field.name)
    invariant every name: Text {
      if only is some(names) and names.has(name) { field.domain.has_name(name) }
    }

    invariant every name: Text {
      allows_name(conditions[..at], field.name, name)
        == (not excluded.has(name) and if only is some(names) { names.has(name) })
    }

    if condition.field != field.name { continue }

    match condition.allowed {
      :one_of(names) => only = if only is some(earlier) {
        earlier.intersection(Set.of(names))
      } else {
        Set.of(names)
      }
      :none_of(names) => excluded.extend(names)
      :within(_) => panic("a category has no ranges")
    }
  }

  if only is some(names) { return not excluded.has_all(names) }

  // An open category always has other values.
  if field.domain is :listed(known) { not excluded.has_all(known) } else { true }
}

// Counts up from the lowest number, and skips those that a condition rules out.
fn leaves_a_number(conditions: [Condition], field: Str, bounds: Interval) -> Bool {
  proved require all_suit(conditions, field, :numbers(bounds))
  claim result == any n: Int {
    bounds.low <= n <= bounds.high and allows_number(conditions, field, n)
  }

  var candidate = bounds.low
  while candidate <= bounds.high {
    invariant bounds.low <= candidate and every n: Int {
      if bounds.low <= n < candidate { not allows_number(conditions, field, n) }
    }

    start = candidate
    for condition in conditions {
      invariant start <= candidate and every n: Int {
        if start <= n < candidate { not allows_number(conditions, field, n) }
      }

      if condition.field == field and condition.allowed is :within(intervals) {
        candidate = first_from(candidate, intervals) else return false
      }
    }

    prove if candidate == start { allows_number(conditions, field, start) }
    if candidate == start { return true }
  }

  false
}

// Returns the lowest number in the intervals that's at least `start`.
fn first_from(start: Int, intervals: [Interval]) -> Int? {
  proved require every each in intervals { each.low <= each.high }
  claim if result is some(first) {
    start <= first and any each in intervals { each.low <= first <= each.high }
  }

  claim every n: Int {
    if start <= n and any each in intervals { each.low <= n <= each.high } {
      result is some(first) and first <= n
    }
  }

  intervals.filter(each => each.high >= start).map(each => max(each.low, start)).min()
}

// Whether the lists each pick a different single name or range of some field. This quickly settles
// most pairs of facts.
fn are_plainly_apart(first: [Condition], second: [Condition]) -> Bool {
  claim every fields: List<Field> {
    if result and can_ask(first, fields) {
      any field in fields { not has_value_for(field, first + second) }
    }
  }

  first.any(
    a => second.any(
      b => a.field == b.field and match (a.allowed, b.allowed) {
        (:one_of([x]), :one_of([y])) => x != y
        (:within([x]), :within([y])) => x.overlap(y) is none
        else => false
      }
    )
  )
}

// The claims above are written in these terms, and those of meaning.stet.

spec fn all_suit(conditions: [Condition], field: Text, domain: Domain) -> Bool {
  every condition in conditions {
    if condition.field == field { condition.allowed.suits(domain) }
  }
}
