// Works out whether any row meets a list of conditions. It goes by names, since giving codes to a
// field's values would cost too much for each pair of facts.

part of completeness

// Whether some row of declared values meets all the conditions.
fn can_be_met(conditions: [Condition], fields: [Field]) -> Bool {
  fields.all(field => match field.domain {
    :numbers(bounds) => leaves_a_number(conditions, field.name, bounds)
    else => leaves_a_name(conditions, field)
  })
}

fn leaves_a_name(conditions: [Condition], field: Field) -> Bool {
  var only: Set<Text>? = none, excluded = Set<Text>()
  for condition in conditions {
    if condition.field != field.name { continue }

    match condition.allowed {
      :one_of(names) => only = if only is some(earlier) {
        earlier.intersection(Set.of(names))
      } else {
        Set.of(names)
      }
      :none_of(names) => excluded.extend(names)
      :within(_) => panic("a category has no ranges")
    }
  }

  if only is some(names) { return not excluded.has_all(names) }

  // An open category always has other values.
  if field.domain is :listed(known) { not excluded.has_all(known) } else { true }
}

// Counts up from the lowest number, and skips those that a condition rules out.
fn leaves_a_number(conditions: [Condition], field: Str, bounds: Interval) -> Bool {
  var candidate = bounds.low
  while candidate <= bounds.high {
    start = candidate
    for condition in conditions {
      if condition.field == field and condition.allowed is :within(intervals) {
        candidate = first_from(candidate, intervals) else return false
      }
    }

    if candidate == start { return true }
  }

  false
}

// Returns the lowest number in the intervals that's at least `start`.
fn first_from(start: Int, intervals: [Interval]) -> Int? {
  intervals.filter(each => each.high >= start).map(each => max(each.low, start)).min()
}

// Whether the lists each pick a different single name or range of some field. This quickly settles
// most pairs of facts.
fn are_plainly_apart(first: [Condition], second: [Condition]) -> Bool {
  first.any(
    a => second.any(
      b => a.field == b.field and match (a.allowed, b.allowed) {
        (:one_of([x]), :one_of([y])) => x != y
        (:within([x]), :within([y])) => x.overlap(y) is none
        else => false
      }
    )
  )
}
