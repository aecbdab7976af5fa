// Lemmas for the claims in facts.stet.

part of completeness

// A circle's fields that are `behind` the new fact would have been a circle already. If it has none
// of those, it doesn't use the new fact.
proof fn no_new_circle(before: Facts, after: Facts, fact: Fact, behind: List<Text>) {
  require has_fields_behind(behind, fact, before) and not behind.has(fact.field)
  require every id, each in after { identical(each, fact) or before.get(id) == each }
  require every table: Text, names: List<Text> { not is_circle(names, table, before) }
  claim every table: Text, names: List<Text> { not is_circle(names, table, after) } by {
    prove not is_circle(names.filter(name => behind.has(name)), table, before)
  }
}

// Whether the row obeys the facts about the other fields, and they don't depend on the `open` ones.
spec fn Ledger.is_settled(self, table: Text, row: Row, open: [Text], words: [Text]) -> Bool {
  @tables.get(table) is some(fields)
    and row.fits(fields, words)
    and every _, fact in @standing_facts {
      if fact.table == table and not open.has(fact.field) {
        row.obeys(fact, words) and not fact.names_any(open)
      }
    }
}

spec fn Row.differs_only_in(self, names: [Text], other: Row, fields: [Field]) -> Bool {
  every field in fields {
    names.has(field.name) or @value(field.name) == other.value(field.name)
  }
}

spec fn is_free(name: Text, open: [Text], table: Text, facts: Facts) -> Bool {
  every _, fact in facts {
    if fact.table == table and fact.field == name { not fact.names_any(open) }
  }
}

// Gives the open fields their values one at a time. There's no circle, so one of them depends on
// none of the others.
proof fn settle(ledger: Ledger, table: Text, row: Row, open: List<Text>, words: List<Text>) {
  require ledger.has_words_in(words) and ledger.is_settled(table, row, open, words)
  claim any done: Row {
    ledger.can_have(table, done, words) and done.differs_only_in(open, row, ledger.tables[table])
  }

  decreases open.size

  spec fields = ledger.tables[table]
  if open.first_where(name => is_free(name, open, table, ledger.standing_facts)) is some(name) {
    spec rest = open.filter(each => each != name)
    settle_one(ledger, table, row, open, name, rest, words)
    prove every next: Row {
      if ledger.is_settled(table, next, rest, words) and next.differs_only_in([name], row, fields) {
        any done: Row {
          ledger.can_have(table, done, words) and done.differs_only_in(open, row, fields)
        }
      }
    } by {
      settle(ledger, table, next, rest, words)
    }
  }
}

// The field takes the value of any fact about it that the row meets.
proof fn settle_one(
  ledger: Ledger,
  table: Text,
  row: Row,
  open: List<Text>,
  name: Text,
  rest: List<Text>,
  words: List<Text>,
) {
  require ledger.has_words_in(words) and ledger.is_settled(table, row, open, words)
  require open.has(name) and is_free(name, open, table, ledger.standing_facts)
  require every each: Text { rest.has(each) == (open.has(each) and each != name) }
  claim any next: Row {
    ledger.is_settled(table, next, rest, words)
      and next.differs_only_in([name], row, ledger.tables[table])
  }

  spec fields = ledger.tables[table]
  if ledger.standing_facts.values().first_where(
    fact => fact.table == table and fact.field == name and row.meets(fact.conditions, words)
  ) is some(fact) {
    prove every _, other in ledger.standing_facts {
      if other.table == table and other.field == name and row.meets(other.conditions, words) {
        other.value == fact.value
      }
    } by {
      met_by_a_row(row, fact.conditions, other.conditions, fields, words)
    }

    row_with_value(row, fact, fields, words)
    prove every next: Row {
      if next.fits(fields, words)
          and next.differs_only_in([name], row, fields)
          and fact.value.is_coded_as(next.value(name), words) {
        ledger.is_settled(table, next, rest, words)
      }
    } by {
      prove every _, other in ledger.standing_facts {
        if other.table == table and not rest.has(other.field) {
          next.meets(other.conditions, words) == row.meets(other.conditions, words)
            and next.obeys(other, words)
        }
      }
    }
  }
}

proof fn met_by_a_row(
  row: Row,
  a: [Condition],
  b: [Condition],
  fields: [Field],
  words: List<Text>,
) {
  require are_distinct(fields) and can_ask(a, fields) and can_ask(b, fields)
  require row.fits(fields, words) and row.meets(a, words) and row.meets(b, words)
  claim every field in fields { has_value_for(field, a + b) } by {
    if field.domain is :numbers(_) {
      prove allows_number(a + b, field.name, row.value(field.name))
    } else if words.get(row.value(field.name)) is some(word) {
      // A value that isn't among the words is one that nobody has named.
      prove field.domain.has_name(word) and allows_name(a + b, field.name, word)
    }
  }
}

proof fn row_with_value(row: Row, fact: Fact, fields: [Field], words: List<Text>) {
  require are_distinct(fields) and row.fits(fields, words) and fact.suits_fields(fields)
  require if fact.value is :category(name) { words.has(name) }
  claim any next: Row {
    next.fits(fields, words)
      and next.differs_only_in([fact.field], row, fields)
      and fact.value.is_coded_as(next.value(fact.field), words)
  }

  spec code = match fact.value {
    :category(name) => words.find(name) else 0
    :number(n) => n
  }

  names_for(
    fields.map(field => if field.name == fact.field { code } else { row.value(field.name) }),
    fields,
  )
}
