// Terms and lemmas for the claims in possible_rows.stet.

part of completeness

// Whether these are just the standing facts about the table, each under the field that it sets.
spec fn Ledger.lists_facts(self, table: Text, facts: FactsByField) -> Bool {
  (every field, setting in facts {
    setting.size > 0 and every fact in setting {
      fact.table == table
        and fact.field == field
        and any _, each in @standing_facts { each == fact }
    }
  })
    and every _, fact in @standing_facts {
      if fact.table == table { facts.get(fact.field) is some(setting) and setting.has(fact) }
    }
}

// Whether facts set the field, but none of them is about this row.
spec fn Ledger.leaves_open(self, table: Text, field: Text, row: Row, words: [Text]) -> Bool {
  @sets(table, field) and every _, fact in @standing_facts {
    if fact.table == table and fact.field == field { not row.meets(fact.conditions, words) }
  }
}

spec fn Ledger.is_unsettled(self, table: Text, row: Row, words: [Text]) -> Bool {
  @can_have(table, row, words)
    and any field in @tables[table] { @leaves_open(table, field.name, row, words) }
}

// Whether the facts are all about one of the fields, and no two contradict each other.
spec fn are_in_accord(facts: [Fact], fields: [Field]) -> Bool {
  are_distinct(fields) and every a in facts {
    a.suits_fields(fields) and every b in facts {
      a.field == b.field
        and (a.value == b.value
          or any field in fields { not has_value_for(field, a.conditions + b.conditions) })
    }
  }
}

proof fn one_value_is_enough(facts: [Fact], fields: [Field]) {
  require are_in_accord(facts, fields)
  claim every row: Row, words: List<Text> {
    every a in facts {
      every b in facts {
        if row.fits(fields, words)
            and row.meets(a.conditions, words)
            and row.meets(b.conditions, words) {
          row.obeys(a, words) == row.obeys(b, words)
        }
      }
    }
  } by {
    met_by_a_row(row, a.conditions, b.conditions, fields, words)
  }
}
