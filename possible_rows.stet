// Works out which rows a table's facts allow, and for which of those they leave a field open.

part of completeness

// The facts about one table, under the name of the field that they set.
type FactsByField = Map<Text, List<Fact>>

fn Ledger.facts_by_field(self, table: Text) -> FactsByField {
  claim @lists_facts(table, result)

  facts = @standing_facts.filter_map((_, fact) => if fact.table == table { fact } else { none })
  facts.group_by(fact => fact.field)
}

// Returns the rows of a table that break none of its facts. It takes one field at a time. Otherwise
// a calendar would try each year, month, week and weekday together, only to find no day for most.
fn Codebook.possible_rows(edit self, ledger: Ledger, table: Text, facts: FactsByField) -> Region {
  proved require ledger.tables.has(table) and ledger.lists_facts(table, facts)
  claim extends(@names, old @names)
  claim have_width(result, ledger.tables[table].size) and none_is_empty(result)
  claim every words: List<Text>, row: Row {
    if extends(words, @names) {
      has(result, row.values(ledger.tables[table])) == ledger.can_have(table, row, words)
    }
  }

  fields = ledger.tables[table]
  whole = @whole_block(fields)
  var rows: Region = [whole]
  names = ledger.in_order_of_dependence(facts)
  for at, name in names {
    invariant extends(@names, old @names) and have_width(rows, fields.size) and none_is_empty(rows)
    invariant every words: List<Text>, row: Row {
      if extends(words, @names) {
        has(rows, row.values(fields))
          == (row.fits(fields, words) and every done in names[..at] {
            every fact in facts[done] { row.obeys(fact, words) }
          })
      }
    }

    rows = region.intersection(rows, @obeying(facts[name], whole, fields))
  }

  rows
}

// Returns the fields that the facts set, each after those that its first fact depends on. Any order
// gives the same rows, but two fields' values multiply until what links them is taken.
fn Ledger.in_order_of_dependence(self, facts: FactsByField) -> List<Text> {
  claim every name: Text { result.has(name) == facts.has(name) }

  var names = facts.keys()
  depths = Map.of(names, name => (name, @fields_behind(facts[name][0]).size))
  names.sort_by_int(name => depths[name])
  names
}

// Returns the rows of `whole` that break none of the facts about one field, and perhaps some that
// aren't declared. The facts don't contradict each other, so having one's value is enough.
fn Codebook.obeying(edit self, facts: [Fact], whole: Block, fields: [Field]) -> Region {
  proved require whole.size == fields.size and are_in_accord(facts, fields)
  claim extends(@names, old @names)
  claim every words: List<Text>, row: Row {
    if extends(words, @names) and holds(whole, row.values(fields)) and row.fits(fields, words) {
      has(result, row.values(fields)) == every fact in facts { row.obeys(fact, words) }
    }
  }

  alternatives = facts.map(fact => fact.conditions + [fact.conclusion()])
  prove every row: Row, words: List<Text> {
    row.meets_any(alternatives, words)
      == any fact in facts { row.meets(fact.conditions, words) and row.obeys(fact, words) }
  }

  proof one_value_is_enough(facts, fields)
  region.compacted(@blocks(alternatives, fields), fields.size) + @left_open(facts, whole, fields)
}

// Returns the rows of `whole` that none of the facts is about.
fn Codebook.left_open(edit self, facts: [Fact], whole: Block, fields: [Field]) -> Region {
  proved require whole.size == fields.size
    and every fact in facts { can_ask(fact.conditions, fields) }
  claim extends(@names, old @names) and have_width(result, fields.size)
  claim every words: List<Text>, row: Row {
    if extends(words, @names) {
      has(result, row.values(fields))
        == (holds(whole, row.values(fields))
          and every fact in facts { not row.meets(fact.conditions, words) })
    }
  }

  region.difference([whole], @blocks(facts.map(fact => fact.conditions), fields))
}

// Returns the rows that can exist, and that meet none of the facts that set some field. There
// usually are none, so this is far quicker than comparing slices with all the table's other rows.
fn Codebook.unsettled(edit self, ledger: Ledger, table: Text, facts: FactsByField) -> Region {
  proved require ledger.tables.has(table) and ledger.lists_facts(table, facts)
  claim extends(@names, old @names) and have_width(result, ledger.tables[table].size)
  claim every words: List<Text>, row: Row {
    if extends(words, @names) {
      has(result, row.values(ledger.tables[table])) == ledger.is_unsettled(table, row, words)
    }
  }

  fields = ledger.tables[table]
  whole = @whole_block(fields)
  var rows = Region()
  for at, field in fields {
    invariant extends(@names, old @names) and have_width(rows, fields.size)
    invariant every words: List<Text>, row: Row {
      if extends(words, @names) {
        holds(whole, row.values(fields)) == row.fits(fields, words)
          and has(rows, row.values(fields))
            == (row.fits(fields, words) and any earlier in fields[..at] {
              ledger.leaves_open(table, earlier.name, row, words)
            })
      }
    }

    if facts.get(field.name) is some(setting) { rows.append(@left_open(setting, whole, fields)) }
  }

  if rows.is_empty() { return [] }

  region.intersection(rows, @possible_rows(ledger, table, facts))
}

// Returns the positions of the fields that the facts set.
fn set_positions(facts: FactsByField, fields: [Field]) -> List<Size> {
  claim every at in result { at < fields.size }
  claim every at, field in fields { result.has(at) == facts.has(field.name) }

  positions = List<Size>.filled_by(fields.size, at => at)
  positions.filter(at => facts.has(fields[at].name))
}
