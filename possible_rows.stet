// Works out which rows a table's facts allow, and for which of those they leave a field open.

part of completeness

fn Ledger.facts_on(self, table: Text) -> List<Fact> {
  claim @lists_facts(table, result)

  @standing_facts.filter_map((_, fact) => if fact.table == table { fact } else { none })
}

// Returns the rows of a table that break none of its facts. It takes one field at a time. Otherwise
// a calendar would try each year, month, week and weekday together, only to find no day for most.
fn Codebook.possible_rows(edit self, ledger: Ledger, table: Text, facts: [Fact]) -> Region {
  proved require ledger.tables.has(table) and ledger.lists_facts(table, facts)
  claim extends(@names, old @names)
  claim have_width(result, ledger.tables[table].size) and none_is_empty(result)
  claim every words: List<Text>, row: Row {
    if extends(words, @names) {
      has(result, row.values(ledger.tables[table])) == ledger.can_have(table, row, words)
    }
  }

  fields = ledger.tables[table]
  whole = @whole_block(fields)
  var rows: Region = [whole]
  groups = ledger.by_field(facts)
  for at, setting in groups {
    invariant extends(@names, old @names) and have_width(rows, fields.size) and none_is_empty(rows)
    invariant every words: List<Text>, row: Row {
      if extends(words, @names) {
        has(rows, row.values(fields))
          == (row.fits(fields, words) and every group in groups[..at] {
            every fact in group { row.obeys(fact, words) }
          })
      }
    }

    rows = region.intersection(rows, @obeying(setting, whole, fields))
  }

  rows
}

// Groups facts by the field that they set, and puts a group after those that its first fact depends
// on. Any order gives the same rows, but two fields' values multiply until what links them is
// taken.
fn Ledger.by_field(self, facts: [Fact]) -> List<List<Fact>> {
  claim every fact: Fact {
    facts.has(fact) == any group in result { group.has(fact) }
  }

  claim every group in result {
    every a in group {
      every b in group { a.field == b.field }
    }
  }

  var groups = facts.group_by(fact => fact.field).values()
  depths = Map.of(groups, group => (group[0].field, @fields_behind(group[0]).size))
  groups.sort_by_int(group => depths[group[0].field])
  groups
}

// Returns the rows of `whole` that break none of the facts about one field, and perhaps some that
// aren't declared. The facts don't contradict each other, so having one's value is enough.
fn Codebook.obeying(edit self, facts: [Fact], whole: Block, fields: [Field]) -> Region {
  proved require whole.size == fields.size and are_in_accord(facts, fields)
  claim extends(@names, old @names)
  claim every words: List<Text>, row: Row {
    if extends(words, @names) and holds(whole, row.values(fields)) and row.fits(fields, words) {
      has(result, row.values(fields)) == every fact in facts { row.obeys(fact, words) }
    }
  }

  alternatives = facts.map(fact => fact.conditions + [fact.conclusion()])
  prove every row: Row, words: List<Text> {
    row.meets_any(alternatives, words)
      == any fact in facts { row.meets(fact.conditions, words) and row.obeys(fact, words) }
  }

  proof one_value_is_enough(facts, fields)
  region.compacted(@blocks(alternatives, fields), fields.size) + @left_open(facts, whole, fields)
}

// Returns the rows of `whole` that none of the facts is about.
fn Codebook.left_open(edit self, facts: [Fact], whole: Block, fields: [Field]) -> Region {
  proved require whole.size == fields.size
    and every fact in facts { can_ask(fact.conditions, fields) }
  claim extends(@names, old @names) and have_width(result, fields.size)
  claim every words: List<Text>, row: Row {
    if extends(words, @names) {
      has(result, row.values(fields))
        == (holds(whole, row.values(fields))
          and every fact in facts { not row.meets(fact.conditions, words) })
    }
  }

  region.difference([whole], @blocks(facts.map(fact => fact.conditions), fields))
}

// Returns the rows that can exist, and that meet none of the facts that set some field. There
// usually are none, so this is far quicker than comparing slices with all the table's other rows.
fn Codebook.unsettled(edit self, ledger: Ledger, table: Text, facts: [Fact]) -> Region {
  proved require ledger.tables.has(table) and ledger.lists_facts(table, facts)
  claim extends(@names, old @names) and have_width(result, ledger.tables[table].size)
  claim every words: List<Text>, row: Row {
    if extends(words, @names) {
      has(result, row.values(ledger.tables[table])) == ledger.is_unsettled(table, row, words)
    }
  }

  fields = ledger.tables[table]
  whole = @whole_block(fields)
  var rows = Region()
  for at, field in fields {
    invariant extends(@names, old @names) and have_width(rows, fields.size)
    invariant every words: List<Text>, row: Row {
      if extends(words, @names) {
        holds(whole, row.values(fields)) == row.fits(fields, words)
          and has(rows, row.values(fields))
            == (row.fits(fields, words) and any earlier in fields[..at] {
              ledger.leaves_open(table, earlier.name, row, words)
            })
      }
    }

    setting = facts.filter(fact => fact.field == field.name)
    if not setting.is_empty() { rows.append(@left_open(setting, whole, fields)) }
  }

  if rows.is_empty() { return [] }

  region.intersection(rows, @possible_rows(ledger, table, facts))
}

// Returns the positions of the fields that the facts set.
fn set_positions(facts: [Fact], fields: [Field]) -> List<Size> {
  claim every at in result { at < fields.size }
  claim every at, field in fields {
    result.has(at) == any fact in facts { fact.field == field.name }
  }

  positions = List<Size>.filled_by(fields.size, at => at)
  positions.filter(at => facts.any(fact => fact.field == fields[at].name))
}
