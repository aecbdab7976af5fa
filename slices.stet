// Turns the rows that tables lack into the slices to ask for, without the fields that facts set.

part of completeness

fn Codebook.slices_by_table(
  edit self,
  ledger: Ledger,
  take missing: Map<Text, Region>,
) -> Map<Text, Region> {
  proved require every table, blocks in missing { ledger.can_have_all(table, blocks, @names) }
  claim extends(@names, old @names)
  claim every table: Text { result.has(table) == (old missing).has(table) }
  claim every table, slices in result {
    ledger.are_slices_for(table, slices, (old missing)[table], @names)
  }

  for table, edit blocks in missing { blocks = @slices(ledger, table, replace(edit blocks, [])) }
  missing
}

fn Codebook.slices(edit self, ledger: Ledger, table: Text, take missing: Region) -> Region {
  proved require ledger.can_have_all(table, missing, @names)
  claim extends(@names, old @names) and ledger.are_slices_for(table, result, old missing, @names)

  facts = ledger.facts_on(table)
  if facts.is_empty() {
    proof slices_without_facts(ledger, table, missing, @names)
    return missing
  }

  fields = ledger.tables[table]
  layout = shortening.Table {
    whole: @whole_block(fields),
    set_fields: set_positions(facts, fields),
    unsettled: @unsettled(ledger, table, facts),
  }

  proof ready_to_shorten(ledger, table, layout, missing, @names)
  slices = layout.shortened(missing)
  proof shortened_by_name(ledger, table, layout, slices, missing, @names)
  slices
}

fn Ledger.facts_on(self, table: Text) -> List<Fact> {
  claim @lists_facts(table, result)

  @standing_facts.filter_map((_, fact) => if fact.table == table { fact } else { none })
}

// Returns the positions of the fields that the facts set.
fn set_positions(facts: [Fact], fields: [Field]) -> List<Size> {
  claim every at in result { at < fields.size }
  claim every at, field in fields {
    result.has(at) == any fact in facts { fact.field == field.name }
  }

  positions = List<Size>.filled_by(fields.size, at => at)
  positions.filter(at => facts.any(fact => fact.field == fields[at].name))
}

// Returns the rows that can exist, and that meet none of the facts that set some field. There
// usually are none, so this is far quicker than comparing slices with all the table's other rows.
fn Codebook.unsettled(edit self, ledger: Ledger, table: Text, facts: [Fact]) -> Region {
  proved require ledger.tables.has(table) and ledger.lists_facts(table, facts)
  claim extends(@names, old @names) and have_width(result, ledger.tables[table].size)
  claim every words: List<Text>, row: Row {
    if extends(words, @names) {
      has(result, row.values(ledger.tables[table])) == ledger.is_unsettled(table, row, words)
    }
  }

  fields = ledger.tables[table]
  whole = @whole_block(fields)
  var rows = Region()
  for at, field in fields {
    invariant extends(@names, old @names) and have_width(rows, fields.size)
    invariant every words: List<Text>, row: Row {
      if extends(words, @names) {
        holds(whole, row.values(fields)) == row.fits(fields, words)
          and has(rows, row.values(fields))
            == (row.fits(fields, words) and any earlier in fields[..at] {
              ledger.leaves_open(table, earlier.name, row, words)
            })
      }
    }

    setting = facts.filter(fact => fact.field == field.name)
    if not setting.is_empty() { rows.append(@left_open(setting, whole, fields)) }
  }

  if rows.is_empty() { return [] }

  region.intersection(rows, @possible_rows(ledger, table, facts))
}
