// Turns the rows that tables lack into deliveries. shortening.stet leaves out the fields that facts
// set.

part of completeness

fn Codebook.slices_by_table(
  edit self,
  ledger: Ledger,
  take missing: Map<Text, Region>,
) -> Map<Text, Region> {
  proved require every table, blocks in missing { ledger.can_have_all(table, blocks, @names) }
  claim extends(@names, old @names)
  claim every table: Text { result.has(table) == (old missing).has(table) }
  claim every table, slices in result {
    ledger.are_slices_for(table, slices, (old missing)[table], @names)
  }

  for table, edit blocks in missing { blocks = @slices(ledger, table, replace(edit blocks, [])) }
  missing
}

fn Codebook.slices(edit self, ledger: Ledger, table: Text, take missing: Region) -> Region {
  proved require ledger.can_have_all(table, missing, @names)
  claim extends(@names, old @names) and ledger.are_slices_for(table, result, old missing, @names)

  facts = ledger.facts_by_field(table)
  if facts.is_empty() {
    proof slices_without_facts(ledger, table, missing, @names)
    return missing
  }

  fields = ledger.tables[table]
  layout = shortening.Layout {
    whole: @whole_block(fields),
    set_fields: set_positions(facts, fields),
    unsettled: @unsettled(ledger, table, facts),
  }

  proof ready_to_shorten(ledger, table, layout, missing, @names)
  slices = layout.shortened(missing)
  proof shortened_by_name(ledger, table, layout, slices, missing, @names)
  slices
}

fn Ledger.deliveries(self, missing: Map<Text, Region>, codebook: Codebook) -> List<Delivery> {
  proved require every table, blocks in missing {
    every block in blocks {
      @tables.get(table) is some(fields) and is_within(block, fields, codebook.names)
    }
  }

  claim every delivery in result { can_state(@tables, delivery.table, delivery.conditions) }
  claim result.is_empty() == every _, blocks in missing { blocks.is_empty() }
  claim every words: List<Text>, table: Text, source: Row {
    if extends(words, codebook.names)
        and @tables.get(table) is some(fields)
        and source.fits(fields, words) {
      times_needed(result, table, source, words)
        == times(missing.get(table) else [], source.values(fields))
    }
  }

  var needed = List<Delivery>()
  tables = missing.keys().sorted()
  for at, name in tables {
    invariant every delivery in needed { can_state(@tables, delivery.table, delivery.conditions) }
    invariant needed.is_empty() == every earlier in tables[..at] { missing[earlier].is_empty() }
    invariant every words: List<Text>, table: Text, source: Row {
      if extends(words, codebook.names)
          and @tables.get(table) is some(fields)
          and source.fits(fields, words) {
        times_needed(needed, table, source, words)
          == if tables[..at].has(table) { times(missing[table], source.values(fields)) } else { 0 }
      }
    }

    needed.append(codebook.deliveries(name, missing[name], @tables[name]))
  }

  needed
}

fn Codebook.deliveries(self, table: Text, blocks: [Block], fields: [Field]) -> List<Delivery> {
  proved require every block in blocks { is_within(block, fields, @names) }
  claim result.size == blocks.size
  claim every delivery in result {
    delivery.table == table and can_ask(delivery.conditions, fields)
  }

  claim every words: List<Text>, source: Row {
    if extends(words, @names) and source.fits(fields, words) {
      times_needed(result, table, source, words) == times(blocks, source.values(fields))
    }
  }

  @describe(blocks, fields).map(conditions => Delivery { table, conditions })
}
