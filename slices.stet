// Turns the rows that tables lack into the slices to ask for, without the fields that facts set.

part of completeness

fn Codebook.slices_by_table(
  edit self,
  ledger: Ledger,
  take missing: Map<Text, Region>,
) -> Map<Text, Region> {
  proved require every table, blocks in missing { ledger.can_have_all(table, blocks, @names) }
  claim extends(@names, old @names)
  claim every table: Text { result.has(table) == (old missing).has(table) }
  claim every table, slices in result {
    ledger.are_slices_for(table, slices, (old missing)[table], @names)
  }

  for table, edit blocks in missing { blocks = @slices(ledger, table, replace(edit blocks, [])) }
  missing
}

fn Codebook.slices(edit self, ledger: Ledger, table: Text, take missing: Region) -> Region {
  proved require ledger.can_have_all(table, missing, @names)
  claim extends(@names, old @names) and ledger.are_slices_for(table, result, old missing, @names)

  facts = ledger.facts_by_field(table)
  if facts.is_empty() {
    proof slices_without_facts(ledger, table, missing, @names)
    return missing
  }

  fields = ledger.tables[table]
  layout = shortening.Table {
    whole: @whole_block(fields),
    set_fields: set_positions(facts, fields),
    unsettled: @unsettled(ledger, table, facts),
  }

  proof ready_to_shorten(ledger, table, layout, missing, @names)
  slices = layout.shortened(missing)
  proof shortened_by_name(ledger, table, layout, slices, missing, @names)
  slices
}
