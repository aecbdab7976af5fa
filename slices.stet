// Turns the rows that tables lack into the slices to ask for, without the fields that facts set.

part of completeness

fn Codebook.slices_by_table(
  edit self,
  ledger: Ledger,
  take missing: Map<Text, Region>,
) -> Map<Text, Region> {
  for table, edit blocks in missing { blocks = @slices(ledger, table, replace(edit blocks, [])) }
  missing
}

fn Codebook.slices(edit self, ledger: Ledger, table: Text, take missing: Region) -> Region {
  facts = ledger.facts_on(table)
  if facts.is_empty() { return missing }

  fields = ledger.tables[table]
  set_fields = set_positions(facts, fields)

  // A listed category has a range for each value until they're joined, and each slice gets a copy.
  whole = @whole_block(fields).map(values => region.without(values, []))

  // Facts usually give their fields for every row. Then nothing is unsettled, and the slices
  // needn't be compared with the table's other rows, which can take longer than all the rest.
  var not_given = Region()
  for at in set_fields {
    not_given.append(@not_given(fields[at].name, facts, fields, whole))
  }

  unsettled = region.difference(not_given, @ruled_out(ledger, table, fields))

  shortening.Table { whole, set_fields, unsettled }.shortened(missing)
}

fn Ledger.facts_on(self, table: Text) -> List<Fact> {
  @standing_facts.filter_map((_, fact) => if fact.table == table { fact } else { none })
}

// Returns the positions of the fields that the facts set.
fn set_positions(facts: [Fact], fields: [Field]) -> List<Size> {
  positions = List<Size>.filled_by(fields.size, at => at)
  positions.filter(at => facts.any(fact => fact.field == fields[at].name))
}

// Returns the rows of `whole` for which none of the facts gives this field a value.
fn Codebook.not_given(
  edit self,
  field: Text,
  facts: [Fact],
  fields: [Field],
  whole: Block,
) -> Region {
  alternatives = facts.filter(fact => fact.field == field).map(fact => fact.conditions)
  region.difference([whole], @blocks(alternatives, fields))
}
