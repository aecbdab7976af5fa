// Terms and lemmas for the claims in deliveries.stet.

part of completeness

// Whether the blocks all have rows, don't overlap, and have only rows that can exist.
spec fn Ledger.can_have_all(self, table: Text, blocks: [Block], names: [Text]) -> Bool {
  fields = @tables.get(table) else return blocks.size == 0
  have_width(blocks, fields.size)
    and none_is_empty(blocks)
    and (every values: List<Int> { times(blocks, values) <= 1 })
    and every words: List<Text>, row: Row {
      if extends(words, names) and has(blocks, row.values(fields)) { @can_have(table, row, words) }
    }
}

spec fn Ledger.are_slices_for(
  self,
  table: Text,
  slices: [Block],
  missing: [Block],
  names: [Text],
) -> Bool {
  fields = @tables.get(table) else return slices.size == 0 and missing.size == 0
  (slices.size == 0) == (missing.size == 0)
    and (every words: List<Text> {
      if extends(words, names) {
        every block in slices { is_within(block, fields, words) }
      }
    })
    and every words: List<Text>, source: Row {
      if extends(words, names) and source.fits(fields, words) {
        @may_ask(table, source, times(slices, source.values(fields)), missing, words)
      }
    }
}

// Whether it's right for the row to be in this many slices, given the table's missing rows.
spec fn Ledger.may_ask(
  self,
  table: Text,
  source: Row,
  count: Int,
  missing: [Block],
  words: [Text],
) -> Bool {
  opaque

  fields = @tables.get(table) else return false
  is_wanted = any other: Row {
    @same_combination(table, source, other) and has(missing, other.values(fields))
  }

  is_all_missing = every other: Row {
    if @same_combination(table, source, other) and @can_have(table, other, words) {
      has(missing, other.values(fields))
    }
  }

  0 <= count <= Int(is_wanted)
    and (if is_wanted and is_all_missing { count == 1 })
    and if @can_have(table, source, words) { count == Int(has(missing, source.values(fields))) }
}

spec fn Ledger.has_layout(self, table: Text, layout: shortening.Layout, words: [Text]) -> Bool {
  @tables.get(table) is some(fields)
    and layout.whole.size == fields.size
    and (every at, field in fields { layout.set_fields.has(at) == @sets(table, field.name) })
    and (every row: Row {
      holds(layout.whole, row.values(fields)) == row.fits(fields, words)
    })
    and every row: Row {
      has(layout.unsettled, row.values(fields)) == @is_unsettled(table, row, words)
    }
}

// A row for which the facts give every field that they set is the only one with its combination.
// Otherwise the fields in which two such rows differ would depend on each other in a circle.
proof fn settled_row_is_alone(
  ledger: Ledger,
  table: Text,
  row: Row,
  other: Row,
  words: List<Text>,
) {
  require extends(words, words) and ledger.same_combination(table, row, other)
  require ledger.can_have(table, row, words) and ledger.can_have(table, other, words)
  require not ledger.is_unsettled(table, row, words)
  claim row.values(ledger.tables[table]) == other.values(ledger.tables[table])

  spec fields = ledger.tables[table]
  spec differing =
    fields.map(field => field.name).filter(name => row.value(name) != other.value(name))
  prove every _, fact in ledger.standing_facts {
    if fact.table == table and differing.has(fact.field) and row.meets(fact.conditions, words) {
      fact.names_any(differing)
    }
  } by {
    prove not other.meets(fact.conditions, words)
  }

  prove not is_circle(differing, table, ledger.standing_facts)
}

proof fn blocks_are_within(blocks: [Block], fields: [Field], words: List<Text>) {
  require are_distinct(fields) and have_width(blocks, fields.size) and none_is_empty(blocks)
  require every row: Row {
    if has(blocks, row.values(fields)) { row.fits(fields, words) }
  }

  claim every block in blocks { is_within(block, fields, words) } by {
    prove every at: Size, value: Int {
      if at < fields.size and allows(block[at], value) { fields[at].domain.admits(value, words) }
    } by {
      spec values = corner(block).with_item_at(at, value)
      names_for(values, fields)
    }
  }
}

proof fn slices_without_facts(ledger: Ledger, table: Text, missing: [Block], names: List<Text>) {
  require ledger.can_have_all(table, missing, names)
  require every _, fact in ledger.standing_facts { fact.table != table }
  claim ledger.are_slices_for(table, missing, missing, names)

  if not ledger.tables.has(table) { return }

  spec fields = ledger.tables[table]
  prove every words: List<Text> {
    if extends(words, names) {
      every block in missing { is_within(block, fields, words) }
    }
  } by {
    blocks_are_within(missing, fields, words)
  }
}

proof fn ready_to_shorten(
  ledger: Ledger,
  table: Text,
  layout: shortening.Layout,
  missing: [Block],
  names: List<Text>,
) {
  require extends(names, names)
    and ledger.can_have_all(table, missing, names)
    and ledger.has_layout(table, layout, names)
  claim layout.has_slices(missing)

  prove every values: List<Int> {
    if has(missing, values) { holds(layout.whole, values) }
  } by {
    names_for(values, ledger.tables[table])
  }
}

proof fn shortened_by_name(
  ledger: Ledger,
  table: Text,
  layout: shortening.Layout,
  slices: [Block],
  missing: [Block],
  names: List<Text>,
) {
  require ledger.tables.has(table) and ledger.can_have_all(table, missing, names)
  require every words: List<Text> {
    if extends(words, names) { ledger.has_layout(table, layout, words) }
  }

  require layout.has_slices(slices) and layout.is_shortening(slices, missing)
  claim ledger.are_slices_for(table, slices, missing, names)

  spec fields = ledger.tables[table]
  prove if missing.size > 0 { has(slices, corner(missing[0])) }
  prove if slices.size > 0 {
    shortening.has_one_like(missing, corner(slices[0]), layout.set_fields)
  }

  prove every words: List<Text> {
    if extends(words, names) {
      every block in slices { is_within(block, fields, words) }
    }
  } by {
    blocks_are_within(slices, fields, words)
  }

  prove every words: List<Text>, source: Row {
    if extends(words, names) and source.fits(fields, words) {
      ledger.may_ask(table, source, times(slices, source.values(fields)), missing, words)
    }
  } by {
    row_of_a_shortening(ledger, table, layout, slices, missing, source, words)
  }
}

proof fn row_of_a_shortening(
  ledger: Ledger,
  table: Text,
  layout: shortening.Layout,
  slices: [Block],
  missing: [Block],
  source: Row,
  words: List<Text>,
) {
  spec fields = ledger.tables[table]

  require extends(words, words)
    and ledger.has_layout(table, layout, words)
    and source.fits(fields, words)
  require every row: Row {
    if has(missing, row.values(fields)) { ledger.can_have(table, row, words) }
  }

  require layout.has_slices(slices) and layout.is_shortening(slices, missing)

  claim ledger.may_ask(table, source, times(slices, source.values(fields)), missing, words)

  spec own = source.values(fields)
  prove every other: Row {
    shortening.differ_only_in(layout.set_fields, own, other.values(fields))
      == ledger.same_combination(table, source, other)
  }

  prove every values: List<Int> {
    if shortening.differ_only_in(layout.set_fields, own, values) {
      any other: Row {
        other.values(fields) == values and ledger.same_combination(table, source, other)
      }
    }
  } by {
    names_for(values, fields)
  }

  prove every other: Row {
    if ledger.can_have(table, source, words)
        and not has(layout.unsettled, own)
        and ledger.same_combination(table, source, other)
        and has(missing, other.values(fields)) {
      has(missing, own)
    }
  } by {
    settled_row_is_alone(ledger, table, source, other, words)
  }
}
