// Checks a query, and turns it into a plan, which has positions and codes in place of names.

part of completeness

type Planner { ledger: read Ledger, codebook: Codebook = Codebook {}, tables: Set<Text> = Set() }

type Planned { fields: List<Field>, plan: Plan }

fn Planner.plan(edit self, query: Query) -> Planned fails Problem {
  fields = @ledger.fields_of(query.table)
  @tables.add(query.table)
  Planned { fields, plan: Plan { possible: [@codebook.whole_block(fields)], table: query.table } }
}

// Returns the rows that statements cover, for each table that has been planned.
fn Planner.covered(edit self) -> Map<Text, Region> {
  var covered = Map<Text, Region>()
  for table in @tables { covered[table] = [] }
  for _, statement in @ledger.standing {
    edit blocks = covered.get(statement.table) else continue
    blocks.push(@codebook.block(statement.conditions, @ledger.tables[statement.table]))
  }

  covered
}
