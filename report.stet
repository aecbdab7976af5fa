// What the statements say about one result.

part of completeness

// The rows of a result that meet all the conditions.
pub data Part { conditions: List<Condition> }

// The rows of a table that meet all the conditions. It can be recorded as it is, once they arrive.
pub data Delivery { table: Text, conditions: List<Condition> }

// Each row that the result could hold is in exactly one part, which is complete or incomplete. No
// two deliveries overlap. A report doesn't follow later changes to the ledger.
pub type Report {
  pub readonly complete: List<Part>,
  pub readonly incomplete: List<Part>,
  pub readonly needed: List<Delivery>,
  fields: List<Field>,
  codebook: Codebook,
  complete_rows: Region,
  incomplete_rows: Region,
}

// `outside` means that the result can never hold such rows, as when its filter leaves them out. So
// their absence says nothing about what happened.
pub type Status = complete | incomplete | outside

// Whether the whole result can be trusted.
pub fn Report.is_complete(self) -> Bool { @needed.is_empty() }

// Says whether the result's rows that meet all the conditions can be trusted. If they're complete
// and there are none, then nothing happened there.
pub fn Report.status_of(self, conditions: [Condition]) -> Status fails Problem {
  check_conditions(conditions, @fields)

  asked = @codebook.look_up_block(conditions, @fields)
  if @incomplete_rows.any(block => region.overlaps(block, asked)) { return :incomplete }
  if @complete_rows.any(block => region.overlaps(block, asked)) { :complete } else { :outside }
}

// Works out which parts of a query's result are complete, and which deliveries the others need.
pub fn Ledger.assess(self, query: Query) -> Report fails Problem {
  var planner = Planner { ledger: self }
  Planned { fields, plan } = planner.plan(query.step)
  Outcome { complete, incomplete, missing } = flow.outcome(plan, planner.covered())

  codebook = take planner.codebook
  Report {
    complete: codebook.describe(complete, fields).map(conditions => Part { conditions }),
    incomplete: codebook.describe(incomplete, fields).map(conditions => Part { conditions }),
    needed: @deliveries(missing, codebook),
    fields,
    codebook,
    complete_rows: complete,
    incomplete_rows: incomplete,
  }
}

fn Ledger.deliveries(self, missing: Map<Text, Region>, codebook: Codebook) -> List<Delivery> {
  missing.keys().sorted().flat_map(table => {
    slices = codebook.describe(missing[table], @tables[table])
    slices.map(conditions => Delivery { table, conditions })
  })
}

Part is Shown {
  fn text(self) -> Text { conditions_text(@conditions) }
}

Delivery is Shown {
  fn text(self) -> Text { "{@table}: {conditions_text(@conditions)}" }
}
