// Follows missing rows from the tables to a result.
import ./region { Block, Region }

// How a result is made. `possible` has every row that it could ever hold.
pub data Plan { possible: Region, table: Text }

// Rows of a table that no statement covers, and the rows of the result that they could change.
pub data Gap { table: Text, missing: Region, affected: Region }

// Finds what's missing from the `wanted` rows of a plan's result. `covered` has the rows of each of
// the plan's tables that statements cover.
pub fn gaps(plan: Plan, wanted: [Block], covered: Map<Text, Region>) -> List<Gap> {
  missing = region.difference(region.intersection(wanted, plan.possible), covered[plan.table])
  if missing.is_empty() { [] } else { [Gap { table: plan.table, missing, affected: missing }] }
}
