// Describes how a result is made from tables. Its names are checked when it's assessed.

part of completeness

pub type Query { table: Text }

// All the rows of a table.
pub fn rows_of(table: Str) -> Query { Query { table } }
