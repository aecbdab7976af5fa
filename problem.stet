part of completeness

// Why a call was refused. A call that fails changes nothing.
pub type Problem =
  | duplicate_table(Text)
  | unknown_table(Text)
  | duplicate_field(Text)
  | unknown_field(Text)
  | no_values(Text)
  | wrong_kind(Text)
  | unknown_value(Text, Text)
  | empty_range(Text, Interval)
  | id_in_use(Text)
  | unknown_statement(Text)

Problem is Shown {
  fn text(self) -> Text {
    match self {
      :duplicate_table(table) => "there is already a table named {table}"
      :unknown_table(table) => "there is no table named {table}"
      :duplicate_field(field) => "two fields are named {field}"
      :unknown_field(field) => "there is no field named {field}"
      :no_values(field) => "{field} is declared with no possible values"
      :wrong_kind(field) => "{field} is used both as a category and as a number"
      :unknown_value(field, value) => "{value} isn't a value of {field}"
      :empty_range(field, range) => "{field} has no value from {range.low} to {range.high}"
      :id_in_use(id) => "a different statement already has the id {id}"
      :unknown_statement(id) => "no statement has the id {id}"
    }
  }
}
