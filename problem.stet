part of completeness

// Why a call was refused. A call that fails changes nothing.
pub type Problem =
  | duplicate_table(Text)
  | unknown_table(Text)
  | duplicate_field(Text)
  | unknown_field(Text)
  | no_values(Text)
  | wrong_kind(Text)
  | unknown_value(Text, Text)
  | empty_range(Text, Interval)
  | id_in_use(Text)
  | id_in_use_by_fact(Text)
  | unknown_statement(Text)
  | contradicts_fact(Text)
  | circular_field(Text)
  | changed_table(Text)
  | unreadable(Text)

Problem is Shown {
  fn text(self) -> Text {
    match self {
      :duplicate_table(table) => "there is already a table named {name_text(table)}"
      :unknown_table(table) => "there is no table named {name_text(table)}"
      :duplicate_field(field) => "two fields are named {name_text(field)}"
      :unknown_field(field) => "there is no field named {name_text(field)}"
      :no_values(field) => "{name_text(field)} is declared with no possible values"
      :wrong_kind(field) => "{name_text(field)} is used both as a category and as a number"
      :unknown_value(field, value) => "{name_text(value)} isn't a value of {name_text(field)}"
      :empty_range(field, range) =>
        "{name_text(field)} has no value from {range.low} to {range.high}"
      :id_in_use(id) => "a different statement already has the id {name_text(id)}"
      :id_in_use_by_fact(id) => "a fact already has the id {name_text(id)}"
      :unknown_statement(id) => "no statement has the id {name_text(id)}"
      :contradicts_fact(id) => "the fact {name_text(id)} gives some of these rows a different value"
      :circular_field(field) => "{name_text(field)} would depend on itself"
      :changed_table(table) => "{name_text(table)} has changed other than by gaining values"
      :unreadable(reason) => "this isn't a saved ledger: {reason}"
    }
  }
}
