# Notes

## Rules that must always hold
A row that breaks a standing fact can't exist, so every rule about rows means the rows that can.

1. Nothing is called complete while a row that no statement covers could still change it.
2. Only statements make anything complete. Having rows never does, and a fact never says that a row has arrived.
3. If I get the deliveries that I'm told are needed, my result is complete.
4. I'm never asked for a slice that a statement covers, or that can't affect my result.
5. Missing slices don't overlap, so I never ask for the same row twice.
6. Once I withdraw a statement or a fact, every answer is as if I had never stated it. What the others support still stands.
7. Facts never contradict each other and hide a late branch. Whatever declared values I pick for the fields that no fact sets, the table can hold a row with them.
8. Saving and loading never makes a statement cover a row that it didn't cover before.

## Other rules
- Statements and facts share one set of ids. Recording the same one under its id again changes nothing. Anything else under that id is refused, and so is withdrawing an id that isn't in use.
- A loaded statement that would have covered new values is listed with one more condition for each such field, in order of their names: `none_of` the new values, or the old bounds. That longer form is the one that counts as the same statement, so recording the shorter one under its id is refused.
- A load adds to what the ledger already has. It checks the tables first, then the statements and then the facts, and the first fault is the one reported. A table with nothing saved about it may change in any way.
- A fact is checked in this order, and the first fault is the one reported: its table, conditions, field and value; its id; a contradiction; a field that would depend on itself.
- Two facts contradict each other if they give one field of a table different values, and some row of declared values meets the conditions of both, even a row that other facts rule out. The refusal names the first such fact in order of ids.
- A field depends on every field that its facts' conditions name, even in a condition that matches all rows or none, and on whatever those depend on. Each table's fields are separate.
- A slice is needed if any possible rows could make it matter, even where the rows that have arrived show that it doesn't.
- Joins are inner joins on equal fields, and every row has a value in every declared field.
- A condition is refused if it names a value that a listed category lacks, or a range that's backward or wholly out of bounds. A range that's partly out of bounds is accepted.
- An empty list of values is accepted, and matches no rows. A result that can hold no rows is complete, and has no parts.
- A table can't be declared twice, or with a field that has no possible values.
- Names and category values are compared exactly, including case and spaces.
- A statement covers every value of a field that it doesn't mention.
- A group with no rows has no row in the result, except that a grouping with no keys always has one. Selecting no fields gives a row only if the input has one.
- A total could have any value, so a filter on it never makes a group complete or a delivery unnecessary.
- A join's key or a union's field accepts the values of either side. But a listed category that's joined with an open one accepts only the listed values, and refuses others as typing mistakes.
- Deliveries that leave out the fields that facts set are cut and ordered as for a table with only the other fields.
- A delivery never takes in rows that have arrived or can't matter, just to be shorter.
- A combination of those other fields' values keeps a field that facts set only if leaving it out would break rule 4. Such fields are tried one at a time, in the order that slices are cut by, so if either of two could go, the first does. Combinations that keep different fields are cut separately.
- A fact sets its field even if its conditions match no rows.
- A report depends only on which rows are possible, which are covered and which fields the facts set, and not on how the facts and statements were split or ordered. Slices are cut by categories first and then by numbers, in the order they were declared, so they're short but not always the fewest possible.
- When a name or a value is printed, it's quoted as in JSON if it could be misread: if it's empty, or has one of `, ( ) = < > : "`, the word "and", "or" or "not", a control character, or any spacing but single spaces between words.
- A slice leaves out a field if it has all of its values, and names the values that it lacks if those are fewer.
