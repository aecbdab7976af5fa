# Notes

## Rules that must always hold
A row that breaks a standing fact can't exist, so every rule about rows means the rows that can.

1. Nothing is called complete while a row that no statement covers could still change it.
2. Only statements make anything complete. Having rows never does, and a fact never says that a row has arrived.
3. If I get the deliveries that I'm told are needed, my result is complete.
4. I'm never asked for a slice that a statement covers, or that can't affect my result.
5. Missing slices don't overlap, so I never ask for the same row twice.
6. Once I withdraw a statement or a fact, every answer is as if I had never stated it. What the others support still stands.
7. Facts never contradict each other and hide a late branch. Whatever declared values I pick for the fields that no fact sets, the table can hold a row with them.
8. Saving and loading never makes a statement cover a row that it didn't cover before.

## Other rules
- Recording the same statement or fact under its id again changes nothing. A loaded statement counts as the same only in the form that's listed, which has one more condition for each field whose new values it would have covered, in order of their names: `none_of` the new values, or the old bounds.
- The first fault is the one reported. A load checks the tables, then the statements and then the facts. A fact is checked for its table, conditions, field and value, then its id, then a contradiction, and then a field that would depend on itself.
- Two facts contradict each other even if other facts rule out every row that they disagree about. The refusal names the first such fact in order of ids.
- A fact sets its field, and makes it depend on each field that its conditions name, even if they match all rows or none. The field also depends on whatever those do, within its own table.
- A range is refused if it's backward or wholly out of bounds. An empty list of values is accepted in any condition, and matches no rows.
- Every row has a value in every declared field. Names and category values are compared exactly, including case and spaces.
- A join's key or a union's field accepts the values of either side. But a listed category that's joined with an open one accepts only the listed values, and refuses others as typing mistakes.
- A group with no rows has no row in the result, except that a grouping with no keys always has one. Selecting no fields gives a row only if the input has one. A result that can hold no rows is complete, and has no parts.
- A slice can affect a result if any possible rows could make it matter, even where those that have arrived show that it doesn't. A total could have any value, so a filter on it never makes a group complete or a delivery unnecessary.
- A report depends only on which rows are possible, which are covered and which fields the facts set, and not on how the facts and statements were split or ordered. Slices are cut by categories first and then by numbers, in the order they were declared, so they're short but not always the fewest possible. A slice leaves out a field if it has all of its values, and names the values that it lacks if those are fewer.
- Deliveries are cut and ordered as for a table without the fields that facts set. A combination of the other fields' values keeps such a field only if leaving it out would break rule 4. The fields are tried in the order that slices are cut by, so if either of two could go, the first does. Combinations that keep different fields are cut separately.
- When a name or a value is printed, it's quoted as in JSON if it's empty, or has one of `, ( ) = < > : "`, the word "and", "or" or "not", a control character, or any spacing but single spaces between words.
