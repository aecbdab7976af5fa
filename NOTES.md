# Notes

## Open questions
- **Outer joins and nulls.** SPEC.md says "joins", over categories and whole numbers, and doesn't mention missing values. So joins are inner joins on equal fields, and every row has a value in every declared field. An outer join mustn't be described as a join, since its unmatched rows would be overlooked.
- **Reports that a caller keeps.** A withdrawal can't reach into a report that was already returned. A report describes the statements that stood when it was made, and the caller assesses again after a change.
- **Which deliveries are "still needed".** The package sees no rows. So a slice counts as needed if some rows could make it matter, even where the rows that have arrived show that it doesn't.
- **Joining a listed category with an open one.** The result accepts only the listed values, so asking about any other is refused as a typing mistake, though the open side may have it. The alternative is to answer `outside`, and catch no mistakes there.

## Rules that must always hold
1. Nothing is called complete while a row that no statement covers could still change it.
2. Only statements make anything complete. Having rows never does.
3. If I get the deliveries that I'm told are needed, my result is complete.
4. I'm never asked for a slice that a statement covers, or that can't affect my result.
5. Missing slices don't overlap, so I never ask for the same row twice.
6. Once I withdraw a statement, every answer is as if I had never made it. What other statements support still stands.

## Other rules
- Recording the same statement under the same id again changes nothing. A different statement under that id is refused, and so is withdrawing an id that isn't in use.
- A condition is refused if it names a value that a listed category lacks, or a range that's backward or wholly out of bounds. A range that's partly out of bounds is accepted.
- An empty list of values is accepted, and matches no rows. A result that can hold no rows is complete, and has no parts.
- A table can't be declared twice, or with a field that has no possible values.
- Names and category values are compared exactly, including case and spaces.
- A statement covers every value of a field that it doesn't mention.
- A group with no rows has no row in the result, except that a grouping with no keys always has one. Selecting no fields gives a row only if the input has one.
- A total could have any value, so a filter on it never makes a group complete or a delivery unnecessary.
- A join's key or a union's field accepts the values of either side. The exception is under Open questions.
- A report depends only on which rows are covered, and not on how the statements were split or ordered. Slices are cut by categories first and then by numbers, in the order they were declared, so they're short but not always the fewest possible.
- When a name or a value is printed, it's quoted as in JSON if it could be misread: if it's empty, or has one of `, ( ) = < > : "`, the word "and", "or" or "not", a control character, or any spacing but single spaces between words.
- A slice leaves out a field if it has all of its values, and names the values that it lacks if those are fewer.
