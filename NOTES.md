# Notes

## Open questions
- **Outer joins and nulls.** SPEC.md says "joins", over categories and whole numbers, and doesn't mention missing values. So joins are inner joins on equal fields, and every row has a value in every declared field. An outer join mustn't be described as a join, since its unmatched rows would be overlooked.
- **Reports that a caller keeps.** A withdrawal can't reach into a report that was already returned. A report describes the statements that stood when it was made, and the caller assesses again after a change.
- **Which deliveries are "still needed".** The package sees no rows. So a slice counts as needed if some rows could make it matter, even where the rows that have arrived show that it doesn't.

## Rules that must always hold
1. Nothing is called complete while a row that no statement covers could still change it.
2. Only statements make anything complete. Having rows never does.
3. If I get the deliveries that I'm told are needed, my result is complete.
4. I'm never asked for a slice that a statement covers, or that can't affect my result.
5. Missing slices don't overlap, so I never ask for the same row twice.
6. Once I withdraw a statement, every answer is as if I had never made it. What other statements support still stands.
