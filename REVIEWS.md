# Reviews

## 2027-01-09, at 01b9b5d
I found no wrong answer and no panic. There are two bugs, and both are about time.

### Bugs
**1. An ordinary calendar takes over a minute to assess, with no statements at all.**
- Input: a table `calendar` with these numbers, in this order: year (2026 to 2030), quarter (1 to 4), month (1 to 12), week (1 to 53), weekday (1 to 7), day of the month (1 to 31) and day (1 to 1,826, from 1 January 2026). For each day and each of the other six fields, record a fact with `[exactly("day", day)]` and the true value, using ISO weeks. Assess `rows_of("calendar").group(["month"], totals: ["total"])`.
- Right: `calendar: everything`, in about a second at most. The table can hold only 1,826 rows, and the same ledger takes 0.2 s if day is declared first. README.md tells users to declare it last. Its warning is about "unrelated fields", and these all follow from the day.
- Seen: the right answer after 70 s. Three years take 30 s, or 88 s with one more field that marks five holidays a year with 1 and the other days with 0.

**2. The shorter deliveries made assessing 15 to 25 times slower, where facts set a field that has many values.**
- Input: a table with the listed categories branch (10,000 values), manager (10,000) and product (4), and day (1 to 30). A fact gives branch i manager i. Record a statement for each branch, product and day, but leave out 10% at random, so that about 1.08 million stand. Assess it grouped by manager, with a total.
- Right: about 1.1 s, as at aab3d47. The ticket says that a million statements with facts "should take about as long as today". README.md doesn't list this case, since the facts set one field, and give it for every row.
- Seen: 16 s, or 28 s with 30% left out. With 3,000 branches, 3,000 managers and 12 products, it's 5.8 s where it was 0.8 s. With only 12 managers, the time is about as before.

### For the owner to decide
README.md or NOTES.md names each of these gaps. I tried them, and they could hurt a user.
- **Deliveries still name a field that facts set, if the facts leave some rows out** (the open question in NOTES.md). It needs no statement: with no region for c, a query for the north asks for `branch = c and region = north`, which c's sender may not understand. An `open_category` of branches with a fact for each known branch always leaves some out, and gives `branch not in (a, b, c) and region = north`.
- **A wrong fact gives a wrong "complete", with no warning.** So can correcting one. State that the north has arrived, while a fact puts c in the south, and c is asked for. Correct c to the north, and the result is complete, though nothing came from c. Statements by branch avoid this.
- **A range that's partly out of bounds is cut short silently.** If days are declared as 1 to 365 and have all arrived, `status_of` calls days 360 to 370 complete. That would hide a leap year's last day.
- **An empty list in a filter makes a result complete** with no statements, as when a caller's list of branches failed to load.
- **A left join can only be described as an inner one.** If the lookup table lists only tea, the joined total is complete while orders for jam are missing.
- **JSON that JavaScript has rewritten doesn't load** if it has an `at_most`, since the open end is rounded out of range. It's refused, and not misread.
- **A zero-width space isn't quoted,** so two different values can look the same in a delivery's text.
- **The slow cases in README.md reach minutes at sizes that a user could have.** Recording a fact for each of 100,000 products takes 139 s, and again whenever saved facts are loaded. Take the 3,000 branches and 12 products of bug 2, with two fields of 300 values declared before branch, and facts that give both for half the branches. I stopped that after 120 s, and it took 93 s before the ticket.

### What I tried
All of it went through a separate program that imports the package.
- 60,000 random ledgers and queries, against a new model that traces every row. They had facts, withdrawals, open categories, numbers at both ends of Int, and every operation, up to four deep. I compared which facts are refused, the parts, the deliveries and `status_of`. I also recorded the deliveries, recorded everything again in another order, and compared the cut and order with those of a table that lacks the fields that facts set. All agreed.
- About 60 large ledgers, of up to 1.1 million statements. I varied the order of fields, lost files, branches that move, and chained or partial facts, and timed a third of them before the ticket too.
- Odd names, tables with no fields, repeated keys, and facts that match no rows.
- 100,000 chained filters (0.4 s), `status_of` for each of a million cells with 1% lost (11 s), and a loop that adds a table by `union` and then groups (0.7 s for 1,000 tables, and 90 s for 10,000).
