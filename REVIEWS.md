# Reviews

## 2027-01-09, at 01b9b5d
I found no wrong answer and no panic. There are two bugs, and both are about time.

### Bugs
**1. An ordinary calendar takes over a minute to assess, with no statements at all.**
- Input: a table `calendar` with these numbers, in this order: year (2026 to 2030), quarter (1 to 4), month (1 to 12), week (1 to 53), weekday (1 to 7), day of the month (1 to 31) and day (1 to 1,826, from 1 January 2026). For each day and each of the other six fields, record a fact with `[exactly("day", day)]` and the true value, using ISO weeks. Assess `rows_of("calendar").group(["month"], totals: ["total"])`.
- Right: `calendar: everything`, in about a second at most. The table can hold only 1,826 rows, and the same ledger takes 0.2 s if day is declared first. README.md tells users to declare it last. Its warning is about "unrelated fields", and these all follow from the day.
- Seen: the right answer after 70 s. Three years take 30 s, or 88 s with one more field that marks five holidays a year with 1 and the other days with 0.

**2. The shorter deliveries made assessing 15 to 25 times slower, where facts set a field that has many values.**
- Input: a table with the listed categories branch (10,000 values), manager (10,000) and product (4), and day (1 to 30). A fact gives branch i manager i. Record a statement for each branch, product and day, but leave out 10% at random, so that about 1.08 million stand. Assess it grouped by manager, with a total.
- Right: about 1.1 s, as at aab3d47. The ticket says that a million statements with facts "should take about as long as today". README.md doesn't list this case, since the facts set one field, and give it for every row.
- Seen: 16 s, or 28 s with 30% left out. With 3,000 branches, 3,000 managers and 12 products, it's 5.8 s where it was 0.8 s. With only 12 managers, the time is about as before.

### For the owner to decide
README.md or NOTES.md names each of these gaps. I tried them, and they could hurt a user.
- **Deliveries still name a field that facts set, if the facts leave some rows out** (the open question in NOTES.md). It needs no statement: with no region for c, a query for the north asks for `branch = c and region = north`, which c's sender may not understand. An `open_category` of branches with a fact for each known branch always leaves some out, and gives `branch not in (a, b, c) and region = north`.
- **A wrong fact gives a wrong "complete", with no warning.** So can correcting one. State that the north has arrived, while a fact puts c in the south, and c is asked for. Correct c to the north, and the result is complete, though nothing came from c. Statements by branch avoid this.
- **A range that's partly out of bounds is cut short silently.** If days are declared as 1 to 365 and have all arrived, `status_of` calls days 360 to 370 complete. That would hide a leap year's last day.
- **An empty list in a filter makes a result complete** with no statements, as when a caller's list of branches failed to load.
- **A left join can only be described as an inner one.** If the lookup table lists only tea, the joined total is complete while orders for jam are missing.
- **JSON that JavaScript has rewritten doesn't load** if it has an `at_most`, since the open end is rounded out of range. It's refused, and not misread.
- **A zero-width space isn't quoted,** so two different values can look the same in a delivery's text.
- **The slow cases in README.md reach minutes at sizes that a user could have.** Recording a fact for each of 100,000 products takes 139 s, and again whenever saved facts are loaded. Take the 3,000 branches and 12 products of bug 2, with two fields of 300 values declared before branch, and facts that give both for half the branches. I stopped that after 120 s, and it took 93 s before the ticket.

### What I tried
All of it went through a separate program that imports the package.
- 60,000 random ledgers and queries, against a new model that traces every row. They had facts, withdrawals, open categories, numbers at both ends of Int, and every operation, up to four deep. I compared which facts are refused, the parts, the deliveries and `status_of`. I also recorded the deliveries, recorded everything again in another order, and compared the cut and order with those of a table that lacks the fields that facts set. All agreed.
- About 60 large ledgers, of up to 1.1 million statements. I varied the order of fields, lost files, branches that move, and chained or partial facts, and timed a third of them before the ticket too.
- Odd names, tables with no fields, repeated keys, and facts that match no rows.
- 100,000 chained filters (0.4 s), `status_of` for each of a million cells with 1% lost (11 s), and a loop that adds a table by `union` and then groups (0.7 s for 1,000 tables, and 90 s for 10,000).

## 2027-01-09, at 3fc5e59
A second review, which looked where the first didn't. The code is the same, so the bugs and gaps above still stand. I found no wrong answer and no panic. There are four more bugs, all about time. None needs a fact, and README.md lists none of them among its slow cases. Up to three runs shared the machine, so the times are rough.

### Bugs
**1. A long listed category makes assessing take minutes, even if no statement or query mentions it.**
- Input: a table with the listed categories branch (3,000 values) and product (100,000), and day (1 to 365). Record a statement for each branch and day, but leave out 1% at random. Assess `rows_of` the table.
- Right: under a second. With `open_category("product")`, the report has exactly the same text, and takes 0.5 to 0.8 s. No part or delivery names a product.
- Seen: 82 to 145 s, or 36 s when grouped by branch. 50,000 products take about 40 s, and 5,000 take 4 s.

**2. A union of a table for each branch takes minutes if the branches opened on different days.**
- Input: 10,000 tables. Table i has the category branch, with just its own name, and day from 1 + i modulo 300 to 365. State for each that it has arrived through day 364. Assess the union of them all.
- Right: under a second. Each table is read once, and the answer is just `day = 365` for each, with 301 parts. It takes 0.1 s if every table's days start at 1.
- Seen: 138 s. 3,000 tables take 7 s, where they take 0.03 s if all start at 1.

**3. Asking `status_of` for each row of a large result takes minutes.**
- Input: a table with the listed category customer (1,000,000 values) and day (1 to 30). State for each customer that it has arrived through day 29 or day 30, at random. Assess it grouped by customer, with a total. Then call `status_of([equals("customer", name)])` for each, as demo/main.stet does for its regions.
- Right: a few seconds. The report has only two parts, and assessing takes 4 s.
- Seen: 265 s for the calls. 500,000 customers take 56 s, and 100,000 take 2 s.

**4. A join of several lookup tables that each have a `filter_any` takes minutes and gigabytes, for an answer of one line.**
- Input: a table with nine open categories as keys, and day (1 to 365), which has arrived through day 300. Each key has a lookup table that has wholly arrived, with that key, a category of 8 values and a number (1 to 100). Filter each lookup by four alternatives, where alternative i, from 0, is the category's value i with the number at most 10 + i. Join all nine to the first table, and group by day, with a total.
- Right: the one delivery `day from 301 to 365`, in well under a second. There are only ten statements and no facts. With one alternative each, it takes 1 ms.
- Seen: the right answer after 121 s, with 3 GB. Eight lookups take 23 s, and ten with three alternatives take 36 s.

### For the owner to decide
Each of these follows the written rules. I tried them, and they could hurt a user.
- **A recorded delivery covers branches and days that are declared later, and gives a wrong "complete" with no warning.** Declare branches a, b and c, and days 1 to 31. Once c has arrived, the delivery is `sales: branch != c`. Record it as it is, as README.md says, and save the statements. Load them into a ledger that also has a new branch d, and the result is complete, though d has sent nothing. Load them with days 1 to 59 instead, and a and b are complete through day 59. A table can't be declared twice, so a new ledger is the only way to add a branch or a month. README.md doesn't warn of this.
- **Saved facts load as statements, and then say that rows have arrived.** Save the facts "n" and "s" of README.md's sales table with `json.encode(ledger.facts())`. `json.decode<List<Statement>>` accepts that text, and so does `record`, and sales is then complete with nothing arrived. It takes a caller who mixes up the two files.
- **Deliveries aren't compact when a long list limits the query, since each one repeats the list.** Take the files of bug 1 with an open product, and join a catalog that lists 20,000 products, with a fact for each of 20 kinds. Grouped by kind and day, each of the 2,835 deliveries names all 20,000. That's 420 MB of text, and takes 79 s and nearly 5 GB. With an open product in the catalog too, it's 0.2 MB and 0.9 s. A filter with `none_of` 50,000 customers ran out of the 7 GB that I allowed it.
- **A table is asked for even if only a dropped total reads it.** `sales.join(t.group([], ["n"]), on: []).select(["branch"])` waits for all of t, though no row of t can change it. That errs on the safe side, but rule 4 in NOTES.md reads as if it couldn't happen.

### What I tried
All but the last went through a separate program that imports the package.
- 200 ledgers built from a known set of lost files, with up to 219 branches that each move once, facts for months, and the fields in random order. The files were lost by withdrawing them. The deliveries were just those files, once each and by branch and day, the right groups were incomplete, and recording the deliveries completed the result.
- About 50 large ledgers, in shapes that the first review doesn't list: timestamps with uneven edges, running ids, two joined tables that both lose files, a table for each day, facts with thousands of ranges, 1,000 joins in a chain, and withdrawing a million statements (2 s). With ten unmentioned numbers declared after day, one fact on another table takes a million statements from 1.4 s to 10 s.
- Saved JSON that was cut short at each byte, or had nulls, repeated keys, missing ends, fractions or numbers out of range. All of it was refused.
- Control characters in names. They're quoted, but DEL, U+009B, U+2028 and U+202E are left unescaped inside the quotes.
- The project's own tests as JavaScript and as Wasm. All 119 pass on each.
