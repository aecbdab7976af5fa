# completeness
This Stet package tracks which slices of a dataset have fully arrived, and works out which filtered, joined or grouped results can already be trusted.

A total of zero may mean that nothing happened, or that a branch hasn't reported. Record statements such as "all northern orders through March are present", and describe your query. You get back the parts of its result that are complete, and the deliveries that the rest still needs. The package never sees your rows, so having rows can't make anything complete.

## A first report
Create a program and add the package to it, where DIR is the path of this folder.

```sh
stet new sales tool empty
cd sales
stet add DIR local/completeness
```
Replace src/main.stet with this, and run it with `stet run`. It declares a table, records what has arrived, and asks which regions' totals for the first quarter can be trusted.

```stet
import local/completeness { Ledger, at_most, category, equals, number, rows_of }

fn main() {
  var ledger = Ledger.new()
  ledger.add_table("orders", [category("region", ["north", "south"]), number("month", 1, 12)])
  ledger.record("north-q1", "orders", [equals("region", "north"), at_most("month", 3)])
  ledger.record("south-jan", "orders", [equals("region", "south"), at_most("month", 1)])

  sales = rows_of("orders").filter([at_most("month", 3)]).group(["region"], totals: ["sales"])
  report = ledger.assess(sales)
  for done in report.complete { Console.print("complete: {done}") }
  for delivery in report.needed { Console.print("waiting for {delivery}") }

  // A report is a snapshot, so assess again after a change.
  ledger.withdraw("north-q1")
  Console.print("north is now {ledger.assess(sales).status_of([equals("region", "north")])}")
}
```
```text
complete: region = north
waiting for orders: region = south and month from 2 to 3
north is now incomplete
```
For a longer example with a join, run `stet run demo/main.stet` in this folder.

## Tables and statements
| Call | What it does |
|-|-|
| `ledger.add_table(name, fields)` | Declares a table, with the fields that statements and queries will mention. |
| `ledger.record(id, table, conditions)` | States that every row that meets all the conditions has arrived. With none, that's the whole table. |
| `ledger.withdraw(id)` | Takes a statement or a fact back. Whatever the others support stays complete. |
| `ledger.statements()` | Lists the statements that stand, as plain data that you can record again. To keep them, see Saving and loading. |

| Field | Its values | Conditions on it |
|-|-|-|
| `category(name, values)` | Only these, so statements about each add up to the whole | `equals`, `one_of`, `none_of` |
| `open_category(name)` | Any text, so there may always be others | The same |
| `number(name, low, high)` | Whole numbers, and the bounds can be left out | `exactly`, `between`, `at_least`, `at_most` |

Ranges include both ends. Answers assume that no row has a value outside those you declared. For the shortest reports, declare the number that deliveries advance along, such as the day, after the other numbers. The order seldom affects the time, and the exceptions are under Speed.

**A range that's partly out of bounds is cut short, and isn't refused.** If days 1 to 365 are declared and have arrived, days 360 to 370 are called complete, which would hide a leap year's last day.

## Facts
Say that files arrive by branch, and you report by region. One late branch holds up every region, even when the table of branches has arrived, since the package can't see its rows. A fact tells it which region a branch is in.

```stet
import local/completeness { Ledger, category, equals, none_of, one_of, rows_of }

fn main() {
  var ledger = Ledger.new()
  branch = category("branch", ["a", "b", "c"])
  ledger.add_table("orders", [branch])
  ledger.add_table("branches", [branch, category("region", ["north", "south"])])
  ledger.record("all-branches", "branches", [])
  ledger.record("all-but-c", "orders", [none_of("branch", ["c"])])

  ledger.record_fact("n", "branches", [one_of("branch", ["a", "b"])], "region", :category("north"))
  ledger.record_fact("s", "branches", [equals("branch", "c")], "region", :category("south"))

  sales = rows_of("orders").join(rows_of("branches"), on: ["branch"])
  report = ledger.assess(sales.group(["region"], totals: ["sales"]))
  for done in report.complete { Console.print("complete: {done}") }
  for delivery in report.needed { Console.print("waiting for {delivery}") }
}
```
```text
complete: region = north
waiting for orders: branch = c
```

**Facts are taken on trust.** The package assumes that a row that breaks one can't exist, so it never waits for such a row. If branch c is really in the north, the total above is called complete while c's orders are missing. When a branch moves, withdraw its fact. If the table has a day, you can then record one fact for the days before the move, and one for those after.

**Correcting a fact can complete a result, if a statement names the field that it sets.** Say that the north has arrived, and c is asked for because a fact puts it in the south. Correct that fact to the north, and the result is complete, though nothing came from c. Statements by branch avoid this.

| Call | What it does |
|-|-|
| `ledger.record_fact(id, table, conditions, field, value)` | States that every row that meets all the conditions, arrived or not, has that value in that field. The value is `:category("north")` or `:number(2)`. |
| `ledger.facts()` | Lists the facts that stand, in order of their ids. You can record them again in any order. |

Facts and statements share one set of ids. A fact is about its own table only, and never says that a row has arrived, so a lookup table still needs its statements. Facts work together, so days can give months while months give quarters.

| A fact is refused with | If |
|-|-|
| The same `Problem` as a statement | Its table, conditions, field or value don't suit what was declared. |
| `id_in_use` or `id_in_use_by_fact` | A statement, or a different fact, has its id. A statement under a fact's id gets the second too. |
| `contradicts_fact(id)` | That fact gives the field a different value, and some row of declared values meets the conditions of both. |
| `circular_field(field)` | Its field would depend on itself. So you can't have branches give regions while regions give branches. |

### Deliveries leave out the fields that facts set
Whoever sends a file may know only its branch and day. So a table's deliveries, a lookup table's too, ask by the fields that no fact on that table sets. They may match rows that break a fact, since those can't exist.

```stet
import local/completeness { Ledger, category, equals, exactly, number, one_of, rows_of }

fn main() {
  var ledger = Ledger.new()
  region = category("region", ["north", "south"])
  ledger.add_table("sales", [category("branch", ["a", "b", "c"]), region, number("day", 1, 2)])
  ledger.record_fact("n", "sales", [one_of("branch", ["a", "b"])], "region", :category("north"))
  ledger.record_fact("s", "sales", [equals("branch", "c")], "region", :category("south"))

  sales = rows_of("sales").group(["region"], totals: ["total"])
  for delivery in ledger.assess(sales).needed { Console.print("at first, {delivery}") }

  ledger.record("north", "sales", [equals("region", "north")])
  ledger.record("day-1", "sales", [exactly("day", 1)])
  for delivery in ledger.assess(sales).needed { Console.print("then {delivery}") }

  ledger.withdraw("s")
  for delivery in ledger.assess(sales).needed { Console.print("with no region for c, {delivery}") }
}
```
```text
at first, sales: everything
then sales: branch = c and day = 2
with no region for c, sales: branch = c and region = south and day = 2
```
The last one keeps the region, because c could now have northern rows, and those have arrived. A field is kept only where leaving it out would ask for a row that has arrived or can't affect the result. That never happens if the facts give each of their fields for every row.

## Saving and loading
A table can't be declared twice. So to open a branch or add a month, save the ledger, declare the tables in a new one, and load it there. Each statement still covers just the rows that it did, so the new ones are asked for.

```stet
import local/completeness { Ledger, category, equals, none_of, number, rows_of }

fn main() {
  var january = Ledger.new()
  january.add_table("sales", [category("branch", ["a", "b", "c"]), number("day", 1, 31)])
  january.record("c", "sales", [equals("branch", "c")])
  january.record("rest", "sales", [none_of("branch", ["c"])])
  text = january.save()

  var february = Ledger.new()
  february.add_table("sales", [category("branch", ["a", "b", "c", "d"]), number("day", 1, 59)])
  february.load(text)
  for delivery in february.assess(rows_of("sales")).needed { Console.print("waiting for {delivery}") }
}
```
```text
waiting for sales: branch = d
waiting for sales: branch != d and day from 32 to 59
```

| Call | What it does |
|-|-|
| `ledger.save()` | Returns the statements and facts that stand as JSON, with what their tables declare. Declared values aren't repeated for each statement. |
| `ledger.load(text)` | Adds them to a ledger whose tables you've declared, under the same ids. A load that's refused changes nothing. |

A listed category may have gained values, a number's bounds may have widened, fields and values may be in another order, and there may be new tables. An unchanged table's statements load exactly as they were recorded. Otherwise `statements()` may show further conditions, so "rest" above is now `branch != c and branch != d and day from 1 to 31`. Facts load as they were written, so a fact about `branch != c` is now about d too.

| A load is refused with | If |
|-|-|
| `changed_table(table)` | A table that has a saved statement or fact has changed in any other way. |
| `unknown_table(table)` | Such a table isn't declared. |
| The same `Problem` as recording | A statement or a fact would be refused, as when its id is in use, or two facts contradict each other on a new branch. |
| `unreadable(reason)` | The text isn't JSON of the form that `save` writes. |

- **A bare list of statements is safe only for unchanged tables.** It doesn't say what was declared. If you record `branch != c` from `statements()` again after d has opened, it covers d, though d has sent nothing.
- **A bare list of facts decodes from JSON as a list of statements.** If you mix up the two files and record those, they say that the facts' rows have arrived. `save` and `load` keep the two apart.
- **On an open category, `branch != c` covers every other name, now and later,** however it's saved. If a new branch should be waited for, list the branches.

## Queries
Start with `rows_of(table)`.

| Call | The result |
|-|-|
| `.filter(conditions)` | The rows that meet all of them. `.filter_any(alternatives)` takes several such lists. |
| `.union(other)` | The rows of both, which must have the same fields. |
| `.join(other, on: fields)` | An inner join on equal fields. Other names must differ. **It can't stand for an outer join.** |
| `.group(keys, totals: names)` | A row for each group. A total is any number that's worked out from the group's rows. |
| `.select(fields)`, `.rename(field, new_name)` | The rows with fewer fields, or with a new name for one. |

- **A filter with an empty list makes a result complete,** since no row can pass it. So check that a list of branches has loaded before you give it to `one_of`.
- **A table is asked for even if only a dropped total reads it.** If you join a table's grand total to your rows and then `select` it away, the result still waits for that whole table.

## Reports
`ledger.assess(query)` returns a report. Its parts and deliveries are lists of conditions, which you can print, read as data or write as JSON. In JSON an open end is the smallest or the largest Int, which JavaScript would round.

| Member | What it says |
|-|-|
| `is_complete()` | Whether the whole result can be trusted. |
| `complete`, `incomplete` | The parts of the result that no late row can change, and the others. |
| `needed` | The slices of each table that are still missing. Record one as it is when it arrives. |
| `status_of(conditions)` | `complete` or `incomplete` for some of the result's rows, or `outside` if the result can't hold such rows, as when a filter or a fact rules them out. |

To get the deliveries for just one part, assess the query with a filter for it. A call with an unknown name or value fails with a `Problem`, and changes nothing.

A printed name or value is quoted if it could be misread. But **a zero-width space isn't quoted, so two different values can look alike.** Have a program compare a delivery's conditions, and not its text.

## Speed
Ordinary ledgers are quick. With a million statements, such as one for each of 3,000 branches and 365 days, assessing, saving and loading each take about a second or less, and the statements need about 600 MB. A few thousand facts, a five-year calendar, a listed category of 100,000 products, and statements that each take in the ones before add little to that. `status_of` takes about a microsecond for a row.

The package sets no limits, and these inputs can take far longer.

| What's slow | How slow | What to do |
|-|-|-|
| Many statements overlap without taking each other in, as with "day 5, except for branch 9". | The time grows with the square of their number, or faster if they differ in more fields. | Record one statement for each file. |
| Many statements or facts each name a different mix of fields. | The time and the answer can grow exponentially, even if the query filters most rows out. | Keep to the same few fields. |
| Many numbers that no statement mentions are declared after the day. | Ten take a million statements to over a second, or to 9 s if any table has a fact. | Declare them before the day, or leave them out. |
| Two fields each have a long list of scattered values. | The time and the memory grow with their product. | Keep one of the lists short. |
| A long list limits the query, so each delivery repeats it. Values that a table gained before a load can repeat too, even in `statements()`. | Joining an open category to 20,000 listed products takes 40 s and several GB. `none_of` 50,000 customers can run out of 7 GB. | Make the category open on both sides of the join, and keep long lists out of filters. |
| A query reads one table many times. | Each use takes as much time and memory as the first. | Use `filter_any` in place of a union of filters. |
| A union has many tables whose bounds differ. | 10,000 tables take 5 s. | Declare the same bounds for all of them. |
| A loop adds a table by `union` and then groups. | 10,000 tables take 90 s. | Group once, at the end. |
| Many joined lookup tables each have a `filter_any`. | The alternatives multiply, so nine tables with four each take 40 s and 2.5 GB. | Use fewer alternatives, or `filter` with `one_of`. |
| There are tens of thousands of facts. | Recording or loading 100,000 takes over two minutes, or ten times that if they pick lists of values. | Record one fact for each region, with `one_of` its branches. |
| Facts set several unrelated fields of one table or join. | Their values multiply, so 12 regions, 12 months and 20 kinds take up to 14 s. A calendar's fields in the table of sales cost up to 12 ms for each branch that has lost different files. | Record only the facts that you need, and keep a calendar in a lookup table. |
| Facts give a field for only some rows, and many scattered files are missing. | It can take minutes if such fields have hundreds of values, and are declared before the branch that gives them. | Declare them after it. |

## What's proved
Here a table's rows are those that break no standing fact. These hold for any tables, statements, facts and query, whenever `assess` returns a report:
- A row of the result is incomplete if a table row that no statement covers could change it, and otherwise it's complete. Each row that the query could give is in exactly one part.
- A table row is in exactly one delivery if it's uncovered and could change the result, and otherwise it's in none. `record` accepts each delivery as it is, under an unused id.
- Deliveries don't overlap, even in rows that break a fact.
- Say that facts set a table's region, and its other fields are branch and day. A branch and day is asked for only if one of its rows is needed. If all of them are, it's asked for in every region. The same goes for any fields that facts set.
- `is_complete()` is true just when no uncovered row could change the result.
- `status_of` says `incomplete` if an incomplete part has a row that meets the conditions, or else `complete` if a complete part has one, or else `outside`. It refuses only conditions that don't suit the result's fields.

These hold for any ledger:
- `add_table` adds just that table. It refuses only a name that's taken, a repeated field, or a field with no values.
- `record` adds just that statement. It refuses only an unknown table, conditions that don't suit the table, or an id that a fact or a different statement has.
- `record_fact` adds just that fact. It refuses it exactly when one of the four reasons under Facts applies.
- Whatever declared values you pick for the fields that no fact sets, the table can hold a row with them. So a clash between facts can't hide a late branch, though a wrong fact can.
- `withdraw` removes just that statement or fact, and refuses only an unknown id. `statements()` and `facts()` list exactly those that stand, in order of their ids.
- If `load` accepts what `save` wrote, each id covers just the rows that it did in the saved ledger, or in this one before the load. The facts are those of both ledgers, as they were written.
- A call that's refused leaves the ledger as it was.

### Where the proofs stop
- The proofs take some definitions on trust, such as "covers", "could change" and the reasons for refusing a fact. They're all in meaning.stet. A table row could change a result's row if it could go into it, given any contents of the other tables and any value of a total.
- The proofs are about rows whose values are among those you declared, and about calls that return. Nothing checks that your facts and statements are true.
- No claim compares two reports. But each report is exact, so it follows that the needed deliveries complete a result, and that a withdrawn statement or fact no longer makes any row complete.

## What's only tested
Tests check these on many inputs, but no proof covers them.
- The definitions in meaning.stet match what queries really do, and which facts should be refused.
- `assess` accepts every valid query and refuses the others, a result's fields accept the right values, and each refusal gives the right `Problem`. The checks of each operation are proved, but not how a whole query puts them together.
- Slices are short, and they're the same however the statements and facts were split, ordered, withdrawn or recorded again.
- A delivery's conditions name a field that facts set only where they must, and are otherwise those of a table without such fields.
- The right loads are accepted and refused, an unchanged table's statements load in the very words they were recorded in, and what's saved doesn't repeat the declared values.
- Parts, deliveries and problems print as they should, and a part, a delivery, a statement or a fact reads back from JSON by itself.
- Every call ends without a panic, and the quick cases under Speed take a few seconds at most.

Random tables, statements, facts and queries are tried against a plain database that really runs the queries, and traces every possible row of a small world. Random ledgers are also saved and loaded while their tables grow. Examples cover the printed text and the large inputs.

To check it all yourself, run `stet prove --thorough` and then `stet test --thorough --scripts` in this folder.
