// What the scripts that time ordinary jobs share.
import completeness { Condition, Field, Ledger, Query, Report, category, equals, exactly }
import random

// Each job should take a second or two. This leaves room for a slow or busy machine.
const time_limit = 10s

// Does the work, and panics if it takes too long.
pub fn timed<T, E>(title: Str, work: fn() -> T fails E) -> T fails E {
  start = Clock.monotonic()
  answer = work()
  elapsed = Clock.monotonic() - start
  Console.print("{title}: {elapsed}")
  if elapsed > time_limit { panic("expected a few seconds at most") }

  answer
}

pub fn assessed(title: Str, ledger: Ledger, query: Query) -> Report {
  timed(title, () => ledger.assess(query))
}

pub fn texts<T: Shown>(items: [T]) -> List<Text> { items.map(item => "{item}") }

// Its values are the multiples of `step`, so different categories have some names in common.
pub fn numbered(name: Str, count: Int, step: Int = 1) -> Field {
  category(name, List.filled_by(count, at => "{at * step}"))
}

// One branch's sales for a day, or just those of one product.
pub data File { branch: Int, product: Int?, day: Int }

// Returns a file for each branch and day, but loses a share of them at random. With `products`,
// there's one for each of those too.
pub fn files(branches: Int, days: Int, lost: F64 = 0.0, products: Int? = none) -> List<File> {
  var arrived = List<File>(), rng = random.new(1)
  for branch in 0..branches {
    for at in 0..(products else 1) {
      product: Int? = if products is none { none } else { at }
      for day in 1..=days {
        if not rng.chance(lost) { arrived.push(File { branch, product, day }) }
      }
    }
  }

  arrived
}

// Returns every branch's file for the first day, then those for the second, and so on.
pub fn daily_files(branches: Int, days: Int) -> List<File> {
  files(branches, days).sorted_by(file => file.day)
}

// Records a statement about sales for each file.
pub fn record_files(edit ledger: Ledger, arrived: [File]) {
  for file in arrived {
    var conditions: List<Condition> = [equals("branch", "{file.branch}"), exactly("day", file.day)]
    if file.product is some(product) { conditions.push(equals("product", "{product}")) }
    ledger.record("{file.branch}/{file.product else 0}/{file.day}", "sales", conditions)
  }
}
