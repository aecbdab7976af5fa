// What the scripts that time ordinary jobs share.
import completeness { Condition, Field, Ledger, Query, Report, category, equals, exactly }
import random

// Each job should take a second or two. This leaves room for a slow or busy machine.
const time_limit = 10s

// Does the work, and panics if it takes too long.
pub fn timed<T, E>(title: Str, work: fn() -> T fails E) -> T fails E {
  start = Clock.monotonic()
  answer = work()
  elapsed = Clock.monotonic() - start
  Console.print("{title}: {elapsed}")
  if elapsed > time_limit { panic("expected a few seconds at most") }

  answer
}

pub fn assessed(title: Str, ledger: Ledger, query: Query) -> Report {
  timed(title, () => ledger.assess(query))
}

pub fn texts<T: Shown>(items: [T]) -> List<Text> { items.map(item => "{item}") }

// Its values are the multiples of `step`, so different categories have some names in common.
pub fn numbered(name: Str, count: Int, step: Int = 1) -> Field {
  category(name, List.filled_by(count, at => "{at * step}"))
}

// Records a statement about sales for each branch and day, but leaves out a share of them at
// random. With `products`, there's one for each of those too.
pub fn record_files(
  edit ledger: Ledger,
  branches: Int,
  days: Int,
  lost: F64,
  products: Int? = none,
) {
  var rng = random.new(1)
  for branch in 0..branches {
    for product in 0..(products else 1) {
      for day in 1..=days {
        if rng.chance(lost) { continue }

        var conditions: List<Condition> = [equals("branch", "{branch}"), exactly("day", day)]
        if products is not none { conditions.push(equals("product", "{product}")) }
        ledger.record("{branch}/{product}/{day}", "sales", conditions)
      }
    }
  }
}
