// Prints the parts and deliveries of any report, for tests to compare.
import completeness { Report }

pub fn complete(report: Report) -> List<Text> { report.complete.map(each => "{each}") }

pub fn incomplete(report: Report) -> List<Text> { report.incomplete.map(each => "{each}") }

pub fn needed(report: Report) -> List<Text> { report.needed.map(each => "{each}") }

pub fn printed(report: Report) -> List<List<Text>> {
  [complete(report), incomplete(report), needed(report)]
}
