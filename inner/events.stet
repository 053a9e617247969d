// A log of the kinds of event that have been reported, with only the latest report of each.
//
// Reports are numbered, since their times could tie with a run's.
import ./tables { SortedTable, Table }

pub type EventLog<Kind: Key + Copy + Owned> {
  pub readonly last_report: Table<Kind, Int>,
  by_report: SortedTable<Int, Kind>,  // So that later reports are found without the older ones.
  pub readonly next_report: Int,
}
  claim @by_report.map.is_valid()
  claim every kind, number in @last_report.map {
    number < @next_report and @by_report.map.get(number) == kind
  }
  claim every entry in @by_report.map.entries() { @last_report.get(entry.value) == entry.key }

pub fn EventLog.new() -> EventLog<Kind> {
  claim result.last_report.is_empty()

  EventLog { last_report: Table.new(), by_report: SortedTable.new(), next_report: 0 }
}

pub fn EventLog.is_empty(self) -> Bool { @last_report.is_empty() }

pub fn EventLog.add(edit self, kind: Kind) {
  claim @last_report.get(kind) == old @next_report and @next_report == old @next_report + 1
  claim every other: Kind {
    other == kind or @last_report.get(other) == (old @last_report).get(other)
  }

  number = @next_report
  @next_report += 1
  if @last_report.put(kind, number) is some(earlier) { @by_report.remove(earlier) }
  @by_report.put(number, kind)
}

// Whether the kind came in the report that's numbered `first_report`, or in a later one.
pub fn EventLog.has_since(self, first_report: Int, kind: Kind) -> Bool {
  @last_report.get(kind) is some(number) and number >= first_report
}

// Returns the kinds in the order of their latest reports.
pub fn EventLog.kinds_since(self, first_report: Int) -> Set<Kind> {
  claim every kind: Kind {
    result.has(kind) == (@last_report.get(kind) is some(number) and number >= first_report)
  }

  var kinds = Set<Kind>()
  for entry in @by_report.map.iter().at_least(first_report) {
    invariant every kind in kinds {
      @last_report.get(kind) is some(number) and number >= first_report
    }

    invariant every left in _rest.entries() {
      @last_report.get(left.value) == left.key and left.key >= first_report
    }

    invariant every kind, number in @last_report.map {
      number < first_report or kinds.has(kind) or _rest.entries().any(left => left.value == kind)
    }

    kinds.add(entry.value)
  }

  kinds
}

pub fn EventLog.drop_before(edit self, first_report: Int) {
  claim @next_report == old @next_report
  claim every kind: Kind {
    if @has_since(first_report, kind) or (old self).has_since(first_report, kind) {
      @last_report.get(kind) == (old @last_report).get(kind)
    }
  }

  for _ in 0..@by_report.map.size {
    if @by_report.map.first() is some(first) and first.key >= first_report { break }
    entry = @by_report.pop_first() else panic("it has a first entry")
    @last_report.remove(entry.value)
  }
}
