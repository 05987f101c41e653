// How many bunches the journal says reached the shed on a day, for claims to compare with.
import time { Date }
import ./journal { Journal, Line }

// The rejected ones are among these.
pub spec fn arrived_on(day: Date, journal: Journal) -> Int {
  journal.lines.entry_list()
    .sum(it => if it.key.day == day and it.key.event is :passed | :rejected(_) {
      Int(it.value)
    } else {
      0
    })
}

pub spec fn rejected_on(day: Date, journal: Journal) -> Int {
  journal.lines.entry_list()
    .sum(it => if it.key.day == day and it.key.event is :rejected(_) { Int(it.value) } else { 0 })
}

// Those two counts have risen by these bunches where they belong, and else are as they were.
pub spec fn arrivals_follow(later: Journal, earlier: Journal, line: Line, bunches: Int) -> Bool {
  every day: Date {
    arrived = if line.day == day and line.event is :passed | :rejected(_) { bunches } else { 0 }
    rejected = if line.day == day and line.event is :rejected(_) { bunches } else { 0 }
    arrived_on(day, later) == arrived_on(day, earlier) + arrived
      and rejected_on(day, later) == rejected_on(day, earlier) + rejected
  }
}
