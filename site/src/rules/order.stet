// The day's box order, and which bunches count toward it.
import time { Date }
import ./ages { Ages }
import ./arrivals { rejected_on }
import ./journal { Journal, Line }
import ./weeks { week_of }

pub type Boxes = Int where 1 <= it <= 99_999, "Give a whole number of boxes, from 1 to 99,999."

// The boxes that an average bunch fills, which growers call the ratio.
pub type Ratio = Decimal(2) where 0.10 <= it <= 5.00, "Give a number from 0.10 to 5.00."

// What becomes of a bunch that reaches the shed.
pub table Fate | label: Str {
  for_export   | "For export"
  rejected     | "Rejected"
  overage      | "Overage"
  too_young    | "Too young"
}

// It's none for a line that isn't about bunches reaching the shed.
pub fn fate_of(line: Line, ages: Ages) -> Fate? {
  // Fruit that could ripen at sea is never shipped, and no bunch in the shed goes uncounted.
  claim if week_of(line.day) - line.lot.week > ages.last { result != :for_export }
  claim (result is none) == (line.event is :tagged | :lost(_))

  if not line.event.is_harvest() { return none }
  if line.event is :rejected(_) { return :rejected }
  match ages.stage(line.age()) {
    :growing => :too_young
    :ready | :last_week => :for_export
    :overage => :overage
  }
}

pub fn count_on(day: Date, fate: Fate, journal: Journal, ages: Ages) -> Size {
  // The export count is that day's unrejected bunches of export age, and no others.
  claim if fate == :for_export { result == exported_on(day, journal, ages) }
  claim if fate == :rejected { result == rejected_on(day, journal) }

  var count: Size = 0
  for line, bunches in journal.lines {
    if line.day == day and fate_of(line, ages) == fate { count += bunches }
  }

  count
}

pub spec fn exported_on(day: Date, journal: Journal, ages: Ages) -> Int {
  journal.lines.entry_list()
    .sum(it => if fills_order(it.key, day, ages) { Int(it.value) } else { 0 })
}

// A day's export count has risen by these bunches if they fill its order, and else is as it was.
pub spec fn exports_follow(later: Journal, earlier: Journal, line: Line, bunches: Int) -> Bool {
  every day: Date {
    every ages: Ages {
      exported_on(day, later, ages)
        == exported_on(day, earlier, ages)
          + (if fills_order(line, day, ages) { bunches } else { 0 })
    }
  }
}

spec fn fills_order(line: Line, day: Date, ages: Ages) -> Bool {
  line.day == day
    and line.event == :passed
    and ages.first <= week_of(day) - line.lot.week <= ages.last
}

// Only full boxes count.
pub fn boxes_from(bunches: Size, ratio: Ratio) -> Int {
  claim result * 100 <= bunches * ratio.units < (result + 1) * 100

  bunches * ratio.units / 100
}

// The fewest bunches that fill the order.
pub fn bunches_for(boxes: Boxes, ratio: Ratio) -> Size {
  claim (result - 1) * ratio.units < boxes * 100 <= result * ratio.units

  (boxes * 100).ceil_div(ratio.units)
}
