import ./helpers { aged, cycle_from, date, farm_with, line_for, north, now, today }
import ./ledger { Balance }

test "a color with one unfinished week is counted at once" {
  var farm = farm_with([(aged(north, 10), 5)])
  expect receive(edit farm, aged(north, 10), today) == :counted
  expect Ledger(farm.journal).hanging(aged(north, 10)) == 4
}

test "a color is asked about until its other week is finished" {
  var farm = farm_with([(aged(north, 10), 5), (aged(north, 22), 2)])
  count_bunch(edit farm, aged(north, 22), today)
  expect receive(edit farm, aged(north, 10), today) == :which_week([now - 22, now - 10])
  farm.report_loss(aged(north, 22), :not_found, 1, today)
  expect receive(edit farm, aged(north, 10), today) == :counted
}

test "a tap is ignored if the farm hasn't got its field or its color" {
  var farm = farm_with([])
  farm.change_colors(none, cycle_from(now - 10, [:red, :blue, :white, :green]))
  expect tap(edit farm, north, :teal, today) == :ignored
  expect tap(edit farm, FieldId(3), :red, today) == :ignored
  expect tap(edit farm, north, :red, today) == :counted
  expect farm.journal.lines.keys() == [line_for(aged(north, 10), :passed)]
}

test "yesterday's last bunch can't be undone or rejected" {
  var farm = farm_with([])
  count_bunch(edit farm, aged(north, 10), date("2027-02-28"))
  before = farm
  grade_last(edit farm, :thin, today)
  expect undo_last(edit farm, today) is none
  expect farm == before
}

test "a bunch that's taken back in the log isn't undone again" {
  var farm = farm_with([])
  for age in [10, 11, 10] { count_bunch(edit farm, aged(north, age), today) }
  expect take_back(edit farm, line_for(aged(north, 10), :passed), 1)
  expect undo_last(edit farm, today)?.lot == aged(north, 11)
}

test "several bunches that are taken back all leave Undo's reach" {
  var farm = farm_with([])
  for age in [10, 11, 10, 10] { count_bunch(edit farm, aged(north, age), today) }
  expect take_back(edit farm, line_for(aged(north, 10), :passed), 2)
  expect undo_last(edit farm, today)?.lot == aged(north, 11)
  expect undo_last(edit farm, today)?.lot == aged(north, 10)
}

test "Undo reaches the last 30 bunches, newest first" {
  var farm = farm_with([])
  for age in 0..=30 { count_bunch(edit farm, aged(north, age), today) }
  for age in reverse 1..=30 { expect undo_last(edit farm, today)?.lot == aged(north, age) }
  expect undo_last(edit farm, today) is none
  expect farm.journal.lines.keys() == [line_for(aged(north, 0), :passed)]
}

type CuttingAge = Int where 9 <= it <= 12
type Tap = arrive(CuttingAge) | grade(Defect?) | undo

test "any run of taps agrees with a plain list of the bunches" (taps: List<Tap>) {
  var farm = farm_with([(aged(north, 10), 3)])
  var bunches = List<Line>(), in_reach = 0
  for step in taps {
    match step {
      :arrive(age) => {
        expect receive(edit farm, aged(north, age), today) == :counted
        bunches.push(line_for(aged(north, age), :passed))
        in_reach = min(in_reach + 1, 30)
      }
      :grade(defect) => {
        grade_last(edit farm, defect, today)
        if in_reach == 0 { continue }
        bunches[bunches.size - 1].event = if defect is some(found) {
          :rejected(found)
        } else {
          :passed
        }
      }
      :undo => {
        expect undo_last(edit farm, today) == (if in_reach > 0 { bunches.pop() } else { none })
        in_reach = max(in_reach - 1, 0)
      }
    }
  }

  expect bunches.all(line => farm.journal.bunches(line) == bunches.count(other => other == line))
  expect farm.journal.total(line => line.event.is_harvest()) == bunches.size
  harvested = bunches.count(line => line.age() == 10)
  expect Ledger(farm.journal).balance(aged(north, 10)) == Balance { tagged: 3, harvested }
}

test "a loss among the recent bunches can't be undone or rejected" {
  var farm = farm_with([(aged(north, 10), 5)])
  farm.report_loss(aged(north, 10), :wind, 2, today)
  farm.recent.push(line_for(aged(north, 10), :lost(:wind)))
  before = farm
  grade_last(edit farm, none, today)
  expect farm == before
  expect undo_last(edit farm, today) is none
}
