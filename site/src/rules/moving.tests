import ./helpers { aged, date, farm_with, line_for, loma, north, south, today }
import ./journal { Event }
import ./shed

fn count_each(edit farm: Farm, field: FieldId, ages: [Int]) {
  for age in ages { shed.count_bunch(edit farm, aged(field, age), today) }
}

fn latest_to(farm: Farm, count: Size, to: FieldId) -> Move {
  Move { seen: latest_run(farm, today), count, to }
}

fn run_ages(farm: Farm) -> List<Int> { latest_run(farm, today).bunches.map(line => line.age()) }

test "a run goes back to another field's bunch, or yesterday's, or as far as Undo reaches" {
  var farm = farm_with([])
  shed.count_bunch(edit farm, aged(north, 9), date("2027-02-28"))
  expect run_ages(farm) == []
  count_each(edit farm, north, [10, 11])
  expect run_ages(farm) == [10, 11]
  count_each(edit farm, south, [9])
  count_each(edit farm, north, [12])
  expect run_ages(farm) == [12]
  count_each(edit farm, north, List.filled(32, 10))
  expect run_ages(farm) == List.filled(30, 10)
}

test "a move leaves the farm as if the right field had been tapped" {
  var moved = farm_with([(aged(north, 10), 5), (aged(south, 10), 1)])
  var tapped = copy moved
  count_each(edit moved, north, [11, 10, 12, 10])
  shed.grade_last(edit moved, :scarred, today)
  count_each(edit tapped, north, [11])
  count_each(edit tapped, south, [10, 12, 10])
  shed.grade_last(edit tapped, :scarred, today)
  expect move_bunches(edit moved, latest_to(moved, 3, south), today) == :moved
  expect moved == tapped and moved.ledger().balance(aged(south, 10)).excess() == 1
}

test "nothing moves once the run, the day or the right field has changed" {
  var farm = farm_with([]), day = today
  count_each(edit farm, north, List.filled(each(2, 32), 10))
  move = latest_to(farm, 1, south)
  match each("another", "undone", "rejected", "midnight", "removed") {
    "another" => count_each(edit farm, north, [10])
    "undone" => _ = shed.undo_last(edit farm, today)
    "rejected" => shed.grade_last(edit farm, :thin, today)
    "midnight" => day = date("2027-03-02")
    else => farm.remove_field(south)
  }

  before = farm
  expect move_bunches(edit farm, move, day) == :refused and farm == before
}

test "nothing moves to its own field, or to one that the farm hasn't got" {
  var farm = farm_with([])
  count_each(edit farm, north, [10])
  before = farm
  expect move_bunches(edit farm, latest_to(farm, 1, each(north, loma)), today) == :refused
  expect farm == before
}

test "a backup that was edited by hand can't make a move invent a bunch, or shift a loss" {
  var farm = farm_with([])
  farm.report_loss(aged(north, 10), :wind, 2, today)
  farm.recent = [Event.lost(:wind), :passed].map(event => line_for(aged(north, 10), event))
  count_each(edit farm, north, [10])
  expect run_ages(farm) == [10, 10]
  before = farm
  expect move_bunches(edit farm, latest_to(farm, 2, south), today) == :refused and farm == before
}
