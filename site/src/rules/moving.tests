import ./closing
import ./farm { Bunches }
import ./helpers { aged, cycle_from, date, farm_with, line_for, loma, north, now, south, today }
import ./journal { Defect, Event }
import ./shed

fn count_each(edit farm: Farm, field: FieldId, ages: [Int]) {
  for age in ages { shed.count_bunch(edit farm, aged(field, age), today) }
}

fn latest_to(farm: Farm, count: Size, to: FieldId) -> Move {
  Move { seen: latest_run(farm, today), count, to }
}

fn run_ages(farm: Farm) -> List<Int> { latest_run(farm, today).bunches.map(line => line.age()) }

test "a run goes back to another field's bunch, or yesterday's, or as far as Undo reaches" {
  var farm = farm_with([])
  shed.count_bunch(edit farm, aged(north, 9), date("2027-02-28"))
  expect run_ages(farm) == []
  count_each(edit farm, north, [10, 11])
  expect run_ages(farm) == [10, 11]
  count_each(edit farm, south, [9])
  count_each(edit farm, north, [12])
  expect run_ages(farm) == [12]
  count_each(edit farm, north, List.filled(32, 10))
  expect run_ages(farm) == List.filled(30, 10)
}

test "a move leaves the farm as if the right field had been tapped" {
  var moved = farm_with([(aged(north, 10), 5), (aged(south, 10), 1)])
  var tapped = copy moved
  count_each(edit moved, north, [11, 10, 12, 10])
  shed.grade_last(edit moved, :scarred, today)
  count_each(edit tapped, north, [11])
  count_each(edit tapped, south, [10, 12, 10])
  shed.grade_last(edit tapped, :scarred, today)
  expect move_bunches(edit moved, latest_to(moved, 3, south), today) == :moved
  expect moved == tapped and moved.ledger().balance(aged(south, 10)).excess() == 1
}

test "nothing moves once the run, the day or the right field has changed" {
  var farm = farm_with([]), day = today
  count_each(edit farm, north, List.filled(each(2, 32), 10))
  move = latest_to(farm, 1, south)
  match each("another", "undone", "rejected", "midnight", "removed") {
    "another" => count_each(edit farm, north, [10])
    "undone" => _ = shed.undo_last(edit farm, today)
    "rejected" => shed.grade_last(edit farm, :thin, today)
    "midnight" => day = date("2027-03-02")
    else => farm.remove_field(south)
  }

  before = farm
  expect move_bunches(edit farm, move, day) == :refused and farm == before
}

test "nothing moves to its own field, or to one that the farm hasn't got" {
  var farm = farm_with([])
  count_each(edit farm, north, [10])
  before = farm
  expect move_bunches(edit farm, latest_to(farm, 1, each(north, loma)), today) == :refused
  expect farm == before
}

test "a backup that was edited by hand can't make a move invent a bunch, or shift a loss" {
  var farm = farm_with([])
  farm.report_loss(aged(north, 10), :wind, 2, today)
  farm.recent = [Event.lost(:wind), :passed].map(event => line_for(aged(north, 10), event))
  count_each(edit farm, north, [10])
  expect run_ages(farm) == [10, 10]
  before = farm
  expect move_bunches(edit farm, latest_to(farm, 2, south), today) == :refused and farm == before
}

fn asks(settled: [Int], possible: [Int]) -> Outcome {
  :which_week(Unsettled {
    settled: settled.map(age => Week(now - age)),
    possible: possible.map(age => Week(now - age)),
  })
}

test "a color with two unfinished weeks in the right field asks, until the move finishes one" {
  var farm = farm_with([(aged(south, 10), 5), (aged(south, 22), 1)])
  count_each(edit farm, north, [11, 10, 10, 10])
  before = farm
  var move = latest_to(farm, 4, south)
  expect move_bunches(edit farm, move, today) == asks([11], [22, 10])
  move.answers[1] = now - 10
  expect move_bunches(edit farm, move, today) == asks([11, 10], [22, 10]) and farm == before
  move.answers[2] = now - 22
  expect move_bunches(edit farm, move, today) == :moved and run_ages(farm) == [11, 10, 22, 10]
}

test "a bunch that was put down to an overage week doesn't join the order unasked" {
  var farm = farm_with([(aged(north, 22), 1), (aged(south, 10), 5)])
  if each(true, false) { _ = closing.close(edit farm, [now - 22], today) }
  count_each(edit farm, north, [22])
  var move = latest_to(farm, 1, south)
  expect move_bunches(edit farm, move, today) == asks([], [22, 10])
  age = each(22, 10)
  move.answers[0] = now - age
  expect move_bunches(edit farm, move, today) == :moved and run_ages(farm) == [age]
}

test "an answer stands if its week is written off meanwhile, but not if its color changes" {
  var farm = farm_with([(aged(south, 22), 1)])
  count_each(edit farm, north, [10])
  var move = latest_to(farm, 1, south), recolored = copy farm
  move.answers[0] = now - 22
  farm.report_loss(aged(south, 22), :not_found, 1, today)
  expect move_bunches(edit farm, move, today) == :moved and run_ages(farm) == [22]
  recolored.change_colors(none, cycle_from(now, [:red, :blue, :white, :green, :teal]))
  expect move_bunches(edit recolored, move, today) == :refused
}

test "a bunch whose color has lost its button keeps its week" {
  var farm = farm_with([(aged(north, 36), 1)])
  farm.change_colors(now - 35, cycle_from(now - 35, [:red, :blue, :white, :green]))
  count_each(edit farm, north, [36])
  expect shed.tap(edit farm, south, :lilac, today) == :ignored
  expect move_bunches(edit farm, latest_to(farm, 1, south), today) == :moved
  expect run_ages(farm) == [36]
}

// With four colors, these are two turns of each of two, and one turn too young.
table Turn | age: Int {
  young    | 6
  red      | 10
  blue     | 11
  old_red  | 14
  old_blue | 15
}

data Arrival { turn: Turn, defect: Defect?, pick: u8 }

// The model is the way that it was done by hand: undo each, and tap its color and reason again.
test "a move agrees with undoing its bunches and tapping them again" (
  tagged: List<Turn>,
  earlier: List<Turn>,
  first: Arrival,
  others: List<Arrival>,
  is_closed: Bool,
) {
  var farm = farm_with([])
  farm.change_colors(none, cycle_from(now - 10, [:red, :white, :green, :blue]))
  for turn in Turn.all {
    farm.set_tagged(aged(south, turn.age), Bunches(tagged.count(it => it == turn)))
  }

  if is_closed { _ = closing.close(edit farm, [now - 14], today) }
  count_each(edit farm, north, earlier.map(turn => turn.age))
  arrivals = [first] + others[..min(others.size, 29)]
  for arrival in arrivals {
    count_each(edit farm, north, [arrival.turn.age])
    shed.grade_last(edit farm, arrival.defect, today)
  }

  var model = copy farm, move = latest_to(farm, arrivals.size, south), settled = List<Int>()
  for _ in arrivals { _ = shed.undo_last(edit model, today) }
  for index, arrival in arrivals {
    var tapped = copy model
    reception =
      shed.tap(edit tapped, south, model.schedule.ribbon_of(now - arrival.turn.age), today)
    var ages = Set.of([arrival.turn.age])
    if reception is :which_week(weeks) {
      for week in weeks { ages.add(now - week) }
    } else {
      ages.add(run_ages(tapped).last() else panic("it was counted"))
    }

    offered = ages.map(age => age).sorted().reversed()
    age = offered[arrival.pick % offered.size]
    if offered.size > 1 {
      expect move_bunches(edit farm, move, today) == asks(settled, offered)
      move.answers[index] = now - age
    }

    settled.push(age)
    count_each(edit model, south, [age])
    shed.grade_last(edit model, arrival.defect, today)
  }

  expect move_bunches(edit farm, move, today) == :moved and farm == model
}
