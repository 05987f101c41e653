import random
import ./ages { Ages }
import ./closing
import ./farm { Bunches }
import ./helpers { aged, cycle_from, date, farm_with, leftover_farm, line_for, north, now, today }
import ./ledger { Balance }
import ./ribbons { Cycle }

test "a color with one unfinished week is counted at once" {
  var farm = farm_with([(aged(north, 10), 5)])
  expect tap(edit farm, north, :silver, today) == :counted
  expect farm.ledger().hanging(aged(north, 10)) == 4
}

test "a color is asked about until its other week is finished" {
  var farm = farm_with([(aged(north, 10), 5), (aged(north, 22), 2)])
  count_bunch(edit farm, aged(north, 22), today)
  expect tap(edit farm, north, :silver, today) == :which_week([now - 22, now - 10])
  farm.report_loss(aged(north, 22), :not_found, 1, today)
  expect tap(edit farm, north, :silver, today) == :counted
}

test "a tap is ignored if the farm hasn't got its field or its color" {
  var farm = farm_with([])
  farm.change_colors(none, cycle_from(now - 10, [:red, :blue, :white, :green]))
  expect tap(edit farm, north, :teal, today) == :ignored
  expect tap(edit farm, FieldId(3), :red, today) == :ignored
  expect tap(edit farm, north, :red, today) == :counted
  expect farm.journal.lines.keys() == [line_for(aged(north, 10), :passed)]
}

test "yesterday's last bunch can't be undone or rejected" {
  var farm = farm_with([])
  count_bunch(edit farm, aged(north, 10), date("2027-02-28"))
  before = farm
  grade_last(edit farm, :thin, today)
  expect undo_last(edit farm, today) is none
  expect farm == before
}

test "a bunch that's taken back in the log isn't undone again" {
  var farm = farm_with([])
  for age in [10, 11, 10] { count_bunch(edit farm, aged(north, age), today) }
  expect take_back(edit farm, line_for(aged(north, 10), :passed), 1)
  expect undo_last(edit farm, today)?.lot == aged(north, 11)
}

test "several bunches that are taken back all leave Undo's reach" {
  var farm = farm_with([])
  for age in [10, 11, 10, 10] { count_bunch(edit farm, aged(north, age), today) }
  expect take_back(edit farm, line_for(aged(north, 10), :passed), 2)
  expect undo_last(edit farm, today)?.lot == aged(north, 11)
  expect undo_last(edit farm, today)?.lot == aged(north, 10)
}

test "Undo reaches the last 30 bunches, newest first" {
  var farm = farm_with([])
  for age in 0..=30 { count_bunch(edit farm, aged(north, age), today) }
  for age in reverse 1..=30 { expect undo_last(edit farm, today)?.lot == aged(north, age) }
  expect undo_last(edit farm, today) is none
  expect farm.journal.lines.keys() == [line_for(aged(north, 0), :passed)]
}

test "a bunch that's found late moves with its reason, while that week has any unfound" {
  var farm = leftover_farm(closed: [23])
  scarred = line_for(aged(north, 11), :rejected(:scarred))
  for found in 1..=4 {
    count_bunch(edit farm, aged(north, 11), today)
    grade_last(edit farm, :scarred, today)
    expect find_late(edit farm, scarred, 1, now - 23, today) == (found <= 3)
  }

  expect farm.journal.bunches(line_for(aged(north, 23), :rejected(:scarred))) == 3
  expect undo_last(edit farm, today) == scarred
  expect undo_last(edit farm, today)?.lot == aged(north, 23)
}

test "no other bunch is moved than the one that was asked about" {
  var farm = leftover_farm(closed: [23])
  for _ in 0..2 { count_bunch(edit farm, aged(north, 11), today) }
  var day = today
  match each("another", "undone", "rejected", "midnight") {
    "another" => count_bunch(edit farm, aged(north, 12), today)
    "undone" => _ = undo_last(edit farm, today)
    "rejected" => grade_last(edit farm, :thin, today)
    else => day = date("2027-03-02")
  }

  before = farm
  expect not find_late(edit farm, line_for(aged(north, 11), :passed), 2, now - 23, day)
  expect farm == before
}

type CuttingAge = Int where 9 <= it <= 12
type Tap = arrive(CuttingAge) | grade(Defect?) | undo

test "any run of taps agrees with a plain list of the bunches" (taps: List<Tap>) {
  var farm = farm_with([(aged(north, 10), 3)])
  var bunches = List<Line>(), in_reach = 0
  for step in taps {
    match step {
      :arrive(age) => {
        expect tap(edit farm, north, farm.schedule.ribbon_of(now - age), today) == :counted
        bunches.push(line_for(aged(north, age), :passed))
        in_reach = min(in_reach + 1, 30)
      }
      :grade(defect) => {
        grade_last(edit farm, defect, today)
        if in_reach == 0 { continue }
        bunches[bunches.size - 1].event = if defect is some(found) {
          :rejected(found)
        } else {
          :passed
        }
      }
      :undo => {
        expect undo_last(edit farm, today) == (if in_reach > 0 { bunches.pop() } else { none })
        in_reach = max(in_reach - 1, 0)
      }
    }
  }

  expect bunches.all(line => farm.journal.bunches(line) == bunches.count(other => other == line))
  expect farm.journal.total(line => line.event.is_harvest()) == bunches.size
  harvested = bunches.count(line => line.age() == 10)
  expect farm.ledger().balance(aged(north, 10)) == Balance { tagged: 3, harvested }
}

test "a loss among the recent bunches can't be undone or rejected" {
  var farm = farm_with([(aged(north, 10), 5)])
  farm.report_loss(aged(north, 10), :wind, 2, today)
  farm.recent.push(line_for(aged(north, 10), :lost(:wind)))
  before = farm
  grade_last(edit farm, none, today)
  expect farm == before
  expect undo_last(edit farm, today) is none
}

// A slow model of the ribbon calendar. It has a list for every week, by its age, which begins with
// that week's color.
type Model { lists: Map<Int, List<Ribbon>> = Map() }

const oldest_modeled = 90

fn Model.change(edit self, first_age: Int, colors: [Ribbon]) {
  var turned = List.filled_by(colors.size, i => colors[i])
  for age in reverse -20..=first_age {
    @lists[age] = turned
    turned = turned[1..] + [turned[0]]
  }
}

fn Model.color(self, age: Int) -> Ribbon { @lists[age][0] }

// The ages that a color could mean, oldest first.
fn Model.ages_of(self, ribbon: Ribbon, ages: Ages) -> List<Int> {
  List
    .filled_by(oldest_modeled + 1, i => oldest_modeled - i)
    .filter(age => age >= ages.youngest_possible and @color(age) == ribbon)
}

fn Model.button(self, ribbon: Ribbon, ages: Ages, hanging: [Int]) -> Int? {
  possible = @ages_of(ribbon, ages)

  // Follow the color forward until it's dropped, to find its last week.
  var last = try possible.last()
  for age in reverse -20..last {
    if not @lists[age].has(ribbon) { break }
    if @color(age) == ribbon { last = age }
  }

  if last > 26 and not possible.any(age => hanging.has(age)) { return none }
  possible.min_by(age => {
    (
      (2 * age - ages.first - ages.last).abs(),
      if ages.first <= age <= ages.last { age } else { -age },
    )
  })
}

type Ago = Int where -1 <= it <= 50
type ColorCount = Int where 4 <= it <= 12
data Recoloring { ago: Ago, count: ColorCount, seed: u8 }

test "across any changes, the buttons and taps agree with a week-by-week model" (
  changes: List<Recoloring>,
  tagged: List<Ago>,
  closed: List<Ago>,
  ages: Ages,
) {
  var farm = farm_with(tagged.map(age => (aged(north, age), Bunches(5))))
  var model = Model {}

  // They're closed under the usual ages, and stay closed under the new ones.
  _ = closing.close(edit farm, closed.map(age => Week(now - age)), today)
  unfound = tagged.filter(age => age > 11 and closed.has(age))
  hanging = tagged.filter(age => not unfound.has(age))
  farm.ages = ages
  model.change(oldest_modeled, Cycle.usual().from(now - oldest_modeled))
  for change in changes {
    var colors: List<Ribbon> = Ribbon.all, rng = random.new(change.seed)
    rng.shuffle(edit colors)
    colors.truncate(change.count)
    warned_of = copy farm.schedule.changes
    farm.change_colors(now - change.ago, cycle_from(now - change.ago, colors), warned_of: warned_of)
    model.change(change.ago, colors)
  }

  for age, _ in model.lists {
    expect farm.schedule.ribbon_of(now - age) == model.color(age)
  }

  for ribbon in Ribbon.all {
    var tapped = copy farm
    reception = tap(edit tapped, north, ribbon, today)
    own = model.button(ribbon, ages, hanging) else {
      expect reception == :ignored
      continue
    }

    offered = model.ages_of(ribbon, ages).filter(age => age == own or hanging.any(it => it == age))
    if offered.size > 1 {
      expect reception == :which_week(offered.map(age => now - age))
    } else {
      expect last_bunch(tapped, today)?.age() == own
    }

    late = model.ages_of(ribbon, Ages {})
      .filter(age => age != own and age <= 26 and unfound.any(it => it == age))
    expect late_weeks(farm.ledger(), farm.schedule, aged(north, own), now)
      == late.map(age => now - age)
  }
}
