import ./closing
import ./farm { Bunches, Farm }
import ./helpers { aged, date, farm_with, leftover_farm, line_for, loma, north, now, south, today }

fn ranking(farm: Farm, ages: [Int]) -> List<(Text, Int?)> {
  worst_first(farm.fields, farm.ledger(), ages.map(age => Week(now - age)))
    .map(it => (it.field.name, it.tally.recovery()))
}

test "the latest ribbons go by their week of tagging, and not their day of closing" {
  var farm = farm_with([12, 13, 20, 60, 61].map(age => (aged(north, age), Bunches(1))))
  _ = closing.close(edit farm, [now - 20, now - 12, now - 60], today)
  _ = closing.close(edit farm, [now - 61], date("2027-03-02"))
  expect latest_closed(farm.closings, 3).map(week => now - week) == [12, 20, 60]
  expect latest_closed(farm.closings, 52).size == 4 and latest_closed(Map(), 4) == []
}

test "one field's excess makes up for no other's shortfall" {
  tally = Tally.of(leftover_farm(closed: [23, 12]).ledger(), [now - 23, now - 12], none)
  expect tally == Tally {
    tagged: 340,
    harvested: 328,
    reported_lost: 4,
    unfound: 10,
    excess: 2,
    recovered: 326,
  }

  expect tally.recovery() == 958
}

test "nor does one week's for another's, and rejected and overage bunches are harvested" {
  var farm = farm_with([(aged(north, 12), 10), (aged(north, 13), 10)])
  farm.journal.add(line_for(aged(north, 12), :rejected(:thin), days_ago: 7), 15)
  farm.journal.add(line_for(aged(north, 13), :passed), 5)
  farm.journal.add(line_for(aged(south, 13), :passed), 5)
  expect ranking(farm, [12, 13]) == [("North", some(750)), ("South", none)]
}

test "fields that show the same figure keep the farm's order, and one with no tagging is last" {
  var farm = leftover_farm()
  for (field, harvested) in [(south, 9669), (loma, 9660)] {
    farm.set_tagged(aged(field, 30), 10_000)
    farm.journal.add(line_for(aged(field, 30), :passed), u32(harvested))
  }

  expect ranking(farm, [30]) == [("Sur", some(966)), ("Loma", some(966)), ("Norte", none)]
  farm.fields.reverse()
  expect ranking(farm, [30]).map(it => it.0) == ["Loma", "Sur", "Norte"]
}
