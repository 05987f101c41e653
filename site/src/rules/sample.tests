import ./helpers { date }
import ./search { overdue_lots }

test "on any day, the sample has overdue fruit, one excess, and nothing in the future" {
  today = date(each("2027-03-01", "2027-01-03", "2031-08-14"))
  farm = sample_farm(today)
  expect farm.is_sound()
  ledger = farm.ledger()
  expect overdue_lots(ledger, farm.ages, week_of(today)).map(lot => ledger.hanging(lot))
    == [2, 6, 11, 4]
  expect ledger.lots.values().sum(balance => balance.excess()) == 2
  expect farm.journal.lines.all((line, _) => line.day <= today)
}

test "on any day, the sample has closed ribbons with unfound fruit, and La Loma's question" {
  today = date(each("2027-03-01", "2027-01-03", "2031-08-14"))
  now = week_of(today)
  var farm = sample_farm(today)
  expect farm.closings.size == 8 and farm.closings.all((_, day) => day <= today)
  expect farm.ledger().lots.values().sum(balance => balance.unfound()) == 116
  expect shed.tap(edit farm, FieldId(5), farm.schedule.ribbon_of(now - 10), today)
    == :which_week([now - 22, now - 10])
}
