import ./helpers { date }
import ./search { overdue_lots }

test "on any day, the sample has overdue fruit, one excess, and nothing in the future" {
  today = date(each("2027-03-01", "2027-01-03", "2031-08-14"))
  farm = sample_farm(today)
  expect farm.is_sound()
  ledger = farm.ledger()
  expect overdue_lots(ledger, farm.ages, week_of(today)).map(lot => ledger.hanging(lot))
    == [2, 6, 11, 4]
  expect ledger.lots.values().sum(balance => balance.excess()) == 2
  expect farm.journal.lines.all((line, _) => line.day <= today)
}
