import ./helpers { aged, journal_of, line_for, north, south }

test "good bunches, rejected ones and losses all come off their own lot" {
  lot = aged(north, 10)
  ledger = Ledger(
    journal_of([
      (line_for(lot, :tagged, days_ago: 70), 100),
      (line_for(lot, :passed, days_ago: 3), 20),
      (line_for(lot, :passed), 10),
      (line_for(lot, :rejected(:thin)), 4),
      (line_for(lot, :lost(:wind)), 7),
      (line_for(aged(south, 10), :passed), 1),
      (line_for(aged(north, 11), :passed), 2),
    ]),
    Map(),
  )

  expect ledger.balance(lot) == Balance { tagged: 100, harvested: 34, lost: 7 }
  expect ledger.hanging(lot) == 59 and ledger.balance(lot).excess() == 0
  expect ledger.balance(aged(south, 11)) == Balance {}
}

test "more gone than tagged is an excess, with nothing hanging" {
  balance = Balance { tagged: 10, harvested: 9, lost: 3 }
  expect balance.hanging() == 0 and balance.excess() == 2
}
