import ./helpers { aged, date, leftover_farm, loma, north, now, south, today }
import ./search { overdue_lots }
import ./shed

test "only an overage week that has records, and is open, can be closed" {
  expect closable_weeks(leftover_farm(), now).map(week => now - week) == [23, 12]
  var farm = leftover_farm(closed: [23])
  expect not close(edit farm, [now - 23, now - 13, now - 12, now - 11], date("2027-03-02"))
  expect farm.closings.size == 2
  expect farm.closings[now - 23] == today and farm.closings[now - 12] == date("2027-03-02")
}

test "what would hang in a closed ribbon is unfound, and an excess stays" {
  expect hanging_in(leftover_farm().ledger(), [now - 23, now - 12]) == 10
  farm = leftover_farm(closed: [23, 12])
  ledger = farm.ledger()
  expect [north, south, loma].map(field => ledger.unfound(aged(field, 12))) == [6, 0, 1]
  expect ledger.balance(aged(south, 12)).excess() == 2
  expect overdue_lots(ledger, farm.ages, now) == []
}

test "a closed ribbon prompts no question until it's reopened" {
  var farm = leftover_farm(closed: [23])
  expect shed.tap(edit farm, north, :orange, today) == :counted
  reopen(edit farm, now - 23)
  expect shed.tap(edit farm, north, :orange, today) == :which_week([now - 23, now - 11])
}

type Few = Int where 0 <= it <= 5
type Record = arrive | undo | lose(Few) | tag(Few) | take_back
type Step = record(Record) | close | reopen

fn record(edit farm: Farm, what: Record) {
  lot = aged(loma, 12)
  match what {
    :arrive => shed.count_bunch(edit farm, lot, today)
    :undo => _ = shed.undo_last(edit farm, today)
    :lose(bunches) => farm.report_loss(lot, :theft, bunches, today)
    :tag(more) => farm.set_tagged(lot, 28 + more)
    :take_back => _ = shed.take_back(edit farm, helpers.line_for(lot, :passed, days_ago: 7), 1)
  }
}

test "a ribbon that's closed and reopened at will agrees with one that stays open" (
  steps: List<Step>,
) {
  var farm = leftover_farm(), open = leftover_farm(), is_closed = false
  for step in steps {
    match step {
      :record(what) => {
        record(edit farm, what)
        record(edit open, what)
      }
      :close => is_closed = close(edit farm, [now - 12], today)
      :reopen => {
        reopen(edit farm, now - 12)
        is_closed = false
        expect farm == open
      }
    }

    (found, plain) = (farm.ledger().balance(aged(loma, 12)), open.ledger().balance(aged(loma, 12)))
    expect found.excess() == plain.excess() and found.lost == plain.lost
    expect (found.hanging(), found.unfound())
      == (if is_closed { (0, plain.hanging()) } else { (plain.hanging(), 0) })
  }
}
