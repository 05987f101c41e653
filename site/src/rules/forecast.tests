import ./helpers { aged, farm_with, journal_of, leftover_farm, line_for, north, now, steady_farm }
import ./journal { Journal, Line }
import ./weeks { monday_of }

// Nine bunches in ten are cut in time: two at 9 weeks, four at 10 and three at 11.
const usual = Pattern { cut_at: [20, 40, 30], passed: 85, missed: 10 }

fn learned_from(journal: Journal) -> Pattern? {
  Pattern.learn(Farm { ..Farm.empty(), journal }, Ledger(journal, Map()), now)
}

test "the pattern comes from the eight weeks that have just passed the limit" {
  lot = aged(north, 12)
  journal = journal_of([
    (line_for(lot, :tagged, days_ago: 84), 500),
    (line_for(lot, :passed, days_ago: 21), 20),
    (line_for(lot, :passed, days_ago: 14), 35),
    (line_for(lot, :rejected(:thin), days_ago: 14), 5),
    (line_for(lot, :passed, days_ago: 1), 30),
    (line_for(lot, :passed), 3),
    (line_for(aged(north, 19), :lost(:wind), days_ago: 63), 7),
    (line_for(aged(north, 20), :lost(:wind)), 1000),
    (line_for(aged(north, 11), :passed), 1000),
  ])

  expect learned_from(journal) == usual
  expect learned_from(Journal()) is none
}

test "unfound fruit is missed, if its ribbon is one of those eight" {
  farm = leftover_farm(closed: [23, 12])
  expect learned_from(farm.journal)?.missed == 4
  expect Pattern.learn(farm, farm.ledger(), now)?.missed == 11
}

fn first_weeks(balance: Balance, age: Int) -> List<Size> {
  usual.yields(balance, age, Ages {})[..5]
}

test "a young lot is spread over its export ages, less the usual losses" {
  expect first_weeks(Balance { tagged: 200 }, 8) == [0, 40, 80, 60, 0]
  expect first_weeks(Balance { tagged: 200, lost: 15 }, 8) == [0, 40, 80, 60, 0]
}

test "a storm's losses are spread in the same way" {
  expect first_weeks(Balance { tagged: 200, lost: 110 }, 8) == [0, 20, 40, 30, 0]
}

test "a lot that's behind catches up this week, and one that's ahead waits" {
  expect first_weeks(Balance { tagged: 200, harvested: 10 }, 10) == [110, 60, 0, 0, 0]
  expect first_weeks(Balance { tagged: 200, harvested: 150 }, 10) == [0, 30, 0, 0, 0]
}

test "nothing is expected of an overage lot" {
  expect first_weeks(Balance { tagged: 200 }, 12) == [0, 0, 0, 0, 0]
}

// A backup's line can hold any u32, and a lot can have many lines.
test "a lot that's just like the last is expected to go the same way, at any size" (
  cuts: [u32; 3],
  rejected: u32,
  lost: u32,
) {
  past = aged(north, 12)
  journal = journal_of([
    (line_for(past, :passed, days_ago: 21), cuts[0]),
    (line_for(past, :passed, days_ago: 14), cuts[1]),
    (line_for(past, :passed, days_ago: 7), cuts[2]),
    (line_for(past, :rejected(:thin), days_ago: 7), rejected),
    (line_for(past, :lost(:wind)), lost),
  ])

  pattern = learned_from(journal) else return
  passed = Int(cuts[0]) + cuts[1] + cuts[2]
  expect pattern.yields(Balance { tagged: passed + rejected + lost }, 9, Ages {})[..3]
    == [Int(cuts[0]), Int(cuts[1]), Int(cuts[2]) + rejected]
  expect pattern.passing(passed + rejected) == passed
}

test "going back to the earlier ages brings no ribbon back" {
  var farm = steady_farm()
  farm.change_ages(Ages { first: 5, last: 7 }, now)
  farm.change_ages(Ages {}, now)
  farm.change_ages(Ages { first: 12, last: 14 }, now + 1)
  farm.change_ages(Ages {}, now + 1)
  expect Pattern.learn(farm, farm.ledger(), now + 1) is none

  // The first to pass the export age is the one that was 4 weeks old.
  expect [7, 8, 9, 15, 16].map(ahead => ribbons_learned_from(farm, now + ahead)) == [0, 1, 2, 8, 8]
}

type Weeks = Int where 0 <= it <= 20
data Season { ages: Ages, weeks: Weeks }
type Seasons = List<Season> where it.size <= 5

// Tags this week's ribbon, cuts a third of what hangs at export age, and all that's at its end.
fn work_week(edit farm: Farm, week: Week) {
  farm.set_tagged(Lot { field: north, week }, 90)
  for lot, balance in farm.ledger().lots {
    bunches = match farm.ages.stage(week - lot.week) {
      :growing => 0
      :ready => balance.hanging() / 3
      :last_week | :overage => balance.hanging()
    }

    farm.journal.add(Line { day: monday_of(week), lot, event: :passed }, u32(bunches))
  }
}

fn expect_all_is_promised(farm: Farm, week: Week) {
  accounts = farm.ledger()
  pattern = Pattern.learn(farm, accounts, week) else Pattern.even(farm.ages)
  expected = pattern.forecast(accounts, farm.ages, week)
  for lot, balance in accounts.lots {
    if week <= lot.week + farm.ages.last < week + weeks_ahead {
      expect expected.filter(it => it.lot == lot).sum(it => it.bunches) == balance.hanging()
    }
  }
}

test "a farm that always cuts on time is promised all its fruit, however its ages change" (
  seasons: Seasons,
) {
  var farm = farm_with([]), week = now
  for season in [Season { ages: Ages {}, weeks: 20 }] + seasons {
    farm.change_ages(season.ages, week)
    for _ in 0..season.weeks {
      expect_all_is_promised(farm, week)
      work_week(edit farm, week)
      week += 1
    }
  }

  expect_all_is_promised(farm, week)
}
