// The likely harvest of the coming weeks, supposing that they go as the last few did.
import ./ages { Ages }
import ./farm { Farm }
import ./journal { Lot }
import ./ledger { Balance, Ledger }
import ./weeks { Week }

const weeks_learned_from = 8
pub const weeks_ahead = 10

// How the lots that have lately passed the export age turned out. It goes by the bunches that are
// accounted for, since a lot that was never counted says nothing about the farm.
pub data Pattern {
  // The bunches that were cut at each export age, youngest first.
  cut_at: List<Size>,
  // How many of those weren't rejected.
  passed: Size = 0,
  // The bunches that were lost, unfound, or cut at any other age.
  missed: Size = 0,
}

pub fn Pattern.cut(self) -> Size { @cut_at.sum() }

// It's none until some such lot has had a bunch cut at export age.
pub fn Pattern.learn(farm: Farm, ledger: Ledger, now: Week) -> Pattern? {
  // Nothing is held against any other ribbon, nor is a bunch that was cut at export age.
  claim if result is some(learned) {
    learned.missed
      == missed_on_record(farm, now)
        + ledger.lots.entry_list()
          .sum(it => if is_learned_from(farm, it.key.week, now) { it.value.unfound() } else { 0 })
  }

  ages = farm.ages
  var pattern = Pattern { cut_at: List.filled(ages.last - ages.first + 1, 0) }
  for line, bunches in farm.journal.lines {
    if line.event == :tagged or not is_learned_from(farm, line.lot.week, now) { continue }
    if line.event.is_harvest() and ages.first <= line.age() <= ages.last {
      pattern.cut_at[line.age() - ages.first] += bunches
      if line.event == :passed { pattern.passed += bunches }
    } else {
      pattern.missed += bunches
    }
  }

  for lot, balance in ledger.lots {
    if is_learned_from(farm, lot.week, now) { pattern.missed += balance.unfound() }
  }

  if pattern.cut() > 0 { pattern } else { none }
}

pub fn is_learned_from(farm: Farm, week: Int, now: Week) -> Bool {
  claim if farm.is_excluded(week) { not result }

  1 <= now - week - farm.ages.last <= weeks_learned_from and not farm.is_excluded(week)
}

// There are fewer than usual for a while after the export ages have changed.
pub fn ribbons_learned_from(farm: Farm, now: Week) -> Int {
  List
    .filled_by(weeks_learned_from, back => now - farm.ages.last - 1 - back)
    .count(week => is_learned_from(farm, week, now))
}

spec fn missed_on_record(farm: Farm, now: Week) -> Int {
  farm.journal.lines.entry_list().sum(it => {
    is_missed = match it.key.event {
      :tagged => false
      :lost(_) => true
      :passed | :rejected(_) => it.key.age() < farm.ages.first or it.key.age() > farm.ages.last
    }

    if is_missed and is_learned_from(farm, it.key.lot.week, now) { Int(it.value) } else { 0 }
  })
}

// What's supposed while there's no ribbon to learn from, as on a new farm or after a change of
// export ages: that as much is cut at each export age, and that no more is lost.
pub fn Pattern.even(ages: Ages) -> Pattern {
  claim result.cuts_everything(ages)

  count = ages.last - ages.first + 1
  Pattern { cut_at: List.filled(count, 1), passed: count }
}

spec fn Pattern.cuts_everything(self, ages: Ages) -> Bool {
  @missed == 0 and @cut_at.size == ages.last - ages.first + 1
}

// How many of a lot's bunches should have been cut by the time that it's past this age.
fn Pattern.due_by(self, balance: Balance, age: Int, ages: Ages) -> Int {
  // The losses so far are part of the usual share, unless they've already gone beyond it.
  in_all = min(share(balance.tagged, @cut(), @cut() + @missed), balance.tagged - balance.lost)
  share(in_all, @cut_at[..age - ages.first + 1].sum(), @cut())
}

// The share fits an Int, but a backup's counts can be so large that the product doesn't.
fn share(amount: Int, part: Int, whole: Int) -> Int { Int(i128(amount) * part / whole) }

// What a lot that's now of this age should yield in the rest of this week, and in each one after.
pub fn Pattern.yields(self, balance: Balance, age: Int, ages: Ages) -> List<Size> {
  claim result.size == weeks_ahead

  // No fruit is promised that isn't hanging, or for a week in which it wouldn't be of export age.
  claim result.sum() <= balance.hanging()
  claim every ahead in 0..weeks_ahead {
    result[ahead] == 0 or ages.first <= age + ahead <= ages.last
  }

  // A farm that has missed nothing is promised all that's hanging, if its season ends in time.
  claim if @cuts_everything(ages) and age <= ages.last < age + weeks_ahead {
    result.sum() == balance.hanging()
  }

  var weekly = List<Size>(), promised = 0
  for ahead in 0..weeks_ahead {
    invariant if @cuts_everything(ages) and age <= ages.last < age + ahead {
      promised == balance.hanging()
    }

    is_in_season = ages.first <= age + ahead <= ages.last
    due = if is_in_season { @due_by(balance, age + ahead, ages) - balance.harvested } else { 0 }
    bunches = due.clamp(promised, balance.hanging()) - promised
    weekly.push(bunches)
    promised += bunches
  }

  weekly
}

// Some bunches of a lot, and the week in which they're likely to be cut.
pub data Expected { week: Int, lot: Lot, bunches: Size }

pub fn Pattern.forecast(self, ledger: Ledger, ages: Ages, now: Week) -> List<Expected> {
  // No fruit is promised that isn't hanging, or for a week in which it wouldn't be of export age.
  claim every lot: Lot { expected_from(result, lot) <= ledger.hanging(lot) }
  claim every part in result {
    now <= part.week < now + weeks_ahead and ages.first <= part.week - part.lot.week <= ages.last
  }

  // It has each lot's yields, in their own weeks, and nothing else.
  claim every lot, balance in ledger.lots {
    lists(result, lot, @yields(balance, now - lot.week, ages), now)
  }

  var expected = List<Expected>()
  for lot, balance in ledger.lots {
    invariant every other: Lot {
      if _rest.has(other) or not ledger.lots.has(other) { expected_from(expected, other) == 0 }
    }

    invariant every other, its_balance in ledger.lots {
      _rest.has(other) or lists(expected, other, @yields(its_balance, now - other.week, ages), now)
    }

    spec before = expected
    weekly = @yields(balance, now - lot.week, ages)
    for ahead, bunches in weekly {
      invariant lists(expected, lot, weekly[..ahead], now)
      invariant every part in before { expected.has(part) }
      invariant every other: Lot {
        other == lot or expected_from(expected, other) == expected_from(before, other)
      }

      if bunches > 0 { expected.push(Expected { week: now + ahead, lot, bunches }) }
    }
  }

  expected
}

spec fn expected_from(parts: [Expected], lot: Lot) -> Int {
  parts.sum(part => if part.lot == lot { part.bunches } else { 0 })
}

spec fn lists(parts: [Expected], lot: Lot, weekly: [Size], now: Week) -> Bool {
  expected_from(parts, lot) == weekly.sum() and every ahead in 0..weekly.size {
    weekly[ahead] == 0 or parts.has(Expected { week: now + ahead, lot, bunches: weekly[ahead] })
  }
}

// How many of these bunches are likely to pass the shed's inspection.
pub fn Pattern.passing(self, bunches: Size) -> Size { share(bunches, @passed, @cut()) }
