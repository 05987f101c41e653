// Where the cutters should go: to look for overdue fruit, and to fill the order.
import ./ages { Ages }
import ./journal { Lot }
import ./ledger { Ledger }
import ./weeks { Week }

// The lots that are past the export age and still have bunches hanging, oldest first.
pub fn overdue_lots(ledger: Ledger, ages: Ages, now: Week) -> List<Lot> {
  claim every lot: Lot {
    result.has(lot) == (now - lot.week > ages.last and ledger.hanging(lot) > 0)
  }

  claim is_oldest_first(result)

  unfinished_lots(ledger).filter(lot => ages.stage(now - lot.week) == :overage)
}

// The lots that could be cut for export today, oldest first.
pub fn ready_lots(ledger: Ledger, ages: Ages, now: Week) -> List<Lot> {
  claim every lot: Lot {
    result.has(lot) == (ages.first <= now - lot.week <= ages.last and ledger.hanging(lot) > 0)
  }

  claim is_oldest_first(result)

  unfinished_lots(ledger).filter(lot => ages.stage(now - lot.week) is :ready | :last_week)
}

// No lot is there twice, or comes after a younger one.
spec fn is_oldest_first(lots: [Lot]) -> Bool {
  every later in 0..lots.size {
    every earlier in 0..later {
      lots[earlier] != lots[later] and lots[earlier].week <= lots[later].week
    }
  }
}

fn unfinished_lots(ledger: Ledger) -> List<Lot> {
  claim every lot: Lot { result.has(lot) == (ledger.hanging(lot) > 0) }
  claim is_oldest_first(result)

  ledger.lots.keys()
    .filter(lot => ledger.hanging(lot) > 0)
    .sorted_by(lot => (lot.week, u32(lot.field)))
}

pub data Cut { key lot: Lot, bunches: Size }

// Which bunches to cut for `wanted` more. The oldest go first, since they're the next to be
// overage.
pub fn cutting_plan(ledger: Ledger, ages: Ages, now: Week, wanted: Size) -> List<Cut> {
  // It never asks for fruit that isn't there, that the order wouldn't take, or that isn't needed.
  claim every cut in result { 0 < cut.bunches <= ledger.hanging(cut.lot) }
  claim every cut in result { ages.first <= now - cut.lot.week <= ages.last }
  claim result.sum(cut => cut.bunches) <= wanted
  claim is_oldest_first(result.map(cut => cut.lot))

  // It leaves fruit of export age hanging only once it has enough, and then takes none that's
  // younger.
  claim every lot: Lot {
    hanging = ledger.hanging(lot)
    if ages.first <= now - lot.week <= ages.last
        and hanging > 0
        and not result.has(Cut { lot, bunches: hanging }) {
      result.sum(cut => cut.bunches) == wanted and every cut in result { cut.lot.week <= lot.week }
    }
  }

  ready = ready_lots(ledger, ages, now)
  var plan = List<Cut>(), left = wanted
  for at, lot in ready {
    invariant plan.size == at and plan.sum(cut => cut.bunches) + left == wanted
    invariant every i in 0..at { plan[i].lot == ready[i] }
    invariant every i in 0..at {
      plan[i].bunches == ledger.hanging(ready[i]) or (i == at - 1 and left == 0)
    }

    if left == 0 { break }
    bunches = min(ledger.hanging(lot), left)
    plan.push(Cut { lot, bunches })
    left -= bunches
  }

  plan
}
