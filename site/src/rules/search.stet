// Where the cutters should go: to look for overdue fruit, and to fill the order.
import ./ages { Ages }
import ./journal { Lot }
import ./ledger { Ledger }
import ./weeks { Week }

// The lots that are past the export age and still have bunches hanging, oldest first.
pub fn overdue_lots(ledger: Ledger, ages: Ages, now: Week) -> List<Lot> {
  claim every lot: Lot {
    result.has(lot) == (now - lot.week > ages.last and ledger.hanging(lot) > 0)
  }

  unfinished_lots(ledger).filter(lot => ages.stage(now - lot.week) == :overage)
}

// The lots that could be cut for export today, oldest first.
pub fn ready_lots(ledger: Ledger, ages: Ages, now: Week) -> List<Lot> {
  claim every lot: Lot {
    result.has(lot) == (ages.first <= now - lot.week <= ages.last and ledger.hanging(lot) > 0)
  }

  unfinished_lots(ledger).filter(lot => ages.stage(now - lot.week) is :ready | :last_week)
}

fn unfinished_lots(ledger: Ledger) -> List<Lot> {
  ledger.lots.keys()
    .filter(lot => ledger.hanging(lot) > 0)
    .sorted_by(lot => (lot.week, u32(lot.field)))
}

pub data Cut { key lot: Lot, bunches: Size }

// Which bunches to cut for `wanted` more. The oldest go first, since they're the next to be
// overage.
pub fn cutting_plan(ledger: Ledger, ages: Ages, now: Week, wanted: Size) -> List<Cut> {
  // It never asks for fruit that isn't there, that the order wouldn't take, or that isn't needed.
  claim every cut in result { 0 < cut.bunches <= ledger.hanging(cut.lot) }
  claim every cut in result { ages.first <= now - cut.lot.week <= ages.last }
  claim result.sum(cut => cut.bunches) <= wanted

  var plan = List<Cut>(), left = wanted
  for lot in ready_lots(ledger, ages, now) {
    if left == 0 { break }
    bunches = min(ledger.hanging(lot), left)
    plan.push(Cut { lot, bunches })
    left -= bunches
  }

  plan
}
