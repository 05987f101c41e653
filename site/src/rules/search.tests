import ./helpers { aged, farm_with, north, now, south, today }

fn example() -> Ledger {
  var farm = farm_with([
    (aged(north, 8), 100), (aged(north, 9), 30), (aged(south, 11), 20), (aged(north, 11), 10),
    (aged(north, 12), 3), (aged(north, 13), 4), (aged(south, 14), 2),
  ])

  farm.report_loss(aged(north, 13), :wind, 4, today)
  farm.report_loss(aged(north, 11), :wind, 1, today)
  farm.ledger()
}

test "overdue lots come oldest first, and a finished one is left out" {
  expect overdue_lots(example(), Ages {}, now) == [aged(south, 14), aged(north, 12)]
}

test "the plan takes the oldest export fruit first, and stops when it has enough" {
  expect cutting_plan(example(), Ages {}, now, 25).map(cut => (cut.lot, cut.bunches))
    == [(aged(north, 11), 9), (aged(south, 11), 16)]
}

test "the plan falls short only when the fields do" (wanted: u8) {
  expect cutting_plan(example(), Ages {}, now, wanted).sum(cut => cut.bunches)
    == min(Int(wanted), 59)
}
