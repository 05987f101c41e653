// The ledger, as rows for a table.
import fields
import ./ages { Stage }
import ./farm { Farm }
import ./journal { FieldId, Lot }
import ./ledger { Balance, Ledger }
import ./weeks { Week }

// The table sorts in this order, which puts what needs attention first.
pub table Status | label: Str {
  excess         | "Excess"
  overdue        | "Overdue"
  last_week      | "Cut by Sunday"
  ready          | "Export age"
  growing        | "Growing"
  finished       | "Finished"
}

// This sorts before the status, so closed rows come last even when they have an excess.
pub table State | label: Str {
  open          | "Open"
  closed        | "Closed"
}

pub data Row {
  field_id: FieldId,
  field: Text,
  week: Week,
  ribbon: Text,
  age: Int,
  tagged: Int,
  harvested: Int,
  // This includes the unfound.
  lost: Int,
  unfound: Int,
  hanging: Int,
  excess: Int,
  status: Status,
  state: State,
}

pub Row is fields.Fields

pub fn Row.lot(self) -> Lot { Lot { field: @field_id, week: @week } }

pub fn rows_of(source: Farm, accounts: Ledger, now: Week) -> List<Row> {
  // Every field and week of the ledger has one row, with the ledger's figures.
  claim every lot, _ in accounts.lots {
    any row in result { row.lot() == lot }
  }

  claim result.all_distinct(row => row.lot())
  claim every row in result {
    balance = accounts.balance(row.lot())
    row.tagged == balance.tagged
      and row.harvested == balance.harvested
      and row.lost == balance.lost + balance.unfound()
  }

  // Each row balances, and never has both fruit hanging and an excess.
  claim every row in result {
    row.tagged + row.excess == row.harvested + row.lost + row.hanging
      and min(row.hanging, row.excess) == 0
  }

  claim every row in result {
    row.age == now - row.week
      and (row.status == :excess) == (row.excess > 0)
      and (row.status == :overdue) == (row.hanging > 0 and row.age > source.ages.last)
  }

  claim every row in result {
    (row.state == :closed) == accounts.balance(row.lot()).is_closed
      and row.unfound == accounts.unfound(row.lot())
      and (row.state == :open or row.hanging == 0)
  }

  accounts.lots.map((lot, balance) => Row {
    field_id: lot.field,
    field: source.name_of(lot.field),
    week: lot.week,
    ribbon: source.schedule.ribbon_of(lot.week).label,
    age: now - lot.week,
    tagged: balance.tagged,
    harvested: balance.harvested,
    lost: balance.lost + balance.unfound(),
    unfound: balance.unfound(),
    hanging: balance.hanging(),
    excess: balance.excess(),
    status: status_of(balance, source.ages.stage(now - lot.week)),
    state: if balance.is_closed { :closed } else { :open },
  })
}

fn status_of(balance: Balance, stage: Stage) -> Status {
  // The table flags every excess, whatever the lot's age.
  claim (result == :excess) == (balance.harvested + balance.lost > balance.tagged)

  if balance.excess() > 0 { return :excess }
  if balance.hanging() == 0 { return :finished }
  match stage {
    :growing => :growing
    :ready => :ready
    :last_week => :last_week
    :overage => :overdue
  }
}
