// The account of each lot: what was tagged, and where it has all gone.
import ./journal { Event, Journal, Lot }

pub data Balance { tagged: Size = 0, harvested: Size = 0, lost: Size = 0 }

pub fn Balance.hanging(self) -> Size { max(@tagged - @harvested - @lost, 0) }

// How many more bunches were harvested or lost than were ever tagged.
pub fn Balance.excess(self) -> Int { max(@harvested + @lost - @tagged, 0) }

pub proof fn every_bunch_is_accounted_for(it: Balance) {
  claim it.tagged + it.excess() == it.harvested + it.lost + it.hanging()

  // An excess is never hidden and never made up, and nobody is sent to look for fruit that's gone.
  claim it.excess() >= 0 and (it.excess() > 0) == (it.harvested + it.lost > it.tagged)
  claim (it.hanging() > 0) == (it.harvested + it.lost < it.tagged)
}

// These three say what the journal holds for one lot, for claims to compare with.
pub spec fn tagged_in(journal: Journal, lot: Lot) -> Int {
  journal.lines.entry_list()
    .sum(it => if it.key.lot == lot and it.key.event is :tagged { Int(it.value) } else { 0 })
}

pub spec fn harvested_from(journal: Journal, lot: Lot) -> Int {
  journal.lines.entry_list()
    .sum(it => if it.key.lot == lot and it.key.event is :passed | :rejected(_) {
      Int(it.value)
    } else {
      0
    })
}

pub spec fn lost_from(journal: Journal, lot: Lot) -> Int {
  journal.lines.entry_list()
    .sum(it => if it.key.lot == lot and it.key.event is :lost(_) { Int(it.value) } else { 0 })
}

pub spec data Rise { tagged: Int = 0, harvested: Int = 0, lost: Int = 0 }

pub spec fn rise_of(event: Event, bunches: Int) -> Rise {
  match event {
    :tagged => Rise { tagged: bunches }
    :passed | :rejected(_) => Rise { harvested: bunches }
    :lost(_) => Rise { lost: bunches }
  }
}

// This lot's figures have risen by just that much, and every other lot's are as they were.
pub spec fn has_risen(later: Journal, earlier: Journal, lot: Lot, rise: Rise) -> Bool {
  every other: Lot {
    more = if other == lot { rise } else { Rise {} }
    tagged_in(later, other) == tagged_in(earlier, other) + more.tagged
      and harvested_from(later, other) == harvested_from(earlier, other) + more.harvested
      and lost_from(later, other) == lost_from(earlier, other) + more.lost
  }
}

pub type Ledger { pub readonly lots: Map<Lot, Balance> }

pub fn Ledger.balance(self, lot: Lot) -> Balance { @lots.get(lot) else Balance {} }

pub fn Ledger.hanging(self, lot: Lot) -> Size { @balance(lot).hanging() }

pub fn Ledger.has_tagging(self) -> Bool { @lots.any((_, balance) => balance.tagged > 0) }

pub fn Ledger.new(journal: Journal) -> Ledger {
  claim every lot: Lot { result.balance(lot).tagged == tagged_in(journal, lot) }
  claim every lot: Lot {
    result.balance(lot).harvested == harvested_from(journal, lot)
  }

  claim every lot: Lot { result.balance(lot).lost == lost_from(journal, lot) }

  var ledger = Ledger { lots: Map() }
  for line, bunches in journal.lines {
    edit balance = ledger.lots.get_or_insert(line.lot, Balance {})
    match line.event {
      :tagged => balance.tagged += bunches
      :passed | :rejected(_) => balance.harvested += bunches
      :lost(_) => balance.lost += bunches
    }
  }

  ledger
}
