// The account of each lot: what was tagged, and where it has all gone.
import time { Date }
import ./journal { Event, Journal, Lot }
import ./weeks { Week }

// The ribbons that are closed, by their week of tagging, each with its day of closing.
pub type Closings = Map<Week, Date>

// Only the losses that someone reported are in `lost`.
pub data Balance { tagged: Size = 0, harvested: Size = 0, lost: Size = 0, is_closed: Bool = false }

// The bunches that no record accounts for. They hang while the ribbon is open, and are unfound
// while it's closed.
pub fn Balance.left(self) -> Size { max(@tagged - @harvested - @lost, 0) }

pub fn Balance.hanging(self) -> Size {
  if @is_closed { 0 } else { @left() }
}

pub fn Balance.unfound(self) -> Size {
  if @is_closed { @left() } else { 0 }
}

// How many more bunches were harvested or lost than were ever tagged.
pub fn Balance.excess(self) -> Int { max(@harvested + @lost - @tagged, 0) }

pub proof fn every_bunch_is_accounted_for(it: Balance) {
  claim it.tagged + it.excess() == it.harvested + it.lost + it.unfound() + it.hanging()

  // An excess is never hidden and never made up, and nobody is sent to look for fruit that's gone.
  claim it.excess() >= 0 and (it.excess() > 0) == (it.harvested + it.lost > it.tagged)
  claim (it.hanging() > 0) == (not it.is_closed and it.harvested + it.lost < it.tagged)
  claim (it.unfound() > 0) == (it.is_closed and it.harvested + it.lost < it.tagged)
}

// These three say what the journal holds for one lot, for claims to compare with.
pub spec fn tagged_in(journal: Journal, lot: Lot) -> Int {
  journal.lines.entry_list()
    .sum(it => if it.key.lot == lot and it.key.event is :tagged { Int(it.value) } else { 0 })
}

pub spec fn harvested_from(journal: Journal, lot: Lot) -> Int {
  journal.lines.entry_list()
    .sum(it => if it.key.lot == lot and it.key.event is :passed | :rejected(_) {
      Int(it.value)
    } else {
      0
    })
}

pub spec fn lost_from(journal: Journal, lot: Lot) -> Int {
  journal.lines.entry_list()
    .sum(it => if it.key.lot == lot and it.key.event is :lost(_) { Int(it.value) } else { 0 })
}

// It's below zero by any excess.
pub spec fn left_in(journal: Journal, lot: Lot) -> Int {
  tagged_in(journal, lot) - harvested_from(journal, lot) - lost_from(journal, lot)
}

pub spec data Rise { tagged: Int = 0, harvested: Int = 0, lost: Int = 0 }

pub spec fn rise_of(event: Event, bunches: Int) -> Rise {
  match event {
    :tagged => Rise { tagged: bunches }
    :passed | :rejected(_) => Rise { harvested: bunches }
    :lost(_) => Rise { lost: bunches }
  }
}

// This lot's figures have risen by just that much, and every other lot's are as they were.
pub spec fn has_risen(later: Journal, earlier: Journal, lot: Lot, rise: Rise) -> Bool {
  every other: Lot {
    more = if other == lot { rise } else { Rise {} }
    tagged_in(later, other) == tagged_in(earlier, other) + more.tagged
      and harvested_from(later, other) == harvested_from(earlier, other) + more.harvested
      and lost_from(later, other) == lost_from(earlier, other) + more.lost
  }
}

pub type Ledger { pub readonly lots: Map<Lot, Balance> }

pub fn Ledger.balance(self, lot: Lot) -> Balance { @lots.get(lot) else Balance {} }

pub fn Ledger.hanging(self, lot: Lot) -> Size { @balance(lot).hanging() }

pub fn Ledger.unfound(self, lot: Lot) -> Size { @balance(lot).unfound() }

pub fn Ledger.has_tagging(self) -> Bool { @lots.any((_, balance) => balance.tagged > 0) }

pub fn Ledger.new(journal: Journal, closings: Closings) -> Ledger {
  claim every lot: Lot { result.balance(lot).tagged == tagged_in(journal, lot) }
  claim every lot: Lot {
    result.balance(lot).harvested == harvested_from(journal, lot)
  }

  claim every lot: Lot { result.balance(lot).lost == lost_from(journal, lot) }
  claim every lot, balance in result.lots { balance.is_closed == closings.has(lot.week) }

  // Nothing hangs in a closed ribbon, since just what would hang is unfound.
  claim every lot: Lot {
    result.hanging(lot) == (if closings.has(lot.week) { 0 } else { max(left_in(journal, lot), 0) })
  }

  claim every lot: Lot {
    result.unfound(lot) == (if closings.has(lot.week) { max(left_in(journal, lot), 0) } else { 0 })
  }

  // Closing never makes or hides an excess.
  claim every lot: Lot {
    result.balance(lot).excess() == max(-left_in(journal, lot), 0)
  }

  var ledger = Ledger { lots: Map() }
  for line, bunches in journal.lines {
    edit balance =
      ledger.lots.get_or_insert(line.lot, Balance { is_closed: closings.has(line.lot.week) })
    match line.event {
      :tagged => balance.tagged += bunches
      :passed | :rejected(_) => balance.harvested += bunches
      :lost(_) => balance.lost += bunches
    }
  }

  ledger
}
