// What a bunch's age, in weeks since it was tagged, means for it.
import json { Json }

pub type Age = Int where 0 <= it <= 26, "Give an age from 0 to 26 weeks."

// Bunches are cut for export from the age `first` to the age `last`, and both are included. A farm
// may also say that none younger than `possible` ever reaches the shed.
pub data Ages { first: Age = 9, last: Age = 11, possible: Age = 0 } where possible <= first <= last

pub Ages is Json

pub type Stage = growing | ready | last_week | overage

pub fn Ages.stage(self, age: Int) -> Stage {
  claim (result == :overage) == (age > @last)
  claim (result == :last_week) == (age == @last)
  claim (result == :growing) == (age < @first)

  if age < @first { return :growing }
  if age < @last { return :ready }
  if age == @last { :last_week } else { :overage }
}

expect [8, 9, 10, 11, 12].map(age => Ages {}.stage(age))
  == [:growing, :ready, :ready, :last_week, :overage]
