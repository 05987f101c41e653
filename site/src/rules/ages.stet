// What a bunch's age, in weeks since it was tagged, means for it.
import json { Json }

pub type Age = Int where 0 <= it <= 26, "Give an age from 0 to 26 weeks."

// Bunches are cut for export from the age `first` to the age `last`, and both are included.
pub data Ages {
  first: Age = 9,
  last: Age = 11,
  // The youngest age that isn't ruled out. No younger fruit ever reaches the shed.
  youngest_possible: Age = 0,
} where youngest_possible <= first <= last

// Saves and backups have it under its first name.
pub Ages is Json { youngest_possible as "possible" }

pub type Stage = growing | ready | last_week | overage

pub fn Ages.stage(self, age: Int) -> Stage {
  claim (result == :overage) == (age > @last)
  claim (result == :last_week) == (age == @last)
  claim (result == :growing) == (age < @first)

  if age < @first { return :growing }
  if age < @last { return :ready }
  if age == @last { :last_week } else { :overage }
}

expect [8, 9, 10, 11, 12].map(age => Ages {}.stage(age))
  == [:growing, :ready, :ready, :last_week, :overage]
