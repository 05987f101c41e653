// The ribbon colors, and the cycle that gives each week one of them.
import json { Json }
import ./weeks { Week }

pub table Ribbon | label: Str {
  white          | "White"
  blue           | "Blue"
  red            | "Red"
  brown          | "Brown"
  yellow         | "Yellow"
  black          | "Black"
  green          | "Green"
  lilac          | "Lilac"
  orange         | "Orange"
  silver         | "Silver"
  pink           | "Pink"
  teal           | "Teal"
}

pub const fewest_colors = 4

// The colors that a farm uses, in order. Week 0 has the first.
pub type Cycle { colors: List<Ribbon> } where is_cycle(colors)

pub Cycle is Json

fn is_cycle(colors: [Ribbon]) -> Bool {
  colors.size >= fewest_colors and every later in 0..colors.size {
    every earlier in 0..later { colors[earlier] != colors[later] }
  }
}

pub fn Cycle.usual() -> Cycle { Cycle { colors: Ribbon.all } }

// The cycle in which `week` has the first of these colors, the next week the second, and so on.
// It's none if there are too few, or if one is there twice.
pub fn Cycle.starting(week: Week, colors: [Ribbon]) -> Cycle? {
  // A calendar that's saved a week out would count overage fruit for export.
  claim if result is some(made) {
    made.size() == colors.size
      and every ahead in 0..colors.size { made.ribbon_of(week + ahead) == colors[ahead] }
  }

  turned = List.filled_by(colors.size, i => colors[(i - week).floor_mod(colors.size)])
  if is_cycle(turned) { Cycle { colors: turned } } else { none }
}

pub fn Cycle.size(self) -> Size { @colors.size }

pub fn Cycle.has(self, ribbon: Ribbon) -> Bool { @colors.has(ribbon) }

pub fn Cycle.ribbon_of(self, week: Int) -> Ribbon { @colors[week.floor_mod(@colors.size)] }

// Each color once, beginning with this week's.
pub fn Cycle.from(self, week: Week) -> List<Ribbon> {
  List.filled_by(@size(), ahead => @ribbon_of(week + ahead))
}
