// A made-up farm, halfway through a packing day, for a first visit to try things on.
import random { Rng }
import time { Date }
import ./closing
import ./farm { Bunches, Farm, Field, Order }
import ./journal { Cause, Defect, FieldId, Line, Lot }
import ./shed
import ./weeks { Week, monday_of, week_of }

const field_names: List<Text> = [
  "La Ceiba", "El Mango", "Río Chico", "Las Palmas", "La Loma", "El Estero",
]

// What the cutters missed in a field, by its age today. Below zero, more came in than was tagged.
table left_behind(field: u32, age: Int) -> Int {
  1 | 12             => 1
  2 | 12             => 11
  3 | 12             => -2
  4 | 12             => 4
  4 | 13             => 6
  5 | 22             => 2

  // These ribbons are closed.
  1 | 21             => 3
  2 | 14 or 16 or 19 => 5
  4 | 14..=21        => 12
  6 | 15             => 2
  _ | _              => 0
}

pub fn sample_farm(today: Date) -> Farm {
  var farm = Farm {
    ..Farm.empty(),
    ratio: 1.25,
    order: Order { day: today, boxes: 540 },
    is_sample: true,
    edition: "sample",
  }

  var rng = random.new(7)
  for index, name in field_names {
    field = FieldId(u32(index + 1))
    farm.fields.push(Field { id: field, name })
    usual = rng.between(150, 230)
    for age in 0..=22 {
      // Flowering rises and falls with the weather, in all the fields at once.
      season = 12 * (6 - ((age + 2) % 12 - 6).abs())
      grow(
        edit farm,
        Lot { field, week: week_of(today) - age },
        age,
        usual + season + rng.below(20),
        edit rng,
      )
    }
  }

  // La Loma's oldest ribbon is left open, so that its color asks.
  for age in 14..=21 {
    week = week_of(today) - age
    _ = closing.close(edit farm, [week], wednesday(week, 13))
  }

  pack_morning(edit farm, today, edit rng)
  farm
}

// Records a lot's life, up to the end of last week.
fn grow(edit farm: Farm, lot: Lot, age: Int, tagged: Bunches, edit rng: Rng) {
  farm.set_tagged(lot, tagged)
  if age <= 5 { return }

  lost = rng.between(2, 9)
  farm.report_loss(lot, Cause.all[rng.below(4)], lost, wednesday(lot.week, 5))

  to_cut = tagged - lost - left_behind(u32(lot.field), age)
  (early, late) = (to_cut * rng.between(15, 25) / 100, to_cut * rng.between(28, 38) / 100)
  for (cut_at, bunches) in [(9, early), (10, to_cut - early - late), (11, late)] {
    if cut_at < age {
      cut(edit farm, lot, wednesday(lot.week, cut_at), bunches, edit rng)
    }
  }
}

fn wednesday(tagged_in: Week, age: Int) -> Date {
  monday_of(tagged_in + age).plus_days(2) else panic("that day is before today")
}

fn cut(edit farm: Farm, lot: Lot, day: Date, bunches: Int, edit rng: Rng) {
  rejected = rng.below(4)
  defect = Defect.all[rng.below(Defect.all.size)]
  farm.journal.add(Line { day, lot, event: :passed }, u32(bunches - rejected))
  farm.journal.add(Line { day, lot, event: :rejected(defect) }, u32(rejected))
}

fn pack_morning(edit farm: Farm, today: Date, edit rng: Rng) {
  now = week_of(today)
  for (field, age, bunches) in [
    (1, 11, 31), (1, 10, 44), (1, 9, 12), (2, 11, 48), (2, 10, 57), (3, 11, 46), (3, 10, 52),
  ] {
    cut(edit farm, Lot { field: FieldId(u32(field)), week: now - age }, today, bunches, edit rng)
  }

  for position, age in [11, 10, 10, 12, 11, 9, 10, 11] {
    shed.count_bunch(edit farm, Lot { field: FieldId(1), week: now - age }, today)
    if position == 5 { shed.grade_last(edit farm, :thin, today) }
  }
}
