import ./helpers { aged, date, farm_with, north, south, today }
import ./ledger { Balance }

test "a field's name has to be short, and its own" {
  var farm = farm_with([])
  expect farm.add_field("  ") fails :blank
  expect farm.add_field("a".repeat(25)) fails :too_long
  expect farm.add_field(" NORTH") fails :taken
  expect farm.rename_field(south, "north") fails :taken
  farm.rename_field(north, "NORTH")
  farm.add_field(" Río ")
  expect farm.fields.map(field => field.name) == ["NORTH", "South", "Río"]
}

test "only a field without records can be removed, and it then takes none" {
  var farm = farm_with([(aged(north, 3), 10)])
  farm.remove_field(north)
  farm.remove_field(south)
  farm.set_tagged(aged(south, 3), 5)
  farm.report_loss(aged(south, 3), :wind, 5, today)
  expect farm.has_field(north) and not farm.has_field(south) and not farm.has_records(south)
}

test "a field that's added after a removal has an account of its own" {
  var farm = farm_with([(aged(south, 3), 10)])
  farm.remove_field(north)
  farm.add_field("East")
  expect farm.fields.map(field => (field.name, farm.has_records(field.id)))
    == [("South", true), ("East", false)]
}

type Step = add | remove(u8) | start_over

test "a new field never has the id of an earlier one" (changes: List<Step>) {
  var farm = farm_with([]), given = Set.of([north, south])
  for step, change in changes {
    match change {
      :add => {
        farm.add_field("Field {step}")
        id = farm.fields[farm.fields.size - 1].id
        expect not given.has(id)
        given.add(id)
      }
      :remove(at) => {
        if farm.fields.is_empty() { continue }
        farm.remove_field(farm.fields[at % farm.fields.size].id)
      }
      :start_over => expect farm.replace(copy farm, Farm.empty())
    }
  }
}

test "tagging replaces its figure, while losses add up" {
  lot = aged(north, 3)
  var farm = farm_with([(lot, 10), (lot, 12)])
  farm.report_loss(lot, :wind, 2, today)
  farm.report_loss(lot, :wind, 3, today)
  expect farm.ledger().balance(lot) == Balance { tagged: 12, lost: 5 }
}

test "an order lasts for its day" {
  farm = Farm { ..Farm.empty(), order: Order { day: today, boxes: 50 } }
  expect farm.boxes_ordered(today) == 50
  expect farm.boxes_ordered(date("2027-03-02")) is none
}
