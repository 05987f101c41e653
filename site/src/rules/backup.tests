import ./ages { Ages }
import ./helpers { aged, cycle_from, farm_with, leftover_farm, line_for, north, now, today }
import ./ribbons { Cycle }
import ./sample { sample_farm }
import ./schedule { Schedule }

test "a backup reads back as the same farm" {
  expect read(write(sample_farm(today))) == sample_farm(today)
}

test "a file that isn't a whole, sound farm is refused" {
  var saved = farm_with([(aged(north, 3), 10)])
  text = write(saved)
  expect read("\{}") is none and read(text[..text.size - 1]) is none
  expect read(text.replace(`"id":2`, `"id":1`)) is none
  expect read(text.replace(`"id":2`, `"id":4294967295`)) is none
  expect read(text.replace(`"red"`, `"blue"`)) is none
  expect read(text.replace(`"last":11`, `"last":2`)) is none
  saved.journal.add(line_for(aged(north, 3), :tagged), 1)
  expect read(write(saved)) is none
}

test "a backup from before former ids were kept still reads" {
  saved = farm_with([(aged(north, 3), 10)])
  earlier = write(saved).replace(`,"highest_former_id":0`, "")
  expect earlier != write(saved) and read(earlier) == saved
}

test "records whose field is missing get one of their own" {
  text = write(farm_with([(aged(north, 3), 10), (aged(north, 4), 5)]))
  restored = read(text.replace(`"id":1`, `"id":7`)) else panic("it was refused")
  expect restored.fields.map(field => field.name) == ["North", "South", "Removed field 1"]
}

test "a backup keeps the changes of colors, which have to be in order" {
  var saved = farm_with([])
  saved.change_colors(100, cycle_from(100, [:red, :blue, :white, :green]))
  saved.change_colors(200, Cycle.usual())
  expect read(write(saved)) == saved
  expect read(write(saved).replace(`"first":200`, `"first":100`)) is none
}

test "a backup from before colors could change has the colors that it had" {
  text = `{"fields":[],"journal":{"lines":[]},"cycle":{"colors":["red","blue","white","teal"]}}`
  expect read(text)?.schedule == Schedule(cycle_from(0, [:red, :blue, :white, :teal]))
}

test "a backup keeps the closings, and one from before them has nothing closed" {
  saved = leftover_farm(closed: [23, 12])
  expect read(write(saved)) == saved and saved.closings.size == 2
  earlier = write(leftover_farm()).replace(`,"closings":[]`, "")
  expect not earlier.contains("closings") and read(earlier) == leftover_farm()
}

test "a backup keeps the excluded ribbons, and one from before them excludes none" {
  var saved = farm_with([])
  saved.change_ages(Ages { first: 12, last: 14 }, now)
  expect read(write(saved))?.last_excluded == now - 9
  earlier = write(saved).replace(`,"last_excluded":` + "{now - 9}", "")
  expect earlier != write(saved) and read(earlier) == Farm { ..saved, last_excluded: none }
}

// The page wrote this in January 2027. It has every part of a farm.
const saved_before = `{"fields":[{"id":1,"name":"North"}],"journal":{"lines":[`
  + `[{"day":"2026-12-07","lot":{"field":1,"week":2971},"event":"tagged"},5],`
  + `[{"day":"2027-03-01","lot":{"field":1,"week":2971},"event":{"lost":"wind"}},1],`
  + `[{"day":"2027-03-01","lot":{"field":1,"week":2971},"event":{"rejected":"thin"}},1]]},`
  + `"cycle":{"colors":["white","blue","red","brown","yellow","black","green","lilac","orange",`
  + `"silver","pink","teal"],`
  + `"changes":[{"first":2983,"cycle":{"colors":["blue","white","green","red"]}}]},`
  + `"ages":{"first":8,"last":10,"possible":4},"ratio":1.20,`
  + `"order":{"day":"2027-03-01","boxes":50},`
  + `"recent":[{"day":"2027-03-01","lot":{"field":1,"week":2971},"event":{"rejected":"thin"}}],`
  + `"is_sample":false,"highest_former_id":2,"edition":"",`
  + `"closings":[[2971,"2027-03-01"]],"last_excluded":2975}`

test "an earlier backup is written again just as it was" {
  expect read(saved_before).map(write) == saved_before
}
