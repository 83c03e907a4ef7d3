import ./model { finishes_by_minutes }

const slow_well = Well { capacity: 400, flow: 10 }

test "a small herd at a full trough doesn't wait" {
  var trough = Trough.at_dawn(slow_well)
  expect trough.water(5) == Turn { starts: 0, found: 400, waited: 0, finishes: 11 }
  expect trough.level == 250
  expect trough.spilled == 60
}

test "a big herd drains the trough and leaves the next one waiting" {
  var trough = Trough.at_dawn(slow_well)
  expect trough.water(20) == Turn { starts: 0, found: 400, waited: 21, finishes: 47 }
  expect trough.water(5) == Turn { starts: 47, found: 70, waited: 9, finishes: 67 }
}

test "matches a minute-by-minute model" (well: Well, herds: [Camels; 5]) {
  var trough = Trough.at_dawn(well)
  expect herds.map(camels => trough.water(camels).finishes) == finishes_by_minutes(well, herds)
}
