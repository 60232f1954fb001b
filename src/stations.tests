import ./chains { Member }

test "a station is the first folders of a name" {
  expect station_of("wales/wye/2026/a.csv", 1) == "wales"
  expect station_of("wales/wye/2026/a.csv", 2) == "wales/wye"
  expect station_of("wales/a.csv", 2) is none
  expect station_of("a.csv", 0) == "."
}

fn home(stations: [Text?]) -> Home {
  members = List.filled_by(stations.size, id => Member { id, start: 0, end: 1 })
  home_of(Chain { members }, stations)
}

test "a chain belongs to the station that holds most of it" {
  found = home(["wye", "avon", none, "avon", none, none])
  expect found == :station("avon", 2)
  expect found.is_misfiled("wye") and found.is_misfiled(none) and not found.is_misfiled("avon")
}

test "nothing is called misfiled on a tie, or in a chain that's under no station" {
  found = home(["wye", "avon"])
  expect found == :tied(["avon", "wye"])
  expect not found.is_misfiled("wye") and not found.is_misfiled("avon")
  expect home([none, none]) == :unshelved and not Home.unshelved.is_misfiled(none)
}
