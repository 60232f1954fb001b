// Compares where downloads are shelved with the chains that their readings put them in.
import ./chains { Chain }

// The first `depth` folders of a download's name. It's none if the file isn't that deep. At depth
// 0, the whole archive is one station.
pub fn station_of(name: Str, depth: Size) -> Text? {
  if depth == 0 { return "." }

  parts = name.split('/').list()
  if parts.size <= depth { none } else { parts[..depth].join("/") }
}

// The station that a chain belongs to.
pub type Home =
  | station(name: Text, downloads: Int)  // it holds more of the chain's downloads than any other
  | tied(names: List<Text>)
  | unshelved

// `stations` has the station that each download is shelved under.
pub fn home_of(chain: Chain, stations: [Text?]) -> Home {
  var counts = Map<Text, Int>()
  for member in chain.members {
    if stations[member.id] is some(name) { counts.increment(name) }
  }

  most = counts.values().max() else return :unshelved
  leaders = counts.filter_map((name, count) => if count == most { copy name } else { none })
  if leaders is [name] { :station(name, most) } else { :tied(leaders.sorted()) }
}

// A tie doesn't show which download is in the wrong place, so it makes none misfiled.
pub fn Home.is_misfiled(self, shelved_under: Text?) -> Bool {
  self is :station(name, _) and shelved_under != name
}
