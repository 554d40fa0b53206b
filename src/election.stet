// The operator's description of the election: what's counted, and where.
import json { Json }
import ./names { Name }

pub const max_columns = 32
const max_stations = 100_000  // Ghana has about 41,000.

// How many separate voices confirm a tally.
pub type Quorum = Int where it >= 2

pub data Election {
  quorum: Quorum,
  columns: List<Name>,
  region_of: Map<Name, Name>,  // The region of each station.
  regions: Set<Name>,          // This also has the regions that are listed with no stations.
}

pub data InvalidElection { reason: LogLine }

data ElectionFile is Json {
  quorum: Quorum = 2,
  columns: List<Text>,
  regions: Map<Text, List<Text>>,
}

pub fn parse(contents: [u8]) -> Election {
  file = json.decode_strict<ElectionFile>(contents) catch e {
    fail InvalidElection { reason: "{e}" }
  }

  Election {
    quorum: file.quorum,
    columns: parse_columns(file.columns),
    region_of: parse_regions(file.regions),
    regions: Set.of(file.regions.map((region, _) => parse_name(region))),
  }
}

fn parse_columns(texts: [Text]) -> List<Name> {
  if not (1 <= texts.size <= max_columns) {
    fail InvalidElection { reason: "there have to be 1 to {max_columns} columns" }
  }

  var columns = List<Name>()
  for text in texts {
    column = parse_name(text)
    if column == "total" or columns.has(column) {
      fail InvalidElection { reason: "there's already a column called {text}" }
    }

    columns.push(column)
  }

  columns
}

fn parse_regions(stations_by_region: Map<Text, List<Text>>) -> Map<Name, Name> {
  var region_of = Map<Name, Name>()
  for region, stations in stations_by_region {
    for text in stations {
      station = parse_name(text)
      if region_of.has(station) {
        fail InvalidElection { reason: "station {text} is listed twice" }
      }

      region_of[station] = parse_name(region)
    }
  }

  if not (1 <= region_of.size <= max_stations) {
    fail InvalidElection { reason: "there have to be 1 to {max_stations} stations" }
  }

  region_of
}

fn parse_name(text: Str) -> Name {
  names.parse(text) else fail InvalidElection { reason: "{text} isn't a valid name" }
}
