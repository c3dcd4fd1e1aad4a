// What the analysis finds in a source, by name, before it's compared with a baseline.
import ./analysis { analyze }
import ./race_names { RaceNames }
import ./races { Races }

// A source, the functions that it reports and its races. The claims carry that into the change that
// saves them.
pub type Findings {
  pub readonly source: List<u8>,
  pub readonly reported: List<Text>,
  pub readonly races: RaceNames,
}
  claim reports_just(@source, @reported)
  claim races_just(@source, @races)

pub spec fn reports_just(source: [u8], names: [Text]) -> Bool {
  opaque
  names_reported_in(source) is some(reported) and reported == names
}

// Returns none if the program is refused.
fn names_reported_in(source: [u8]) -> List<Text>? {
  found = analyze(source) catch _ { return none }
  found.reported_names()
}

pub spec fn races_just(source: [u8], names: RaceNames) -> Bool {
  opaque
  races_named_in(source) == names
}

// Returns none if the program is refused.
fn races_named_in(source: [u8]) -> RaceNames? {
  RaceNames.of(Races.of(analyze(source) catch _ { return none }))
}

pub fn Findings.of(source: [u8]) -> Findings {
  claim if succeeds { result.source == source }

  found = analyze(source)
  Findings { source, reported: found.reported_names(), races: RaceNames.of(Races.of(found)) }
}
