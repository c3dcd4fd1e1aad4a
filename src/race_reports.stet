// Races as a build script sees them, with names and lines in place of indexes.
import format { Flat }
import json { Json }
import ./analysis
import ./masks { Followed }
import ./program { Kind }
import ./race_names { RaceNames }
import ./races { access_of, Races, Side }
import ./reports { Wanted, Witness }
import ./state { Contents }

// A handler's path to an access, which is in the body named by `inside`.
pub data AccessWitness { witness: Flat<Witness>, inside: Text, access: Kind, line: Int }

pub data RaceReport is Json {
  variable: Text,
  is_new: Bool,
  preempted: AccessWitness,
  preempting: AccessWitness,
}

// `next` is the `from` of the next page, if there is one.
pub data Page { races: List<RaceReport>, next: Int? }
pub Page is Json { writes_null = true }

// The JSON of a page of a saved submission's races. Like its reports, they're worked out again from
// its source, and this returns none if they aren't the ones that were saved.
pub fn saved_page(contents: Contents, wanted: Wanted, max_bytes: Size) -> Text? {
  found = Races.of(analysis.analyze(contents.source) catch _ { return none })
  if RaceNames.of(found) != contents.races { return none }
  json.encode(page(found, Set.of(contents.new_races), wanted, max_bytes))
}

// `new` and `wanted.from` go by a race's index. A page ends once it has about `max_bytes`.
pub fn page(found: Races, new: Set<Size>, wanted: Wanted, max_bytes: Size) -> Page {
  var listed = List<RaceReport>(), bytes = 0
  for index in wanted.from..found.sites.size {
    is_new = new.has(index)
    if wanted.only_new and not is_new { continue }
    if bytes > max_bytes { return Page { races: listed, next: index } }

    report = report_of(found, index, is_new)
    bytes += report.variable.size + report.preempted.rough_bytes() + report.preempting.rough_bytes()
    listed.push(report)
  }

  Page { races: listed, next: none }
}

fn report_of(found: Races, index: Size, is_new: Bool) -> RaceReport {
  followed = found.analysis.followed
  race = found.race(index)
  RaceReport {
    variable: followed.program.variables[access_of(followed.program, race.preempted.site).variable],
    is_new,
    preempted: access_witness(followed, race.preempted),
    preempting: access_witness(followed, race.preempting),
  }
}

fn access_witness(followed: Followed, side: Side) -> AccessWitness {
  routine = followed.program.routines[side.site.routine]
  AccessWitness {
    witness: Flat(reports.witness(followed, side.path)),
    inside: routine.name,
    access: access_of(followed.program, side.site).kind,
    line: routine.body[side.site.at].line,
  }
}

// About how long its JSON is.
fn AccessWitness.rough_bytes(self) -> Int { 45 + @inside.size + @witness.value.rough_bytes() }
