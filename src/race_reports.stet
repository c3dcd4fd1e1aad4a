// Races as a build script sees them, with names and lines in place of indexes.
import format { Flat }
import json { Json }
import ./masks { Followed }
import ./program { Kind }
import ./races { access_of, Races, Side }
import ./reports { Wanted, Witness }

// A handler's path to an access, which is in the body named by `inside`.
pub data AccessWitness { witness: Flat<Witness>, inside: Text, access: Kind, line: Int }

pub data RaceReport is Json {
  variable: Text,
  is_new: Bool,
  preempted: AccessWitness,
  preempting: AccessWitness,
}

// `next` is the `from` of the next page, if there is one.
pub data Page { races: List<RaceReport>, next: Int? }
pub Page is Json { writes_null = true }

// `new` and `wanted.from` go by a race's index. A page ends once it has about `max_bytes`.
pub fn page(found: Races, new: Set<Size>, wanted: Wanted, max_bytes: Size) -> Page {
  var listed = List<RaceReport>(), bytes = 0
  for index in wanted.from..found.sites.size {
    is_new = new.has(index)
    if wanted.only_new and not is_new { continue }
    if bytes > max_bytes { return Page { races: listed, next: index } }

    report = report_of(found, index, is_new)
    bytes += report.variable.size + report.preempted.rough_bytes() + report.preempting.rough_bytes()
    listed.push(report)
  }

  Page { races: listed, next: none }
}

fn report_of(found: Races, index: Size, is_new: Bool) -> RaceReport {
  followed = found.analysis.followed
  race = found.race(index)
  RaceReport {
    variable: followed.program.variables[access_of(followed.program, race.preempted.site).variable],
    is_new,
    preempted: access_witness(followed, race.preempted),
    preempting: access_witness(followed, race.preempting),
  }
}

fn access_witness(followed: Followed, side: Side) -> AccessWitness {
  routine = followed.program.routines[side.site.routine]
  AccessWitness {
    witness: Flat(reports.witness(followed, side.path)),
    inside: routine.name,
    access: access_of(followed.program, side.site).kind,
    line: routine.body[side.site.at].line,
  }
}

// About how long its JSON is.
fn AccessWitness.rough_bytes(self) -> Int { 45 + @inside.size + @witness.value.rough_bytes() }
