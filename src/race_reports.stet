// Races as a build script sees them, with names and lines in place of indexes.
import json { Json }
import ./analysis
import ./findings { races_just }
import ./masks { Followed }
import ./program { Kind }
import ./race_names { RaceNames }
import ./race_rules { access_at }
import ./races { access_of, Race, Races, Side }
import ./reports { Wanted }
import ./state { Contents }
import ./witnesses { path_bytes, Step, Witness }

// A handler's path to an access, which is in the body named by `inside`.
pub data AccessWitness {
  handler: Text,
  priority: Int,
  path: List<Step>,
  inside: Text,
  access: Kind,
  line: Int,
}

pub data RaceReport is Json {
  variable: Text,
  is_new: Bool,
  preempted: AccessWitness,
  preempting: AccessWitness,
}

// `next` is the `from` of the next page, if there is one.
pub data Page { races: List<RaceReport>, next: Int? }
pub Page is Json { writes_null = true }

// The witness gives the side's path, and its access's body, kind and line.
pub spec fn shows(shown: AccessWitness, followed: Followed, side: Side) -> Bool {
  witness = Witness { handler: shown.handler, priority: shown.priority, path: shown.path }
  witnesses.shows(witness, followed, side.path, side.site.routine)
    and followed.program.routines.get(side.site.routine) is some(routine)
    and routine.name == shown.inside
    and routine.body.get(side.site.at)?.line == shown.line
    and access_at(followed.program, side.site)?.kind == shown.access
}

// The report names the variable, and shows the best race for that access, each side in its place.
pub spec fn is_report_of(report: RaceReport, found: Races, new: Set<Size>, index: Int) -> Bool {
  followed = found.analysis.followed
  found.sites.get(index) is some(site)
    and access_at(followed.program, site) is some(access)
    and followed.program.variables.get(access.variable) == report.variable
    and report.is_new == new.has(index)
    and any race: Race {
      race.preempted.site == site
        and race_rules.is_race(followed, race.preempted, race.preempting)
        and race_rules.is_best(followed, race.preempted, race.preempting)
        and shows(report.preempted, followed, race.preempted)
        and shows(report.preempting, followed, race.preempting)
    }
}

// The indexes of the races that a script is owed, from one of them on.
pub spec fn owed(found: Races, new: Set<Size>, only_new: Bool, from: Int) -> [Int] {
  range_list(from, found.sites.size).filter(index => not only_new or new.has(index))
}

proof fn owed_from(found: Races, new: Set<Size>, only_new: Bool, index: Size) {
  require index < found.sites.size

  spec rest = owed(found, new, only_new, index + 1)
  claim owed(found, new, only_new, index)
    == if not only_new or new.has(index) { [Int(index)] + rest } else { rest }

  prove range_list(index, found.sites.size)
    == [Int(index)] + range_list(index + 1, found.sites.size)
}

// The page starts on what's owed, and `next` leads to just the rest. Only the last page can be
// empty, so a script that follows `next` gets each race once, and comes to an end.
pub spec fn is_page(page: Page, found: Races, new: Set<Size>, wanted: Wanted) -> Bool {
  indexes = owed(found, new, wanted.only_new, wanted.from)
  page.races.size <= indexes.size
    and (every i, report in page.races { is_report_of(report, found, new, indexes[i]) })
    and match page.next {
      none => page.races.size == indexes.size
      some(next) => 0 < page.races.size < indexes.size
        and owed(found, new, wanted.only_new, next) == indexes[page.races.size..]
    }
}

// The JSON of a page of a saved submission's races. Like its reports, they're worked out again from
// its source, and this returns none if they aren't the ones that were saved.
pub fn saved_page(contents: Contents, wanted: Wanted, max_bytes: Size) -> Text? {
  claim if races_just(contents.source, contents.races) { result is not none }
  claim if result is some(text) {
    found = Races.of(analysis.analyze(contents.source))
    RaceNames.of(found) == contents.races and any sent: Page {
      json.spells(text, sent) and is_page(sent, found, Set.of(contents.new_races), wanted)
    }
  }

  found = Races.of(analysis.analyze(contents.source) catch _ { return none })
  if RaceNames.of(found) != contents.races { return none }
  json.encode(page(found, Set.of(contents.new_races), wanted, max_bytes))
}

// `new` and `wanted.from` go by a race's index. A page ends once it has about `max_bytes`.
pub fn page(found: Races, new: Set<Size>, wanted: Wanted, max_bytes: Size) -> Page {
  claim is_page(result, found, new, wanted)

  spec indexes = owed(found, new, wanted.only_new, wanted.from)
  var listed = List<RaceReport>(), bytes = 0
  for index in wanted.from..found.sites.size {
    invariant owed(found, new, wanted.only_new, index) == indexes[listed.size..]
    invariant every i, report in listed { is_report_of(report, found, new, indexes[i]) }
    invariant listed.size > 0 or bytes == 0

    proof owed_from(found, new, wanted.only_new, index)
    if wanted.only_new and not new.has(index) { continue }
    if bytes > max_bytes { return Page { races: listed, next: index } }

    report = report_of(found, new, index)
    bytes += report.rough_bytes()
    listed.push(report)
  }

  Page { races: listed, next: none }
}

fn report_of(found: Races, new: Set<Size>, index: Size) -> RaceReport {
  claim is_report_of(result, found, new, index)

  followed = found.analysis.followed
  race = found.race(index)
  RaceReport {
    variable: followed.program.variables[access_of(followed.program, race.preempted.site).variable],
    is_new: new.has(index),
    preempted: access_witness(followed, race.preempted),
    preempting: access_witness(followed, race.preempting),
  }
}

fn access_witness(followed: Followed, side: Side) -> AccessWitness {
  claim if race_rules.is_real(followed, side) { shows(result, followed, side) }

  routine = followed.program.routines[side.site.routine]
  Witness { handler, priority, path } = Witness.of(followed, side.path)
  AccessWitness {
    handler,
    priority,
    path,
    inside: routine.name,
    access: access_of(followed.program, side.site).kind,
    line: routine.body[side.site.at].line,
  }
}

// What a race's JSON takes apart from its names and steps: 58 for its own keys and punctuation, 73
// for each side's, and 26 for the digits of their priorities and lines.
const race_bytes = 230

// About how long its JSON is.
fn RaceReport.rough_bytes(self) -> Int {
  race_bytes + @variable.size + side_bytes(@preempted) + side_bytes(@preempting)
}

fn side_bytes(side: AccessWitness) -> Int {
  side.handler.size + side.inside.size + path_bytes(side.path)
}
