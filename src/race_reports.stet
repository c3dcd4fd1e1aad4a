// Races as a build script sees them, with names and lines in place of indexes.
import json { Json }
import ./analysis
import ./findings { races_just }
import ./masks { Followed }
import ./paging { Listing, Wanted }
import ./program { Kind }
import ./race_names { RaceNames }
import ./race_rules { access_at }
import ./races { access_of, Race, Races, Side }
import ./state { Contents }
import ./witnesses { path_bytes, Step, Witness }

// A handler's path to an access, which is in the body named by `inside`.
pub data AccessWitness {
  handler: Text,
  priority: Int,
  path: List<Step>,
  inside: Text,
  access: Kind,
  line: Int,
}

pub data RaceReport is Json {
  variable: Text,
  is_new: Bool,
  preempted: AccessWitness,
  preempting: AccessWitness,
}

// `next` is the `from` of the next page, if there is one.
pub data Page { races: List<RaceReport>, next: Int? }
pub Page is Json { writes_null = true }

// The witness gives the side's path, and its access's body, kind and line.
pub spec fn shows(shown: AccessWitness, followed: Followed, side: Side) -> Bool {
  witness = Witness { handler: shown.handler, priority: shown.priority, path: shown.path }
  witnesses.shows(witness, followed, side.path, side.site.routine)
    and followed.program.routines.get(side.site.routine) is some(routine)
    and routine.name == shown.inside
    and routine.body.get(side.site.at)?.line == shown.line
    and access_at(followed.program, side.site)?.kind == shown.access
}

// The report names the variable, and shows the best race for that access, each side in its place.
pub spec fn is_report_of(report: RaceReport, found: Races, new: Set<Size>, index: Int) -> Bool {
  followed = found.analysis.followed
  found.sites.get(index) is some(site)
    and access_at(followed.program, site) is some(access)
    and followed.program.variables.get(access.variable) == report.variable
    and report.is_new == new.has(index)
    and any race: Race {
      race.preempted.site == site
        and race_rules.is_race(followed, race.preempted, race.preempting)
        and race_rules.is_best(followed, race.preempted, race.preempting)
        and shows(report.preempted, followed, race.preempted)
        and shows(report.preempting, followed, race.preempting)
    }
}

// Races go by their index in `found.sites`. `new` has those that are new.
data RaceReports { found: read Races, new: read Set<Size> }

RaceReports is Listing {
  Item = RaceReport

  spec fn end(self) -> Int { @found.sites.size }
  spec fn owes(self, index: Int, only_new: Bool) -> Bool { not only_new or @new.has(index) }

  spec fn is_item(self, item: RaceReport, index: Int) -> Bool {
    is_report_of(item, @found, @new, index)
  }

  fn size(self) -> Size { @found.sites.size }
  fn lists(self, index: Size, only_new: Bool) -> Bool { not only_new or @new.has(index) }
  fn item(self, index: Size) -> RaceReport { report_of(@found, @new, index) }

  fn rough_bytes(self, item: RaceReport) -> Int {
    race_bytes + item.variable.size + side_bytes(item.preempted) + side_bytes(item.preempting)
  }
}

spec fn is_page(page: Page, found: Races, new: Set<Size>, wanted: Wanted) -> Bool {
  paging.is_page(page.races, page.next, RaceReports { found, new }, wanted)
}

pub fn page(found: Races, new: Set<Size>, wanted: Wanted, max_bytes: Size) -> Page {
  claim is_page(result, found, new, wanted)

  (races, next) = paging.page(RaceReports { found, new }, wanted, max_bytes)
  Page { races, next }
}

// The JSON of a page of a saved submission's races. Like its reports, they're worked out again from
// its source, and this returns none if they aren't the ones that were saved.
pub fn saved_page(contents: Contents, wanted: Wanted, max_bytes: Size) -> Text? {
  claim if races_just(contents.source, contents.races) { result is not none }
  claim if result is some(text) {
    found = Races.of(analysis.analyze(contents.source))
    RaceNames.of(found) == contents.races and any sent: Page {
      json.spells(text, sent) and is_page(sent, found, Set.of(contents.new_races), wanted)
    }
  }

  found = Races.of(analysis.analyze(contents.source) catch _ { return none })
  if RaceNames.of(found) != contents.races { return none }
  json.encode(page(found, Set.of(contents.new_races), wanted, max_bytes))
}

fn report_of(found: Races, new: Set<Size>, index: Size) -> RaceReport {
  claim is_report_of(result, found, new, index)

  followed = found.analysis.followed
  race = found.race(index)
  RaceReport {
    variable: followed.program.variables[access_of(followed.program, race.preempted.site).variable],
    is_new: new.has(index),
    preempted: access_witness(followed, race.preempted),
    preempting: access_witness(followed, race.preempting),
  }
}

fn access_witness(followed: Followed, side: Side) -> AccessWitness {
  claim if race_rules.is_real(followed, side) { shows(result, followed, side) }

  routine = followed.program.routines[side.site.routine]
  Witness { handler, priority, path } = Witness.of(followed, side.path)
  AccessWitness {
    handler,
    priority,
    path,
    inside: routine.name,
    access: access_of(followed.program, side.site).kind,
    line: routine.body[side.site.at].line,
  }
}

// What a race's JSON takes apart from its names and steps: 58 for its own keys and punctuation, 73
// for each side's, and 26 for the digits of their priorities and lines.
const race_bytes = 230

fn side_bytes(side: AccessWitness) -> Int {
  side.handler.size + side.inside.size + path_bytes(side.path)
}
