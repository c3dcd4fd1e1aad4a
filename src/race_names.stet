// What a baseline knows a race by: the names of its variable and of its preempted body, and the
// kind of its preempted access.
import ./program { Kind }
import ./races { access_of, Races }

// A race for each entry, in the order that they're listed. A name can take half of a program, and
// be in 100,000 of its races, so each is kept once, and never copied or hashed for each race.
pub data RaceNames { names: List<Text> = [], entries: List<Entry> = [] }

// `variable` and `inside` are indexes in a list of names.
pub data Entry { variable: Size, inside: Size, kind: Kind }

pub fn RaceNames.of(found: Races) -> RaceNames {
  // This is also what a submission has if it was saved before there were races.
  if found.sites.is_empty() { return RaceNames {} }

  program = found.analysis.followed.program
  entries = found.sites.map(site => {
    access = access_of(program, site)
    Entry {
      variable: program.routines.size + access.variable,
      inside: site.routine,
      kind: access.kind,
    }
  })

  RaceNames {
    names: program.routines.map(routine => copy routine.name) + program.variables,
    entries,
  }
}

// The indexes of the races that `accepted` doesn't have.
pub fn RaceNames.new_since(self, accepted: RaceNames) -> List<Size> {
  var numbers = Map<Str, Size>()
  for index, name in accepted.names { numbers[name] = index }

  known = Set.of(accepted.renumbered(numbers))
  var new = List<Size>()
  for index, entry in @renumbered(numbers) {
    if not known.has(entry) or entry is none { new.push(index) }
  }

  new
}

// The entries with these numbers for their names, or none where a name has no number.
fn RaceNames.renumbered(self, numbers: Map<Str, Size>) -> List<Entry?> {
  by_index = @names.map(name => numbers.get(name))
  @entries.map(entry => Entry {
    ..entry,
    variable: try by_index[entry.variable],
    inside: try by_index[entry.inside],
  })
}
