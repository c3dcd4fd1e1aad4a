// What a baseline knows a race by: the names of its variable and of its preempted body, and the
// kind of its preempted access.
import ./program { Kind, Program }
import ./race_rules { access_at }
import ./races { access_of, Races }
import ./verdicts

// A race for each entry, in the order that they're listed. A name can take half of a program, and
// be in 100,000 of its races, so each is kept once, and never copied or hashed for each race.
pub data RaceNames { names: List<Text> = [], entries: List<Entry> = [] }

// `variable` and `inside` are indexes in a list of names.
pub data Entry { variable: Size, inside: Size, kind: Kind }

pub spec data RaceName { variable: Text, inside: Text, kind: Kind }

pub spec fn RaceNames.spelled(self) -> [RaceName] { @entries.map(entry => spell(entry, @names)) }

spec fn spell(entry: Entry, names: [Text]) -> RaceName {
  RaceName {
    variable: names.get(entry.variable) else "",
    inside: names.get(entry.inside) else "",
    kind: entry.kind,
  }
}

pub fn RaceNames.of(found: Races) -> RaceNames {
  claim result.entries.size == found.sites.size
  claim every i, site in found.sites {
    Program { routines, variables } = found.analysis.followed.program
    name = result.spelled()[i]
    access_at(found.analysis.followed.program, site) is some(access)
      and name.variable == (variables.get(access.variable) else "")
      and name.inside == routines.get(site.routine)?.name
      and name.kind == access.kind
  }

  // This is also what a submission has if it was saved before there were races.
  if found.sites.is_empty() { return RaceNames {} }

  program = found.analysis.followed.program
  entries = found.sites.map(site => {
    access = access_of(program, site)
    Entry {
      variable: program.routines.size + access.variable,
      inside: site.routine,
      kind: access.kind,
    }
  })

  RaceNames {
    names: program.routines.map(routine => copy routine.name) + program.variables,
    entries,
  }
}

// The indexes of the races that `accepted` doesn't have.
pub fn RaceNames.new_since(self, accepted: RaceNames) -> List<Size> {
  claim verdicts.are_new_races(result, self, accepted)

  var numbers = Map<Str, Size>()
  for index, name in accepted.names {
    invariant every done in 0..index { numbers.has(accepted.names[done]) }
    invariant are_numbers(numbers, accepted.names)

    numbers[name] = index
  }

  (ours, theirs) = (@renumbered(numbers), accepted.renumbered(numbers))
  known = Set.of(theirs)
  prove every j in 0..theirs.size { theirs[j] is not none }
  prove every i in 0..ours.size {
    every j in 0..theirs.size {
      (ours[i] == theirs[j]) == (@spelled()[i] == accepted.spelled()[j])
    }
  }

  prove every i in 0..ours.size { known.has(ours[i]) == accepted.spelled().has(@spelled()[i]) }
  var new = List<Size>()
  for index, entry in ours {
    invariant every j in 0..new.size {
      every i in 0..j { new[i] < new[j] }
    }

    invariant every done in new { done < index }
    invariant every done in 0..index { new.has(done) == not known.has(ours[done]) }

    if not known.has(entry) { new.push(index) }
  }

  new
}

spec fn are_numbers(numbers: Map<Str, Size>, names: [Text]) -> Bool {
  every name, number in numbers { number < names.size and names[number] == name }
}

// The entries with these numbers for their names, or none where a name has no number.
fn RaceNames.renumbered(self, numbers: Map<Str, Size>) -> List<Entry?> {
  claim result.size == @entries.size
  claim every i, entry in @entries {
    match result[i] {
      none => (@names.get(entry.variable) is some(name) and not numbers.has(name))
        or (@names.get(entry.inside) is some(name) and not numbers.has(name))
      some(new) => entry.variable < @names.size
        and entry.inside < @names.size
        and numbers.get(@names[entry.variable]) == new.variable
        and numbers.get(@names[entry.inside]) == new.inside
        and new.kind == entry.kind
    }
  }

  by_index = @names.map(name => numbers.get(name))
  @entries.map(entry => Entry {
    ..entry,
    variable: try by_index[entry.variable],
    inside: try by_index[entry.inside],
  })
}
