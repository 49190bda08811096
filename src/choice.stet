// Which regions' points are numbered together.

// Regions are named by their positions in the file.
pub type Choice = whole_file | one(Size) | several(Set<Size>)

pub fn Choice.has(self, region: Size) -> Bool {
  match self {
    :whole_file => true
    :one(chosen) => chosen == region
    :several(chosen) => chosen.has(region)
  }
}

pub data UnknownName { name: Text }

// Two or more names in a row, with their commas, spell this region's name.
pub data SpelledName { name: Text }

// Whether the value of `--region` asks for this one of a file's names.
spec fn asks_for(value: Str, name: Str, names: [Text]) -> Bool {
  if names.has(value) { name == value } else { value.split(',').remaining().has(name) }
}

// Whether a name stands in a list, between commas or the list's ends. It may have commas of its
// own.
spec fn stands_in(name: Str, list: Str) -> Bool {
  is_run_of(name.split(',').remaining(), list.split(',').remaining())
}

spec fn is_run_of(run: [[u8]], parts: [[u8]]) -> Bool {
  any at in 0..parts.size {
    at + run.size <= parts.size and parts[at..at + run.size] == run
  }
}

spec fn is_spelled(name: Str, list: Str) -> Bool {
  name.split(',').remaining().size > 1 and stands_in(name, list)
}

// Just the regions that the option asks for are chosen. Asking for them all is like leaving it out.
pub spec fn Choice.follows(self, option: Text?, names: [Text]) -> Bool {
  value = option else return self is :whole_file
  (every at, name in names { @has(at) == asks_for(value, name, names) })
    and (self is :whole_file)
      == (names.size != 1 and every name in names { asks_for(value, name, names) })
}

// Reads the value of `--region`, if it was given, for a file whose regions have these names.
pub fn read_choice(option: Text?, names: [Text]) -> Choice {
  claim if succeeds { result.follows(option, names) }
  claim if succeeds and result is :one(at) { at < names.size }

  // No region in a list is dropped without a word, whatever its name is.
  claim if succeeds and option is some(given) and not names.has(given) {
    every at, name in names {
      if stands_in(name, given) { result.has(at) }
    }
  }

  // It's refused just if a list has an unknown name, or spells one that has a comma.
  claim succeeds
    == if option is some(given) {
      names.has(given)
        or (not (any name in names { is_spelled(name, given) })
          and every name in given.split(',').remaining() { names.has(name) })
    } else {
      true
    }

  value = option else return :whole_file
  wanted = wanted_names(value, names)
  var chosen = List<Size>()
  for at, name in names {
    invariant chosen.size == names[..at].count(earlier => wanted.has(earlier))
    invariant every region: Size {
      chosen.has(region) == (region < at and wanted.has(names[region]))
    }

    if wanted.has(name) { chosen.push(at) }
  }

  if chosen is [only] { return :one(only) }
  if chosen.size == names.size { :whole_file } else { :several(Set.of(chosen)) }
}

fn wanted_names(value: Str, names: [Text]) -> Set<Text> {
  claim if succeeds {
    every name in names { result.has(name) == asks_for(value, name, names) }
  }

  // A name may have commas of its own, and audits rely on its still choosing that region.
  if names.has(value) { return Set.of(["{value}"]) }

  if first_spelled(value, names) is some(name) { fail SpelledName { name } }

  known = Set.of(names)
  var wanted = Set<Text>()
  for name in value.split(',') {
    if not known.has(name) { fail UnknownName { name } }
    wanted.add(name)
  }

  wanted
}

fn first_spelled(list: Str, names: [Text]) -> Text? {
  claim (result is none) == every name in names { not is_spelled(name, list) }

  // The pairs rule out nearly every name at once, so that a long list isn't searched for each.
  parts = list.split(',').list()
  pairs = Set.of(neighbors(parts))
  names.first_where(name => {
    run = name.split(',').list()
    run.size > 1 and neighbors(run).all(pair => pairs.has(pair)) and has_run(parts, run)
  })
}

fn neighbors(parts: [Str]) -> List<(Text, Text)> {
  proved require parts.size > 0

  List.filled_by(parts.size - 1, at => (parts[at], parts[at + 1]))
}

fn has_run(parts: [Str], run: [Str]) -> Bool {
  claim result == is_run_of(run, parts)

  for at in 0..parts.size {
    if parts[at..].starts_with(run) { return true }
  }

  false
}
