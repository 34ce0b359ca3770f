// Puts the customer's images in the order of their names, which is the order of their pages.
import locale

// `stem` is a name without its ending, and `place` is where its file is among those chosen.
data Name { stem: Text, ending: Text, place: Int }

// The browser's sort has "p2" before "p10". It leaves names that tie as they were, so sorting by
// ending and then by stem lets an ending such as ".png" settle a tie between stems, and no more.
// Names that tie in both stay in the order chosen.
pub fn by_name(files: [File]) -> List<File> {
  var names = List.filled_by(files.size, place => name_of(Files.name(files[place]), place))
  locale.sort_by(edit names, name => name.ending)
  locale.sort_by(edit names, name => name.stem)
  beginnings_first(names).map(name => files[name.place])
}

fn name_of(file_name: Str, place: Int) -> Name {
  (stem, ending) = file_name.cut_last('.')
  Name { stem, ending: ending else "", place }
}

// Moves each name ahead of any longer one that starts with it. A browser's sort nearly does that by
// itself, but it has "p0" tie with "p00", for one.
fn beginnings_first(sorted: [Name]) -> List<Name> {
  claim is_permutation(result, sorted)
  claim is_settled(result)
  claim if is_settled(sorted) { result == sorted }

  var names = List<Name>()
  for name in sorted {
    names.insert(names.find_where(other => begins(name, other)) else names.size, name)
  }

  names
}

fn begins(short: Name, long: Name) -> Bool {
  long.stem.size > short.stem.size and long.stem.starts_with(short.stem)
}

// No name starts with a later one, unless they're the same but for their endings.
spec fn is_settled(names: [Name]) -> Bool {
  every later in 0..names.size {
    every earlier in 0..later {
      if names[earlier].stem.starts_with(names[later].stem) {
        names[earlier].stem.size == names[later].stem.size
      }
    }
  }
}
