import random

// Up to `most` short names, with commas between them. Some are empty, and some start or end others.
fn random_list(edit rng: random.Rng, most: Int) -> Text {
  parts = ["a", "b", "ab", ""]
  List.filled_by(rng.between(1, most), _ => parts[rng.below(parts.size)]).join(",")
}

test "a list is refused for the first name that it spells, before any unknown one" (seed: Int) {
  var rng = random.new(seed)
  names = Set.of(List.filled_by(8, _ => random_list(edit rng, 3))).keys()
  for _ in 0..20 {
    value = random_list(edit rng, 6)
    spelled = names.first_where(name => name.has(',') and ",{value},".contains(",{name},"))
    if names.find(value) is some(at) {
      expect read_choice(value, names) == :one(Size(at))
    } else if spelled is some(name) {
      expect read_choice(value, names) fails SpelledName { name }
    } else if value.split(',').first_where(name => not names.has(name)) is some(name) {
      expect read_choice(value, names) fails UnknownName { name }
    } else {
      choice = read_choice(value, names)
      for at, name in names { expect choice.has(at) == ",{value},".contains(",{name},") }
    }
  }
}
