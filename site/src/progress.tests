// What may be saved for a puzzle, with the stars that it stands for.
table Saved | json: Str       | stars: Int {
  one       | "1"             | 1
  two       | "2"             | 2
  three     | "3"             | 3
  too_few   | "0"             | 0
  too_many  | "4"             | 0
  fraction  | "2.5"           | 0
  huge      | "1e999"         | 0
  word      | `"three"`       | 0
  nothing   | "null"          | 0
  nested    | `{"a":3,"a":3}` | 0
}

type Name = gingham | fountain | watermelon

test "each puzzle gets its best sound result, whatever else is saved beside it" (
  entries: List<(Name, Saved)>,
) {
  members = entries.map(((name, saved)) => "\"{name.name}\":{saved.json}")
  progress = Progress.from_saved(`{"best":{` + members.join(",") + `}}`)
  for name in Name.all {
    best = entries.filter(entry => entry.0 == name).map(entry => entry.1.stars).max() else 0
    expect progress?.stars_of(name.name) == best
  }
}
