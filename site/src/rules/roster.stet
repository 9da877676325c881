// Reads households as they're typed, one to a line, as in "The Okafors: Ada, Ben & Chidi".
import ./family { Family, NameProblem, tidy }

// Adds all of the households, or none of them if there's a problem with any name.
pub fn add_households(edit family: Family, typed: Str) {
  claim if fails { identical(family, old family) }

  if typed.is_blank() { fail NameProblem.blank }
  var larger = copy family
  for line in typed.lines() {
    if not line.is_blank() { add_line(edit larger, line) }
  }

  family = larger
}

fn add_line(edit family: Family, line: Str) {
  (title, members) = match line.cut(':') {
    (before, some(after)) => (before, after)
    (whole, none) => ("", whole)
  }

  names = split_names(members)
  if names.is_empty() { fail NameProblem.blank }
  household = family.add_household(title)
  for name in names { family.add_person(name, household) }
}

// Tabs count too, since they part the cells of a row that's pasted from a spreadsheet.
pub fn split_names(typed: Str) -> List<Text> {
  var with_commas = tidy(typed.replace("\t", ","))
  for separator in [";", "&", " and "] { with_commas = with_commas.replace(separator, ",") }
  with_commas.split(',').list().filter(name => not name.is_blank()).map(name => Text(name))
}
