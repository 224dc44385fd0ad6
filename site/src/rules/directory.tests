fn directory_of(names: [Str]) -> Directory {
  var people = People()
  for at, name in names { people[at + 1] = Person { name, role: :agent } }
  Directory(people)
}

test "a name finds its one owner however it's spaced, and none of those who share it" {
  directory = directory_of(["Sani", "Ngozi Eze", "SANI", "sani"])
  expect [" ngozi  EZE", "Sani", "Ngozi"].map(name => directory.find(name))
    == [:one(2), :several, :nobody]
}
