test "a name is escaped for where it stands" {
  file = "a b$#:%|"
  expect rule(Rule { target: file, prerequisites: [file, "export"], recipe: [["echo", "'$x'"]] })
    == `a\ b$$\#\:\%|: a\ b$$\#\:%\| ./export` + "\n\techo '$$x'\n"
}

test "a variable is defined only if it's used" {
  text = file([rule(Rule { target: "a=b", prerequisites: [], recipe: [] })])
  expect text.ends_with(".DELETE_ON_ERROR:\nchar_equals := =\n\na$(char_equals)b:\n")
}

test "a long list goes on over several lines, and loses nothing" {
  words = List.filled_by(100, at => "file{at}")
  expect wrapped(words).lines().all(line => line.size <= 80)
  expect wrapped(words).replace(" \\\n    ", " ") == words.join(" ")
}
