import ./steps { Step }

test "a name is escaped for where it stands" {
  file = "a b$#:%|"
  expect rule(Rule { target: file, prerequisites: [file, "export"], recipe: [["echo", "'$x'"]] })
    == `a\ b$$\#\:\%|: a\ b$$\#\:%\| ./export` + "\n\techo '$$x'\n"
}

test "a variable is defined only if it's used" {
  text = file([Section { text: rule(Rule { target: "a=b", prerequisites: [], recipe: [] }) }])
  expect text.ends_with(".DELETE_ON_ERROR:\nchar_equals := =\n\na$(char_equals)b:\n")
}

test "a block of definitions is written once, where it's first asked for" {
  first = Section { text: "a:\n", definitions: ["x = 1", "y = 2"] }
  second = Section { text: "b:\n", definitions: ["z = 3", "x = 1"] }
  expect file([first, second]) == settings + "x = 1\ny = 2\nz = 3\n\na:\n\nb:\n"
}

test "a long list goes on over several lines, and loses nothing" {
  words = List.filled_by(100, at => "file{at}")
  expect wrapped(words).lines().all(line => line.size <= 80)
  expect wrapped(words).replace(" \\\n    ", " ") == words.join(" ")
}

test "every output is removed and checked, over as many lines as that takes" {
  outputs = List.filled_by(60, at => "file{at}")
  lines = checked(["\tgen\n"], batches_of(outputs)).lines()
  expect lines.size == 13 and lines[3] == "\tgen"
  for (start, first, later) in [
    (0, "$(begin_step)", "$(begin_outputs)"),
    (4, "$(check_outputs)", "$(check_outputs)"),
    (7, "$(end_step)", "$(end_step)"),
    (10, "touch -ch --", "touch -ch --"),
  ] {
    rest = lines[start + 1..start + 3].map(line => line.trim_prefix("\t@{later} "))
    expect "{lines[start].trim_prefix("\t@{first} ")} {rest.join(" ")}" == outputs.join(" ")
  }
}

test "an output's pattern is quoted only if one of its files needs that" {
  expect quoted_pattern(:around("out/", ".o"), ["a", "b"]) == "out/$*.o"
  expect quoted_pattern(:around("out/", ".o"), ["a", "it's"]) == `'out/$(subst ','\'',$*).o'`
  expect quoted_pattern(:around("'", "$"), ["a"]) == `''\''$(subst ','\'',$*)$$'`
}

test "the failure trap runs each of a step's own lines in place" {
  command: List<steps.Argument> = [:word("gen"), :output("a"), :output("b")]
  jobs = steps.jobs_for([Step { name: "pair", command }])
  lines = rule(rules.for_jobs(jobs, rules.choose_targets(jobs, []))[0]).lines()
  own_lines = lines.filter_map(line => line.strip_prefix("\t@"))
  expect own_lines.size == 6

  definitions = [begin_step, check_outputs, end_step].join("\n").lines()
  for line in own_lines {
    var start = line
    if line.strip_prefix("$(") is some(reference) {
      variable = reference.cut(')').0
      start = definitions.filter_map(each => each.strip_prefix("{variable} = "))[0]
    }

    expect in_place_starts.any(known => start.starts_with(known))
  }
}
