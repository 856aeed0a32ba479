const id = StepId { index: 3, name: "demo" }

fn job(take command: List<Argument>) -> Job { Job.of(Step { name: "demo", command }, 3) }

test "every kind of argument gives its file and its words" {
  found = job([
    :input("./tool"),
    :word("-v"),
    :input("a"),
    :output("b"),
    :joined_input("@", "c"),
    :joined_output("--out=", "d"),
    :stdin("e"),
    :stdout("f"),
    :hidden_input("g"),
    :hidden_output("h"),
  ])

  expect found.inputs == ["tool", "a", "c", "e", "g"]
  expect found.outputs == ["b", "d", "f", "h"]
  expect found.words.join(" ") == "./tool -v a b @c '--out=d' < e > f"
}

test "a command keeps its spelling, and an output that it names twice is one file" {
  found = job([:word("gen"), :output("./x//a"), :output("x/a")])
  expect found.outputs == ["x/a"] and found.words == ["gen", "./x//a", "x/a"]
}

test "a program isn't mistaken for a prefix, a keyword or a variable" {
  program = each("@x", "-x", "+x", "time", "if", "A=b")
  expect job([:word(program), :hidden_output("a")]).words == ["'{program}'"]
}

test "a command begins with a program" {
  expect job([]) fails :no_program(_)
  expect job([:word(""), :output("a")]) fails :no_program(_)
  expect job([:stdout("a"), :word("true")]) fails :no_program(_)
  expect job([:input("tool"), :output("a")]) fails Problem.program_needs_folder(id, "tool")
}

test "a problem names its step and what's wrong" {
  expect job([:word("true")]) fails Problem.no_output(id)
  expect job([:word("cc"), :word(each("a\nb", "\0")), :output("a")]) fails :bad_word(_, _)
  expect job([:word("cc"), :joined_output("\n", "a")]) fails :bad_word(_, _)
  expect job([:word("cc"), :output("*.o")]) fails Problem.bad_path(id, "*.o", :has_wildcard)
  expect "{Problem.bad_path(id, "a/", :not_a_file)}"
    == "step 3 (demo) can't use the path \"a/\": it doesn't end with a file's name"
}

test "the shell reads back the words that were given" (texts: List<Text>) {
  words = (["run"] + texts).map(text => text.replace("\n", "n").replace("\0", "0"))
  found = job(words.map(word => Argument.word(word)) + [:hidden_output("a")])
  expect shlex.split(found.words.join(" ")) == words
}

test "a device can be read, but isn't an output" {
  expect job([:word("cc"), :stdout(each("/dev/null", "//dev/./fd/1"))]) fails :bad_path(
    _, _, :is_device,
  )
  expect job([:word("cc"), :stdin("/dev/null"), :output("/dev/shm/a")]).outputs == ["/dev/shm/a"]
}
