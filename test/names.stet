// Puts every punctuation mark in every part of a name or a word, and checks what the real make
// does.

import makerules { Argument, Options, Step }
import shlex
import tasks
import ./support/odd_names
import ./support/project { Project, list_files, script, with_project }

fn main() {
  with_project(project => check_words(project, odd_names.texts()))
  with_project(check_programs)
  with_project(check_makefile_words)
  with_project(check_space_and_percent)

  _ = tasks.map(
    odd_names.pairs(),
    4,
    ((first, second)) => with_project(project => check_names(project, first, second)),
  )
}

// The names are used in turn as sources, as only outputs, as one of several outputs and as hidden
// outputs, which can become a pattern whatever quotes they need.
fn check_names(project: Project, first: Str, second: Str) {
  files = "{shlex.quote("./{first}")} {shlex.quote("./{second}")}"
  collect =
    script(`cat "./$1" "./$2" > result`, [:input(first), :input(second), :hidden_output("result")])
  _ = project.generate([
    collect,
    copy_step(first, "out/{first}"),
    copy_step(second, "out/{second}"),
  ])
  _ = project.run(`for file in ` + files + `; do mkdir -p "${file%/*}"; echo 1 > "$file"; done`)
  project.check("make -s; make -q; cat result; cd out; cat {files}", "1\n1\n1\n1\n")
  project.age()
  project.check("echo 2 | tee {files}; make -s; cat result; cd out; cat {files}", "2\n2\n2\n2\n2\n")
  project.check(
    "make -s clean; cat {files}; mkdir in; mv ./* .[!.]* in 2>/dev/null || true",
    "2\n2\n",
  )

  singles = [copy_step("in/{first}", first), copy_step("in/{second}", second)]
  pairs = [pair_step(first), pair_step(second)]
  hidden = [hidden_step(first, [first, second]), hidden_step(second, [first, second])]
  for makers in [singles, pairs, hidden] {
    _ = project.generate([copy collect] + makers)
    project.check("make -s; make -q; cat result", "2\n2\n")
    project.check("rm {files}; make -s; make -q; cat {files}", "2\n2\n")

    // A link to a folder passes for an output, and a folder doesn't.
    one = shlex.quote("./{first}")
    _ = project.run("rm {one}; ln -s \"$PWD/in\" {one}")
    project.age()
    project.check("make -q; rm {one}; mkdir {one}", "")
    project.check_fails("make -s", "] Error 1")
    project.check("rmdir {one}; make -s clean; ls -A", "Makefile\nin\n")
  }

  // Each is its step's own input, if `same` is a link to the project's folder.
  _ = project.generate([first, second].map(file => copy_step("same/{file}", file)))
  _ = project.run("mkdir own; cd own; cp -R ../in/. .; cp ../Makefile .; ln -s . same")
  for make in ["make -B", "make clean"] {
    project.check_fails("cd own; {make}", "{first}: this is its step's own input, same/{first}\n")
    project.check("cd own; cat {files}", "2\n2\n")
  }

  _ = project.run("rm -r own")

  // Only their flags show that these steps failed.
  _ = project.generate([first, second].map(file => script(`ln -s . "./$1"; false`, [
    :output(file),
  ])))
  for _ in 0..2 { project.check("make -sk 2>&1 | grep -c '] Error 1'", "2\n") }
  project.check("make -si > /dev/null 2>&1; make -sk 2>&1 | grep -c '] Error 1'", "2\n")
  project.check("make -s clean; ls -A", "Makefile\nin\n")
}

fn copy_step(from: Str, to: Str) -> Step { script(`cp "./$1" "./$2"`, [:input(from), :output(to)]) }

fn pair_step(file: Str) -> Step {
  script(`cp "./$1" "./$2"; touch "./$3"`, [
    :input("in/{file}"),
    :output(file),
    :output("{file}.2"),
  ])
}

// Its command is the same for each of the files, and writes the first of them that's missing.
fn hidden_step(file: Str, all: [Str]) -> Step {
  write = `for f; do test -e "./$f" || { echo 2 > "./$f"; break; }; done`
  script(write, all.map(each => Argument.word(each)) + [:hidden_output(file)])
}

// Make runs a simple command by itself, and passes one with a redirection to the shell.
fn check_words(project: Project, odd: [Text]) {
  words = odd + ["", "\t", "\r", "\\\\", "\\'", "$$", "a\\ b", "`false`"]
  arguments = words.map(word => Argument.word(word))
  _ = project.generate([
    script(`printf '%s\n' "$@" > direct`, arguments + [:hidden_output("direct")]),
    script(`printf '%s\n' "$@"`, arguments + [:stdout("shell")]),
  ])

  expected = words.join("\n") + "\n"
  project.check("make -s; cat direct shell", expected + expected)
}

fn check_programs(project: Project) {
  for program in ["@x", "-x", "+x", "if", "time", "A=b", "a b", "#x", "!"] {
    _ = project.generate([
      Step { name: "direct", command: [:word(program), :word("one"), :hidden_output("one")] },
      Step {
        name: "shell",
        command: [:word(program), :word("two"), :stdin("/dev/null"), :hidden_output("two")],
      },
    ])

    _ = project.run(
      `printf '#!/bin/sh\necho "$@"; touch "$1"' > tool; chmod +x tool; mv tool ./`
        + shlex.quote(program)
    )
    project.check(`rm -f one two; PATH="$PWD:$PATH" make -s`, "one\ntwo\n")
  }
}

// These words are also the makefile's own calls and variables.
fn check_makefile_words(project: Project) {
  words: List<Text> = ["$(call stale_links,x)", "$(refuse_own_inputs)", "$(char_equals)"]
  start: List<Argument> = [:word("printf"), :word(`%s\n`), :stdout("o")]
  _ = project.generate([
    Step { name: "print", command: start + words.map(word => Argument.word(word)) },
  ])
  project.check("make -s; make -q; cat o", words.join("\n") + "\n")
}

// Links, lists and cleaning all have make handle these names as single words.
fn check_space_and_percent(project: Project) {
  steps = [
    Step { name: "copy", command: [:word("cp"), :input("in/5% a"), :output("out/5% a")] },
    Step {
      name: "link",
      command: [
        :word("ln"),
        :word("-s"),
        :word("5% a"),
        :output("out/5% l"),
        :hidden_input("out/5% a"),
      ],
    },
    Step { name: "list", command: [:word("cp"), :input("given"), :dependency_list("out/5% d")] },
  ]

  _ = project.generate(steps, Options { extra_files: ["logs/5% a"] })
  project.write("given", `x: 5%\ h` + "\n")
  _ = project.run("mkdir in logs; touch 'in/5% a' '5% h' 'logs/5% a'; make")
  project.wait_for_clock()
  project.check("touch 'in/5% a'; make", "cp 'in/5% a' 'out/5% a'\nln -s '5% a' 'out/5% l'\n")
  project.wait_for_clock()
  project.check("touch '5% h'; make", "cp given 'out/5% d'\n")
  project.check("make -s clean; {list_files}", ".\n./5% h\n./Makefile\n./given\n./in\n./in/5% a\n")
}
