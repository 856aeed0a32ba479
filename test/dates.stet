// However a command writes its output, and whatever date it gives it, make has to leave the
// output's reader with the latest contents, run each step once, and leave the sources' dates alone.

import makerules { Argument, Step }
import tasks
import ./support/project { Project, Shape, copy_step, script, shapes, with_project }

// Shell lines that give the output $out the contents of the source $from.
const writers: List<Text> = [
  `cp "$from" "$out"`,
  `cp "$from" "$out"; chmod a-w "$out"`,
  `ln -s "../$from" "$out"`,
]

// These share a source's date, so they can't be given another. The last is a symbolic link too.
const hard_linkers: List<Text> = [`ln "$from" "$out"`, `ln -P "$from.link" "$out"`]

// Shell lines that change the output's date afterward.
const datings: List<Text> = [
  "true",
  `touch -ht 199001010000 "$out"`,
  `touch -ht 199001010000 "$out" "${out%/*}"`,
  `touch -ht 209901010000 "$out"`,
]

fn main() {
  with_project(old_dates)
  with_project(old_date_of_only_output)
  with_project(archive_with_folder)
  with_project(hard_links)

  commands = writers.flat_map(writer => datings.map(dating => "{writer}; {dating}")) + hard_linkers
  _ = tasks.map(commands, 4, command => {
    for shape in shapes { with_project(project => check(project, command, shape)) }
  })
}

// One step passes on the source that the file `choice` names, and the other reads that.
fn steps_for(stem: Str, command: Str, shape: Shape) -> List<Step> {
  output = "out/{stem}"
  var files: List<Argument> = [:output(output), :input("choice")]
  for source in ["1", "2"] { files.push(:hidden_input(source)) }
  if shape.has_marker { files.push(:stdout("{stem}.log")) }
  [
    script("echo write >> log; out=$1; from=$(cat $2); {command}", files),
    script("echo read >> log; cat $1 > $2", [:input(output), :output("{stem}.result")]),
  ]
}

fn check(project: Project, command: Str, shape: Shape) {
  stems: List<Text> = if shape.is_pattern { ["a", "b"] } else { ["a"] }
  text = project.generate(stems.flat_map(stem => steps_for(stem, command, shape)))
  if text.count("echo write") != 1 { panic("the writers should have one rule") }

  _ = project.run(`for n in 1 2; do echo $n > $n; ln -s "$PWD/$n" $n.link; done; touch then`)
  project.age()
  runs = "read\n".repeat(stems.size) + "write\n".repeat(stems.size)
  for choice in 1..=2 {
    project.wait_for_clock()
    printed = project.run("echo {choice} > choice; : > log; make -s -j2")
    is_right = project.run("cat *.result") == "{choice}\n".repeat(stems.size)
      and project.run("sort log") == runs
      and project.attempt("make -q").code == 0
      and project.run("find 1 2 *.link -newer then") == ""
    if not is_right {
      panic("build {choice} went wrong with {command} and {shape}: {printed}")
    }
  }
}

fn old_dates(project: Project) {
  unpack = script(`cp "$1" a; cp "$1" b; touch -t 199001010000 a b`, [
    :input("archive"),
    :hidden_output("a"),
    :hidden_output("b"),
  ])

  _ = project.generate([unpack, copy_step("b", "x")])
  project.check("echo 1 > archive; make -s; make -q; cat x", "1\n")
  project.age()
  project.check("echo 2 > archive; make -s; make -q; cat x", "2\n")
}

fn old_date_of_only_output(project: Project) {
  _ = project.generate([
    script(`cp "$1" "$2"; touch -t 199001010000 "./$2"`, [:input("archive"), :output("-")]),
    script(`cp ./- x`, [:hidden_input("-"), :hidden_output("x")]),
    script(`ln "$1" "$2"`, [:input("archive"), :output("hard")]),
  ])

  notice = "hard: making this hard link a copy, with a date of its own\n"
  project.check("echo 1 > archive; make -s; make -q; cat x", "{notice}1\n")
  project.age()

  // The hard link's source isn't touched.
  project.check(
    "echo 2 > archive; touch -t 201001010000 archive then; make -s; make -q; cat x; find archive -newer then",
    "{notice}2\n",
  )
}

// Tar gives the output's folder an old date too.
fn archive_with_folder(project: Project) {
  unpack = Step {
    name: "unpack",
    command: [:word("tar"), :word("xf"), :input("lib.tar"), :hidden_output("lib/a")],
  }

  _ = project.generate([unpack, copy_step("lib/a", "x")])
  pack = "touch -t 199001010000 in/lib in/lib/a; tar cf lib.tar -C in lib"
  for version in 1..=2 {
    project.wait_for_clock()
    _ = project.run("mkdir -p in/lib; echo {version} > in/lib/a; {pack}")
    project.check("make -s; cat x", "{version}\n")
    project.check("make -q", "")
  }
}

// Touching a hard link would touch its source too.
fn hard_links(project: Project) {
  link = script(`ln "$1" "$2"; ln "$1" "$3"`, [:input("source"), :output("a"), :output("b")])
  _ = project.generate([link])
  _ = project.run("echo 1 > source; chmod +x source; touch then")
  project.age()
  _ = project.run("make -s")
  project.check("find source -newer then; make -q; test -x a; cat a b", "1\n1\n")
  project.check("make -s clean; ls -A", "Makefile\nsource\nthen\n")
}
