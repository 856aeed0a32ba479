// However a command writes its output, and whatever date it gives it, make has to leave the
// output's reader with the latest contents, run each step once, and leave the sources' dates alone.

import makerules { Argument, Step }
import tasks
import ./support/project { Project, Shape, script, shapes, with_project }

// Shell lines that give the output $out the contents of the source $from.
const writers: List<Text> = [
  `cp "$from" "$out"`,
  `cp "$from" "$out"; chmod a-w "$out"`,
  `ln -s "../$from" "$out"`,
]

// These share a source's date, so they can't be given another. The last is a symbolic link too.
const hard_linkers: List<Text> = [`ln "$from" "$out"`, `ln -P "$from.link" "$out"`]

// Shell lines that change the output's date afterward.
const datings: List<Text> = [
  "true",
  `touch -ht 199001010000 "$out"`,
  `touch -ht 199001010000 "$out" "${out%/*}"`,
  `touch -ht 209901010000 "$out"`,
]

fn main() {
  commands = writers.flat_map(writer => datings.map(dating => "{writer}; {dating}")) + hard_linkers
  _ = tasks.map(commands, 4, command => {
    for shape in shapes { with_project(project => check(project, command, shape)) }
  })
}

// One step passes on the source that the file `choice` names, and the other reads that.
fn steps_for(stem: Str, command: Str, shape: Shape) -> List<Step> {
  output = "out/{stem}"
  var files: List<Argument> = [:output(output), :input("choice")]
  for source in ["1", "2"] { files.push(:hidden_input(source)) }
  if shape.has_marker { files.push(:stdout("{stem}.log")) }
  [
    script("echo write >> log; out=$1; from=$(cat $2); {command}", files),
    script("echo read >> log; cat $1 > $2", [:input(output), :output("{stem}.result")]),
  ]
}

fn check(project: Project, command: Str, shape: Shape) {
  stems: List<Text> = if shape.is_pattern { ["a", "b"] } else { ["a"] }
  text = project.generate(stems.flat_map(stem => steps_for(stem, command, shape)))
  if text.count("echo write") != 1 { panic("the writers should have one rule") }

  _ = project.run(`for n in 1 2; do echo $n > $n; ln -s "$PWD/$n" $n.link; done; touch then`)
  project.age()
  runs = "read\n".repeat(stems.size) + "write\n".repeat(stems.size)
  for choice in 1..=2 {
    project.wait_for_clock()
    printed = project.run("echo {choice} > choice; : > log; make -s -j2")
    is_right = project.run("cat *.result") == "{choice}\n".repeat(stems.size)
      and project.run("sort log") == runs
      and project.attempt("make -q").code == 0
      and project.run("find 1 2 *.link -newer then") == ""
    if not is_right {
      panic("build {choice} went wrong with {command} and {shape}: {printed}")
    }
  }
}
