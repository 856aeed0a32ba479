// Builds 5,000 steps that each list 50 out of 1,000 headers.

import random
import ./support/project { Project, changing_nothing, script, with_project }

const size = 5_000

fn main() { with_project(check) }

fn check(project: Project) {
  _ = project.run("mkdir src include; cd include; seq -f %g.h 0 999 | xargs touch")
  var rng = random.new(1), headers = List.filled_by(1_000, at => "include/{at}.h"), users = ""
  for index in 0..size {
    rng.shuffle(edit headers)
    project.write("src/{index}.c", "out/{index}.o: {headers[..50].join(" \\\n ")}\n")
    if headers[..50].has("include/7.h") { users.add("out/{index}.o\n") }
  }

  _ = project.generate(List.filled_by(size, index => script("cp $1 $3; : > $2; echo $2", [
    :input("src/{index}.c"),
    :output("out/{index}.o"),
    :dependency_list("out/{index}.d"),
  ])))

  project.check("make -s -j4 | wc -l", "{size}\n")
  seconds = List.filled_by(5, _ => idle_seconds(project)).sorted()[0]
  if seconds >= 2.0 { panic("a make with nothing to do took {seconds} s") }

  // The lists are read in a few batches.
  project.check_few_calls("make -s", "awk", 20)

  _ = project.run("touch include/7.h")
  project.check(changing_nothing("make -n > /dev/null; make -q || echo $?"), "1\n")
  project.check("make -s; make -q", users)
}

// This is the processor's time for make and its children, since other scripts run at the same time.
fn idle_seconds(project: Project) -> F64 {
  [_, children] = project.run("make -s; times").lines() else panic("make had something to do")
  children.words()
    .map(time => {
      (minutes, some(seconds)) = time.trim_suffix("s").cut('m') else panic("times printed {time}")
      (minutes.to_float() else panic("no minutes")) * 60.0
        + (seconds.to_float() else panic("no seconds"))
    })
    .sum()
}
