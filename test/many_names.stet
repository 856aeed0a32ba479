// Make has to work on the usual 8 MB stack when the lists name 400,000 different files in all.

import makerules { Argument }
import tasks
import ./support/project { Project, script, with_project }

const make = "ulimit -s 8192; make -s"

// What else is true of the names, when they're all in one list.
type Kind = plain | gone | with_awaited_file | inputs

fn main() {
  with_project(asset_packs)
  _ = tasks.map(Kind.all, 4, kind => with_project(project => one_list(project, kind)))
}

fn asset_packs(project: Project) {
  _ = project.generate(List.filled_by(400, at => script(`echo $2; echo "$2:" $1/* > $3; : > $2`, [
    :input("assets/{at}"),
    :output("out/{at}.pak"),
    :dependency_list("out/{at}.d"),
  ])))

  // The folders share their files, apart from the last, since creating them all would be slow.
  _ = project.run(
    "mkdir -p assets/0 assets/399; cd assets; seq -f 0/%g 1000 | xargs touch; cp 0/* 399"
  )
  _ = project.run("cd assets; for at in $(seq 398); do ln -s 0 $at; done")
  project.check("{make} -j4 | wc -l; {make}", "400\n")
  project.wait_for_clock()
  project.check("touch assets/399/500; {make}", "out/399.pak\n")
}

fn one_list(project: Project, kind: Kind) {
  names = List.filled_by(400_000, at => "in/{at / 1000}/{at % 1000}")
  project.write("given", "x: {names.join(" ")} gen/v.h\n")
  files: List<Argument> = match kind {
    :plain | :gone => [:hidden_input("gen/v.h")]
    :with_awaited_file => [:awaited("gen/v.h")]
    :inputs => names.map(name => Argument.hidden_input(name)) + [:hidden_input("gen/v.h")]
  }

  _ = project.generate([
    script("echo ran; cp given $1", [Argument.dependency_list("x.d")] + files),
    script("cp $1 $2", [:input("v.in"), :output("gen/v.h")]),
  ])

  _ = project.run("mkdir -p in/0; touch v.in; cd in; seq -f 0/%g 0 999 | xargs touch")
  if kind is :gone {
    project.check("{make}; {make}", "ran\nran\n")
    return
  }

  _ = project.run("cd in; for at in $(seq 398); do ln -s 0 $at; done; cp -R 0 399")
  project.check("{make}; {make}", "ran\n")
  project.wait_for_clock()
  changed = if kind is :with_awaited_file { "v.in" } else { "in/399/999" }
  project.check("touch {changed}; {make}", "ran\n")
}
