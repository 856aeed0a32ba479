// Make has to work on the usual 8 MB stack when the lists name 400,000 different files in all.

import ./support/project { Project, script, with_project }

const make = "ulimit -s 8192; make -s"

fn main() { with_project(asset_packs) }

fn asset_packs(project: Project) {
  _ = project.generate(List.filled_by(400, at => script(`echo $2; echo "$2:" $1/* > $3; : > $2`, [
    :input("assets/{at}"),
    :output("out/{at}.pak"),
    :dependency_list("out/{at}.d"),
  ])))

  // The folders share their files, apart from the last, since creating them all would be slow.
  _ = project.run(
    "mkdir -p assets/0 assets/399; cd assets; seq -f 0/%g 1000 | xargs touch; cp 0/* 399"
  )
  _ = project.run("cd assets; for at in $(seq 398); do ln -s 0 $at; done")
  project.check("{make} -j4 | wc -l; {make}", "400\n")
  project.wait_for_clock()
  project.check("touch assets/399/500; {make}", "out/399.pak\n")
}
