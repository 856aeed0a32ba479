// Asking make what it would do mustn't run a step's command, whatever its words and paths are.

import makerules { Step }
import ./support/project { Project, copy_step, list_files, with_project }

fn main() { with_project(mentions_of_make) }

fn mentions_of_make(project: Project) {
  replace = Step {
    name: "replace",
    command: [:word("sed"), :word("s/@MAKE@/$(MAKE)/"), :input("in"), :stdout("out/o")],
  }

  _ = project.generate([replace, copy_step("in", `${MAKE}.txt`)])
  before = project.run("echo @MAKE@ > in; {list_files}")
  project.check(
    "make -n > log; grep -E '^(sed|cp) ' log | sort; rm log",
    `cp in '${MAKE}.txt'` + "\nsed 's/@MAKE@/$(MAKE)/' in > out/o\n",
  )
  project.check(list_files, before)
  project.check(`make -s; cat out/o '${MAKE}.txt'`, "$(MAKE)\n@MAKE@\n")
}
