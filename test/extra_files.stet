// Cleaning has to remove the extra files, and building has to leave them alone.

import makerules { Options, Step }
import ./support/project { Project, copy_step, list_files, snapshot, with_project }

fn main() {
  with_project(coverage)
  with_project(log_in_folders)
  with_project(shell_characters)
  with_project(link_and_folder)
  with_project(other_links)
  with_project(no_steps)
  with_project(many_files)
}

// What `list_files` prints after `set_up`.
const fresh = ".\n./Makefile\n./src\n./src/a.txt\n"

fn set_up(project: Project, extra_files: List<Text>, clean_target: Str = "clean") {
  _ = project.generate([copy_step("src/a.txt", "out/b.txt")], Options { clean_target, extra_files })
  _ = project.run("mkdir src; echo a > src/a.txt")
}

fn compile(stem: Str) -> Step {
  Step {
    name: "compile {stem}",
    command: [
      :word("cc"),
      :word("--coverage"),
      :word("-c"),
      :input("src/{stem}.c"),
      :word("-o"),
      :output("out/{stem}.o"),
      :hidden_output("out/{stem}.gcno"),
    ],
  }
}

const link = Step {
  name: "link",
  command: [
    :word("cc"),
    :word("--coverage"),
    :input("out/a.o"),
    :input("out/b.o"),
    :word("-o"),
    :output("app"),
  ],
}

fn coverage(project: Project) {
  options = Options { extra_files: ["out/a.gcda", "out/b.gcda"] }
  text = project.generate([compile("a"), compile("b"), link], options)
  if text.count("\tcc --coverage -c") != 1 { panic("the compile steps should have one rule") }

  _ = project.run("mkdir src")
  project.write("src/a.c", "int b(void); int main(void) \{ return b(); }\n")
  project.write("src/b.c", "int b(void) \{ return 0; }\n")
  project.check("make -s; ./app; make -q; ls out/*.gcda", "out/a.gcda\nout/b.gcda\n")
  project.check("make -s clean; {list_files}", ".\n./Makefile\n./src\n./src/a.c\n./src/b.c\n")
}

fn log_in_folders(project: Project) {
  log = "logs/run/last.log"
  set_up(project, [log])
  project.check("make -s clean; make -s; test ! -e logs", "")

  write_log = "mkdir -p logs/run; echo mine > {log}"
  state = "{snapshot(log)}; cat {log}"
  before = project.run("{write_log}; {state}")
  project.check("make -q; make -sB; {state}", before)
  project.check("make -s clean; {list_files}", fresh)
  project.check("{write_log}; touch logs/keep.txt; make -s clean; ls -A logs", "keep.txt\n")
}

fn shell_characters(project: Project) {
  files: List<Text> = ["a b", "-rf", "c#d", "e%f", "it's", "$(shell touch bad).log"]
  set_up(project, files)
  for file in files { project.write(file, "") }
  project.check("touch a b; make -s clean; LC_ALL=C ls -A", "Makefile\na\nb\nsrc\n")
}

fn link_and_folder(project: Project) {
  set_up(project, ["latest", "cache", "core"])
  _ = project.run("echo mine > notes.txt; ln -s notes.txt latest; mkdir cache; touch core; make")
  project.check_fails("make -s clean", "cache")
  project.check("LC_ALL=C ls -A; cat notes.txt", "Makefile\ncache\nnotes.txt\nsrc\nmine\n")
}

fn other_links(project: Project) {
  set_up(project, ["folder", "broken", "a.txt"])
  _ = project.run("ln -s src folder; ln -s nowhere broken; ln -s src/a.txt a.txt")
  project.check("make -s clean; {list_files}", fresh)
}

// The folders outside the project stay, as an output's would.
fn no_steps(project: Project) {
  _ = project.generate([], Options {
    extra_files: ["all", "clean", "../up/a", project.absolute("far/b")],
  })

  _ = project.run("mkdir work up far; mv Makefile work; touch work/all work/clean up/a far/b")
  project.check(
    "make -sC work all clean; {list_files}",
    ".\n./far\n./up\n./work\n./work/Makefile\n",
  )
}

fn many_files(project: Project) {
  set_up(project, List.filled_by(20_000, at => "out/coverage/{at}.gcda"), "tidy")
  _ = project.run("make; mkdir out/coverage; seq -f out/coverage/%g.gcda 0 19999 | xargs touch")
  project.check("timeout 10 make tidy > /dev/null; {list_files}", fresh)
}
