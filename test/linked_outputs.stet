// A step that makes a symbolic link has to run just when an input has changed, whatever happened to
// the file that the link leads to.

import makerules { Argument, Step }
import tasks
import ./support/project { Project, copy_step, list_files, script, with_project }

// The link's step reads `choice`. `prepare` has that name the file a, and `change` the file b.
table Choice | prepare: Str                             | change: Str {
  source     | "echo a > choice"                        | "echo b > choice"
  generated  | "echo a > choice.in"                     | "echo b > choice.in"
  one_of_two | "echo a > choice.in"                     | "echo b > choice.in"
  linked     | "echo a > real; ln -s real choice"       | "echo b > real"
  relinked   | "echo a > 1; echo b > 2; ln -s 1 choice" | "ln -sf 2 choice"
  chained    | "echo a > 1; echo b > 2; ln -s $PWD/1 mid; ln -s mid choice" | "ln -sf 2 mid"
}

// What then happens to the file a, which is generated.
const fates: List<Text> = [
  "true",
  "touch a",
  "touch a.in",
  "touch -t 209901010000 a",
  "rm a",
  "rm a; ln -s b.in a",
]

fn main() {
  with_project(edited_old_theme)
  for make in ["make -s", "make -s -j4"] {
    with_project(project => rebuilt_old_theme(project, make))
  }

  with_project(library_links)
  with_project(own_input)
  with_project(link_reads_its_folder)
  with_project(many_links)
  with_project(link_to_other_output)
  with_project(links_to_source)
  with_project(dates_of_links)
  _ = tasks.map(Choice.all, 4, choice => {
    for fate in fates {
      for link in ["l", "out/l"] {
        with_project(project => check_runs_when_due(project, choice, fate, link))
      }
    }
  })
}

fn logged_copy(from: Str, to: Str) -> Step {
  script("echo $2; cp $1 $2", [:input(from), :output(to)])
}

fn theme_steps() -> List<Step> {
  link = script(`echo theme.css; ln -s "$(cat choice)" theme.css`, [
    :hidden_input("choice"),
    :hidden_input("dark.css"),
    :hidden_input("light.css"),
    :hidden_output("theme.css"),
  ])

  [link, logged_copy("theme.css", "out/site.css")]
}

// Makes each change later than the one before.
fn change(project: Project, lines: [Text]) {
  for line in lines {
    project.wait_for_clock()
    _ = project.run(line)
  }

  project.wait_for_clock()
}

fn edited_old_theme(project: Project) {
  _ = project.generate(theme_steps())
  _ = project.run("echo dark > dark.css; echo light > light.css; echo dark.css > choice; make")
  change(project, ["echo light.css > choice", "echo darker > dark.css"])
  project.check("make -s; make -q; cat out/site.css", "theme.css\nout/site.css\nlight\n")
}

fn rebuilt_old_theme(project: Project, make: Str) {
  first = [logged_copy("dark.in", "dark.css"), logged_copy("dark.css", "out/dark.css")]
  _ = project.generate(first + theme_steps())
  _ = project.run("echo dark > dark.in; echo light > light.css; echo dark.css > choice; make")
  change(project, ["echo darker > dark.in", "echo light.css > choice"])
  project.check(
    "{make} > log; make -q; LC_ALL=C sort log; cat out/site.css",
    "dark.css\nout/dark.css\nout/site.css\ntheme.css\nlight\n",
  )
}

fn link_in_lib(file: Str, link: Str) -> Step {
  Step {
    name: "link",
    command: [
      :word("ln"),
      :word("-s"),
      :word(file),
      :output("lib/{link}"),
      :hidden_input("lib/{file}"),
    ],
  }
}

// A change has to pass along a chain of links, and run each step once.
fn library_links(project: Project) {
  compile = Step {
    name: "compile",
    command: [
      :word("cc"),
      :word("-shared"),
      :word("-fPIC"),
      :input("f.c"),
      :word("-o"),
      :output("lib/libf.so.1.0"),
    ],
  }

  _ = project.generate([
    compile,
    link_in_lib("libf.so.1.0", "libf.so.1"),
    link_in_lib("libf.so.1", "libf.so"),
    copy_step("lib/libf.so", "ship"),
  ])

  _ = project.run("echo 'int f = 1;' > f.c; make; cp ship before")
  change(project, ["echo 'int f = 2;' > f.c"])
  project.check("make -j4 | sed 's/.* //'", "lib/libf.so.1.0\nlib/libf.so.1\nlib/libf.so\nship\n")
  project.check("make -q; cmp ship lib/libf.so.1.0; cmp -s ship before || echo $?", "1\n")
  project.check("rm before; make -s clean; {list_files}", ".\n./Makefile\n./f.c\n")
}

// The link is a source, by another path to its folder.
fn own_input(project: Project) {
  copy_link = script("cp -P $1 $3", [:input("src/a"), :input("made"), :output("out/a")])
  _ = project.generate([logged_copy("s", "made"), copy_link])
  _ = project.run("mkdir src; touch s real; make made; ln -s ../real src/a; ln -s src out")
  change(project, ["touch s"])
  project.check_fails("make", "out/a: this is its step's own input, src/a\n")
  project.check("readlink src/a", "../real\n")
}

// Removing the flag changes the folder, which mustn't make the step due again.
fn link_reads_its_folder(project: Project) {
  _ = project.generate([script("ln -s . $2", [:input(project.absolute("out")), :output("out/l")])])
  project.check("mkdir out; for _ in $(seq 20); do rm -f out/l; make -s; make -q; done", "")
}

// Links that weren't made by this makefile count too, and are compared in a few batches.
fn many_links(project: Project) {
  _ = project.generate(List.filled_by(2_000, at => script("echo $2; ln -s ../$1 $2", [
    :input("src/{at}"),
    :output("out/{at}"),
  ])))

  _ = project.run("mkdir src out; seq -f src/%g 0 1999 | xargs touch; cd out; ln -s ../src/* .")
  project.check_few_calls("make -s", "find", 40)
  change(project, ["touch src/7 src/1999"])
  project.check("make -s; make -q", "out/7\nout/1999\n")
}

fn steps_for(choice: Choice, link: Str) -> List<Step> {
  var steps: List<Step> = [
    logged_copy("a.in", "a"),
    logged_copy("b.in", "b"),
    script(`echo link; ln -s "$PWD/$(cat $1)" $2`, [:input("choice"), :output(link)]),
    script("echo read; cp $1 $2", [:input(link), :output("result")]),
  ]

  files: List<Argument> = [:input("choice.in"), :output("choice")]
  if choice is :generated { steps.push(script("cp $1 $2", files)) }
  if choice is :one_of_two {
    steps.push(script("cp $1 $2", files + [:stdout("choice.log")]))
  }

  steps
}

// The file a is made first, so that make sees its new date when it looks at the link.
fn check_runs_when_due(project: Project, choice: Choice, fate: Str, link: Str) {
  label = "# {choice}, {fate}"
  _ = project.generate(steps_for(choice, link))
  _ = project.run("echo a > a.in; echo b > b.in; {choice.prepare}; make a b result")

  // The file's fate is no reason to run the link's step, though it may be one to run its reader.
  change(project, [fate])
  project.check(
    "make -s a b result > log 2>&1; grep -c link log || true; cmp a result {label}",
    "0\n",
  )

  change(project, [choice.change, fate])
  project.check("make -n a b result 2>&1 | grep -c 'echo link' {label}", "1\n")
  project.check("make -q {link} 2> /dev/null || echo $? {label}", "1\n")
  project.check(
    "make -s a b result > log 2>&1; make -q result; grep -x -e link -e read log; cat result {label}",
    "link\nread\nb\n",
  )
}

// A link has its file's date, so touching that late in the build would leave the reader behind.
fn link_to_other_output(project: Project) {
  library = script(`touch "$1"; ln -s a.so.1 "$2"; touch "$3"; sleep 0.05`, [
    :output("a.h"),
    :output("lib/a.so"),
    :output("lib/a.so.1"),
  ])

  app = script(`echo link; cp "$1" "$2"; sleep 0.05`, [:input("lib/a.so"), :output("app")])
  _ = project.generate([app, library])
  project.check("make -s; make -s", "link\n")
}

// If a source were touched through its link, it would be newer than the marker after every build.
fn links_to_source(project: Project) {
  link = script(`ln -s "$1" a; ln -s "$1" b`, [
    :input("source"),
    :hidden_output("a"),
    :hidden_output("b"),
  ])
  _ = project.generate([link, copy_step("b", "x")])
  _ = project.run("echo 1 > source; touch then")
  project.age()
  project.check("make -s; make -q; cat x; find source -newer then", "1\n")
}

// A link is up to date once it's made, even if it leads to an older file or to none.
fn dates_of_links(project: Project) {
  _ = project.generate([
    script("ln -s old a", [:input("old"), :input("new"), :hidden_output("a")]),
    script("ln -s nowhere b", [:input("new"), :hidden_output("b")]),
    script("ln -s old c; ln -s nowhere d", [:hidden_output("c"), :hidden_output("d")]),
  ])

  _ = project.run("echo 1 > old; touch -t 199001010000 old; touch new")
  project.check("make -s; make -q; cat a c; readlink b d", "1\n1\nnowhere\nnowhere\n")
  project.age()
  project.check("touch new; rm c; make -s; make -q; cat a c", "1\n1\n")
}
