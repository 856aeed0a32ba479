# makerules
This Stet package writes makefiles, for a project generator that mustn't miss a dependency. You describe each step of a build as a command, and mark which of its arguments are inputs and which are outputs. The package works out what depends on what, and returns a makefile that creates the folders it needs, runs the steps in order and has a `clean` target. If two steps write the same file, or some steps wait on each other, it tells you that instead.

The package only returns data and text, and never touches a disk. The makefile is for GNU make with a POSIX shell, and is tested with make 4.3.

## From steps to a built program
This example builds a C program from two sources. Start beside this package's folder, which is called makerules here. Create a Stet program, and add the package to it:

```sh
stet new hello tool empty
cd hello
stet add ../makerules local/makerules
```

Write the two C files:

```sh
echo 'void greet(void); int main(void) { greet(); }' > main.c
printf '#include <stdio.h>\nvoid greet(void) { puts("Hello!"); }\n' > greet.c
```

Replace src/main.stet with this program, which describes the three steps and prints their makefile:

```stet
import io
import local/makerules { Step }

fn compile(stem: Str) -> Step {
  Step {
    name: "compile {stem}",
    command: [:word("cc"), :word("-c"), :input("{stem}.c"), :word("-o"), :output("obj/{stem}.o")],
  }
}

fn main() {
  link = Step {
    name: "link",
    command: [:word("cc"), :input("obj/main.o"), :input("obj/greet.o"), :word("-o"), :output("app")],
  }

  io.write_stdout(makerules.plan([link, compile("main"), compile("greet")]).text())
}
```

Save the makefile, build the program and run it:

```sh
stet run > Makefile
make
./app
```

Make prints each command, and the last line comes from the program:

```text
cc -c main.c -o obj/main.o
cc -c greet.c -o obj/greet.o
cc obj/main.o obj/greet.o -o app
Hello!
```

The steps could have been in any order, and none of them had to create the folder obj. If you now edit greet.c, `make` compiles just that file and links again. `make clean` removes app and obj. You needn't read the makefile, most of which is there to cope with steps that fail and with odd file names.

The folder demo/ has a larger C project, with generated sources and with headers that the compiler finds. To build it, run these commands in this package's folder:

    stet run demo/main.stet > demo/Makefile
    make -C demo && demo/build/squares

## What you can rely on
The rules that `plan` works out are proved. No file has two producers, no steps wait on each other, every input that a command mentions is a prerequisite of its rule, and expanding the pattern rules gives exactly the original commands.

Turning those rules into the makefile's text is only tested, and so is everything that make then does. The tests run the real make on builds that are edited, broken and killed.

The last three sections say exactly [what's proved](#whats-proved), what's checked as it runs and what's only tested. Read the [limits](#limits) too, since there are a few ways to get a stale build or to lose a file.

## Steps
A command begins with its program, which is a `:word`, or an `:input` such as `./tool` if the build should depend on it. A step may have at most one `:stdin` and one `:stdout`. Every step needs an output, so one that only runs the tests can send its standard output to a log.

| Argument | In the command | The file is |
|-|-|-|
| `:word(text)` | `text` | |
| `:input(path)`, `:output(path)` | `path` | read, written |
| `:joined_input(prefix, path)`, `:joined_output(prefix, path)` | one word, such as `--out=a.c` | read, written |
| `:stdin(path)`, `:stdout(path)` | `< path`, `> path` | read, written |
| `:hidden_input(path)`, `:hidden_output(path)` | nothing, as for a header | read, written |
| `:dependency_list(path)`, `:joined_dependency_list(prefix, path)`, `:hidden_dependency_list(path)` | as for an output | written, and lists the files that were read |
| `:awaited(path)` | nothing | made first, and perhaps read |

The program gets each word exactly as you wrote it, so `$(CC)`, `$(MAKE)`, `*` and `&&` are just characters. For a pipeline, run `sh -c` and pass it the files as arguments. A file that's only named in a `:word` isn't a dependency. Files are told apart by how their paths are spelled, though `./a//b` is the same as `a/b`.

### Outputs
An output is a file or a symbolic link. It's removed just before its step runs, so a command can't add to what it wrote last time, and one that fails leaves no older output behind. If the command doesn't write it, or a folder is there, make fails and names it. The folder is left for you to remove. A hard link has no date of its own, so make replaces it by a copy and says so. A symbolic link is made again when one of its step's inputs changes, and its readers also run when the file that it leads to does.

An output is its step's *own input* if the two paths end in the same file name and their folders are the same folder on disk, as with `cp src/a out/a` when `out` is a link to `src`. Make never removes such a file. It names both paths and stops without running the command, and `make clean` removes everything else and then fails. An output that's only a link to its input is fine.

### Steps that don't finish
From when a step begins until it succeeds, a hidden *flag* such as `out/.a.o.unfinished&` stands beside each of its outputs. So a step that failed or was killed, even by SIGKILL, runs again whatever it left, and then so do its readers. If the command deleted its flags before it failed, as `rm -rf out` would, they're put back. That all holds under a new makefile too, for whichever step now writes the output. Cleaning removes flags.

## Dependency lists
You needn't know which headers a source includes. Have the compiler write a list of them, and mark that file:

```stet
fn compile(stem: Str) -> Step {
  Step {
    name: "compile {stem}",
    command: [
      :word("cc"), :word("-Igen"), :word("-MMD"), :word("-MF"), :dependency_list("out/{stem}.d"),
      :word("-c"), :input("src/{stem}.c"), :word("-o"), :output("out/{stem}.o"),
      :awaited("gen/v.h"),
    ],
  }
}
```

A step may have one list, which counts as an output. The step runs again when a file in its latest list changes or is gone, with no need for a new makefile. Its own outputs are ignored there.

There's no list before the first build, so *await* each generated header that the step might include. An awaited file has to exist or be built, is brought up to date first, and counts for cycles. But a change to it only reruns the step if the list has a path that ends in the same file name. Only a step with a list can await a file, and one that's also an input is just an input.

If a list names another step's output that its own step neither awaits nor has as an input, the build only worked by luck, and the step fails:

    out/a.d: another step makes gen/v.h, so it has to be awaited or be an input

A list is empty, or has targets, a colon followed by a space or the line's end, and names separated by spaces. A backslash at a line's end continues the line, and `\ `, `\#` and `$$` stand for a space, `#` and `$`. The targets and any later lines are ignored. A name can be any path that a step may use, and may have `..` inside it. With another form, or a name that make can't watch, the step fails and names the list.

A list is only data, and make never includes it. The makefile reads lists with `awk`, hundreds to a process.

## Extra files
Some files are written by no step, such as those that a program built with `--coverage` leaves when it's run. To have cleaning remove them too, list them in `Options`:

```stet
options = makerules.Options { extra_files: ["out/a.gcda", "out/b.gcda"] }
text = makerules.plan(steps, options).text()
```

Each is a single path, and never a wildcard. Cleaning treats it as it does an output: one that isn't there is no error, a symbolic link is removed and not followed, and the folders in its path go if they're then empty. If a folder is at the path, it stays, and cleaning removes all else and then fails. Being an extra file makes no difference to building. A file that's given twice, or that's also an output, counts once.

`plan` refuses a path that an output couldn't have. It also refuses a *source*, which is a file that a step reads or awaits and no step writes. If an extra file has a source's file name, and their folders are the same folder on disk, `make clean` names both paths, removes everything else and then fails.

## The result
`plan(steps, options)` returns a `BuildFile`, which has the rules as data as well as the text. The options may be left out. They rename the targets `all` and `clean`, and list any extra files. Steps that differ only by a file's stem, as the two compiles above do, share one pattern rule.

| Member | What it is |
|-|-|
| `text()` | The makefile. |
| `patterns`, `rules` | The pattern rules with their stems, and the other rules. A pattern applies only to the targets that it lists. |
| `expanded()` | All of those as plain rules. A rule's `outputs` are the files that its command writes, and `dependency_list` says which is its list. Its `prerequisites` are its inputs, and `awaited` has its awaited files. The flags, and the lines that remove and check the outputs, are added by `text()`. |
| `markers` | A file for each step with several outputs or a list, such as `a.c.marker`. The step runs once, even under `make -j`, and again if an output is deleted. |
| `folders` | The folders that are created, and the targets that wait for each. |
| `default_rule`, `cleanup` | What `make` builds, and what `make clean` removes. The cleanup's `files` include the extra files. |

If the steps can't be built, `plan` fails with a `Problem`, which you can match or print:

    b is written by both step 0 (first) and step 1 (second)
    cycle: step 0 (first) needs b from step 1 (second) needs a from step 0 (first)

It also refuses a path along with a file inside it when either is an output or an extra file, a word with a line break, and the few names that make would misread or that are kept for flags. NOTES.md lists those. It can't tell that any other path is a folder, which only shows when make runs.

## Limits
Make can miss a change, and succeed with a stale output:
- A changed command rebuilds nothing, unless the makefile is a hidden input of its step.
- Only a list's first rule is read, so a compile should have one source.
- A change to an awaited precompiled header, or to an awaited link to a folder of headers, doesn't rerun the compile, since its list doesn't name the awaited file.
- A listed path is compared with outputs by its spelling, so `./gen//v.h` is `gen/v.h`, but `src/../gen/v.h` or an absolute path isn't. A missed dependency that's spelled in such a way isn't reported, and the step doesn't wait for it. A step that lists its own output in such a way may run on every make.
- If an input is a symbolic link, make misses that it now leads nowhere, and `make -e` misses that it leads elsewhere.
- An edit to an input or a listed file while its step is running may go unnoticed.
- If a command deletes its flag and the whole build is then killed, the next make may accept its output. The same goes for a command that begins with `rm -f`, deletes its own flag and fails under `make -i`.
- Make doesn't notice what a power failure loses from the disk.

A file of yours can be lost:
- A file that no step mentions is overwritten, and later removed, if it has the name of a marker or a flag, such as `a.marker` or `.a.unfinished&`. That goes for an extra file with a marker's name too.
- An output that's a source by any other name is removed, as when an input is a symbolic link to the output, or only another step reads the source. Just a step's own input is protected.
- An extra file is removed even if an input is a symbolic link to it, or a dependency list names it. It's also removed from a folder that a step reads by its absolute path.

A step that writes the makefile itself needs care:
- If that step fails, the makefile is lost.
- If one of its sources is missing, cleaning stops. If one is dated in the future, the step runs again and again.

A command doesn't run quite as it would by itself:
- The shell's built-in commands aren't bypassed. So `echo` may read backslashes as escapes, and `printf` is safer.
- A shell starts each command, and may drop an environment variable with a name that it can't use, such as `a.b`. It closes file descriptor 7. Without GNU's `env`, Ctrl-C reaches a command as SIGTERM.
- The makefile's variables, such as `short_name`, replace the environment's variables of the same names.
- A command sees its flag if it lists the hidden files in its output's folder, as `tar` does.
- A command of over 128 KB fails if it has `:stdin` or `:stdout`, and under `make -i`.

There are four other limits:
- Cleaning only knows the makefile's own steps. It leaves an output or a marker that only an older makefile had, along with its flag and its folder.
- Cleaning takes quadratic time in the extra files and sources that share one file name. With 2,000 of each, it takes 6 seconds.
- A target with `=` in its name can't be asked for, since make takes that argument to set a variable.
- Without Linux's /proc, a link that's made from a generated file, directly in the folder that make runs in, needs that folder's path to have no spaces or punctuation that make reads.

## What's proved
The proofs are about the data that `plan` and `expanded()` return. The makefile that `text()` writes from it, and all that make then does, are only tested.

Whenever `plan` accepts your steps:
- No two steps write the same file, and no steps wait on each other in a cycle.
- Each step has a rule that runs its command once, with its arguments in order. Each of its outputs is that rule's target or waits for it.
- That rule's prerequisites are exactly the step's inputs. It also has exactly the step's dependency list, if any, and the awaited files that aren't inputs.
- No step has two `:stdin`s or two `:stdout`s, or awaits a file without having a dependency list.
- Each step with several outputs or a dependency list has a marker for just those outputs. No step mentions that file, and its name begins with an output's name and `.marker`.
- No file has two rules, or is written by two. Every rule runs a step or makes an output wait for its marker.
- Expanding the pattern rules gives exactly the rules that they replaced, with none lost or added. `expanded()` returns just those and the other rules.
- The default target and the clean target have the names that `Options` gives them, and no other rule has either name. The default one runs no command, and asks for exactly the outputs that aren't any step's input.
- The cleanup's files are exactly the outputs, the markers and the extra files, once each. An input or an awaited file is among them only if a step writes it.
- Each extra file's path has passed the same checks as an output's.

Whenever `plan` refuses your steps, the `Problem` is true. For instance, two steps that are blamed for writing one file both do write it. So steps that have none of the problems are never refused.

It's also proved that a flag's path, as the package works it out, is never a path that a step may use, or one of that path's folders. That the makefile's shell lines work out the same path is only tested.

The proofs stop short in these ways:
- Files are told apart by their paths, so two paths that lead to one file on disk can count as two files. That `./a//b` is taken for `a/b` is only tested.
- That a bad path, such as a wildcard, is refused is only tested. The proofs don't say which paths are bad, or rule out that an input with a bad path is just ignored.
- How a word is quoted for the shell is only tested.
- They don't rule out a panic.

## What's checked as it runs
- `plan` checks that a reported cycle is real. The graph library finds it, and `plan` checks each link on every call and panics at a false one. Given that check, it's proved that each step in the report reads or awaits a file that the next writes, and that steps which could all run are never refused for a cycle. All 65,536 ways to link four steps are compared with a model, and none panics.
- The makefile checks that each output is there and isn't a folder, when make starts and again after the output's step.

## What's only tested
Unit tests cover these parts of `plan`:
- Two spellings of a path are taken for one file. Every path of up to eight of `a`, `.` and `/` is compared with a model.
- Words are quoted for the shell, and a program isn't taken for a shell keyword.
- Bad names, words and programs are refused, and so is a path that's used as both a file and a folder.
- The right folders are created and cleaned, and no marker has a folder's name.
- Similar steps are found. That's a heuristic, and a step that it misses keeps a rule of its own.

Everything about `text()` is only tested, mostly by the scripts in test/, which `stet test --scripts` runs with the real make:
- The example at the top of this page runs as it's shown.
- Escapes, markers, folders, the check of the outputs and the `all` and `clean` rules work. The scripts build random projects, after edits, deletions and failures. They try outputs that are missing, folders, symbolic or hard links, or dated in the past or the future, and every punctuation mark in a name.
- An unfinished step runs again, and cleaning leaves no trace of it. Builds are stopped by failures and signals, killed at each program that they call, and taken up by makefiles with other steps. Commands wipe their folders in several ways before they fail.
- A step whose only output is a symbolic link runs just when an input has changed, whether the link's file is edited, rebuilt, removed or dated in the future.
- `make -n`, `-q` and `-t` run no command, whatever its words and paths are.
- A command gets make's standard input, environment and signals.
- A step's own input is left alone, with absolute paths, `..` and linked folders, and with make's `-B`, `-k`, `-j` and `-i`.
- Lists and awaited files work as described above. The scripts use the real C compiler, lists of good and bad forms, every punctuation mark in a name, killed steps, and random projects that are compared with a model and with a fresh build. The only awk that was tried is mawk.
- Steps with no list get a makefile with nothing of lists in it.
- Cleaning removes the extra files and spares one that's a source by another path, with every punctuation mark in a name. Extra files make no difference to building.

Large builds have been measured:
- Writing the makefile for 100,000 compile steps takes about 2 seconds and 500 MB.
- With 5,000 outputs that are symbolic links, a make with nothing to do takes under half a second. Each input of theirs that's a link too adds two processes.
- Make compares each output with each input of its step that has the same file name, which for 1,000 of each takes about 2 seconds.
- Cleaning removes 20,000 extra files in under a second, if no source has their file names.
- With 5,000 lists of 50 headers, a make with nothing to do takes about a second, and checking a new list adds about 4 ms to its step. With lists that name 400,000 different files, it takes about 6 seconds, on an 8 MB stack.
