# makerules
A Stet package that writes a makefile from a list of steps. You mark which arguments of each command are inputs and outputs, and it works out the dependencies, creates folders, turns similar steps into pattern rules and adds a `clean` target. It only returns data and text, and never touches a disk. The text is for GNU make (tested with 4.3).

Add it with `stet add DIR local/makerules`, where DIR is this folder.

```stet
import io
import local/makerules { Step }

fn compile(stem: Str) -> Step {
  Step {
    name: "compile {stem}",
    command: [:word("cc"), :word("-c"), :input("{stem}.c"), :word("-o"), :output("out/{stem}.o")],
  }
}

fn main() {
  link = Step {
    name: "link",
    command: [:word("cc"), :input("out/a.o"), :input("out/b.o"), :word("-o"), :output("app")],
  }

  io.write_stdout(makerules.plan([link, compile("a"), compile("b")]).text())
}
```

After its settings and its definitions, that prints:

```make
all: app
.PHONY: all

out/a.o out/b.o: out/%.o: %.c
	@$(begin_step) out/$*.o
	cc -c $*.c -o out/$*.o
	@$(check_outputs) out/$*.o && $(end_step) out/$*.o

app: out/a.o out/b.o
	@$(begin_step) app
	cc out/a.o out/b.o -o app
	@$(check_outputs) app && $(end_step) app

# Run a step if it didn't finish, or if one of its outputs is missing or is a folder.
out/a.o: $(call force_unless_file,out/a.o) $(call force_if,out/.a.o.unfinished&)
out/b.o: $(call force_unless_file,out/b.o) $(call force_if,out/.b.o.unfinished&)
app: $(call force_unless_file,app) $(call force_if,.app.unfinished&)
.PHONY: .FORCE

# If a step fails, note that in its flags, even if it deleted them.
out/a.o out/b.o app: private .SHELLFLAGS = $(watched)

# Run a step if its output is a link that's older than an input.
$(call stale_links,$(if $(call may_be_link,out/a.o),./out/a.o ./a.c) \
    $(if $(call may_be_link,out/b.o),./out/b.o ./b.c) \
    $(if $(call may_be_link,app),./app ./out/a.o\?./out/b.o)): .FORCE
ifeq ($(findstring n,$(make_letters))$(findstring q,$(make_letters)),)
ifneq ($(call may_be_link,app),)
out/a.o out/b.o: private link_readers += 2
app: $(this_folder)/./app
$(this_folder)/./app: .FORCE out/a.o out/b.o
	$(if $(value due/2),@rm -f app)
endif
endif

out/a.o out/b.o: | out/.
out/.:
	@mkdir -p out

clean:
	@rm -f app out/a.o out/b.o 2>/dev/null || true
	@for flag in 'out/.a.o.unfinished&' 'out/.b.o.unfinished&' '.app.unfinished&' ; do test ! -e "$$flag" || set -- "$$@" "$$flag.unfinished&" "$$flag"; done; test $$# = 0 || rm -f "$$@" 2>/dev/null || true
	@rmdir out 2>/dev/null || true
	rm -f app out/a.o out/b.o
.PHONY: clean
```

demo/ is a whole C project with generated sources and dependency lists:

    stet run demo/main.stet > demo/Makefile
    make -C demo && demo/build/squares

## Steps
A command begins with its program, which is a `:word`, or an `:input` such as `./tool` if the build should depend on it. Every step needs an output, and may have at most one `:stdin` and one `:stdout`.

| Argument | In the command | The file is |
|-|-|-|
| `:word(text)` | `text` | |
| `:input(path)`, `:output(path)` | `path` | read, written |
| `:joined_input(prefix, path)`, `:joined_output(prefix, path)` | one word, such as `--out=a.c` | read, written |
| `:stdin(path)`, `:stdout(path)` | `< path`, `> path` | read, written |
| `:hidden_input(path)`, `:hidden_output(path)` | nothing, as for a header | read, written |
| `:dependency_list(path)`, `:joined_dependency_list(prefix, path)`, `:hidden_dependency_list(path)` | as for an output | written, and lists the files that were read |
| `:awaited(path)` | nothing | made first, and perhaps read |

The program gets each word exactly as you wrote it, so `$(CC)`, `$(MAKE)`, `*` and `&&` are just characters. For a pipeline, run `sh -c` and pass it the files as arguments. A file that's only named in a `:word` isn't a dependency.

An output is a file or a symbolic link, and is removed just before its step runs. If the command doesn't write it, or a folder is there, make fails and names it. The folder is left for you to remove. A hard link is replaced by a copy, since it has no date of its own. A symbolic link is made again when one of its step's inputs changes, and its readers also run when the file that it leads to does.

From when a step begins until it succeeds, a hidden *flag* such as `out/.a.o.unfinished&` stands beside each of its outputs. So a step that failed or was killed, even by SIGKILL, runs again whatever it left, and then so do its readers. If the command deleted its flags before it failed, as `rm -rf out` would, they're put back. That all holds under a new makefile too, for whichever step now writes the output. Cleaning removes flags.

An output is its step's *own input* if the two paths end in the same file name and their folders are the same folder on disk, as with `cp src/a out/a` when `out` is a link to `src`. Make never removes such a file. It names both paths and stops without running the command, and `make clean` removes everything else and then fails. An output that's only a link to its input is fine.

## Dependency lists
You needn't know which headers a source includes. Have the compiler write a list of them, and mark that file:

```stet
fn compile(stem: Str) -> Step {
  Step {
    name: "compile {stem}",
    command: [
      :word("cc"), :word("-Igen"), :word("-MMD"), :word("-MF"), :dependency_list("out/{stem}.d"),
      :word("-c"), :input("src/{stem}.c"), :word("-o"), :output("out/{stem}.o"),
      :awaited("gen/v.h"),
    ],
  }
}
```

A step may have one list, which counts as an output. The step runs again when a file in its latest list changes or is gone, with no need for a new makefile. Its own outputs are ignored there.

There's no list before the first build, so *await* each generated header that the step might include. An awaited file has to exist or be built, is brought up to date first, and counts for cycles. But a change to it only reruns the step if the list has a path that ends in the same file name. Only a step with a list can await a file, and one that's also an input is just an input.

If a list names another step's output that its own step neither awaits nor has as an input, the build only worked by luck, and the step fails:

    out/a.d: another step makes gen/v.h, so it has to be awaited or be an input

A list is empty, or has targets, a colon followed by a space or the line's end, and names separated by spaces. A backslash at a line's end continues the line, and `\ `, `\#` and `$$` stand for a space, `#` and `$`. The targets and any later lines are ignored. A name can be any path that a step may use, and may have `..` inside it. With another form, or a name that make can't watch, the step fails and names the list.

A list is only data, and make never includes it. The makefile reads lists with `awk`, hundreds to a process.

## Extra files
Some files are written by no step, such as those that a program built with `--coverage` leaves when it's run. To have cleaning remove them too, list them in `Options`:

```stet
options = makerules.Options { extra_files: ["out/a.gcda", "out/b.gcda"] }
text = makerules.plan(steps, options).text()
```

Each is a single path, and never a wildcard. Cleaning treats it as it does an output: one that isn't there is no error, a symbolic link is removed and not followed, and the folders in its path go if they're then empty. If a folder is at the path, it stays, and cleaning removes all else and then fails. Being an extra file makes no difference to building. A file that's given twice, or that's also an output, counts once.

`plan` refuses a path that an output couldn't have. It also refuses a *source*, which is a file that a step reads or awaits and no step writes. If an extra file has a source's file name, and their folders are the same folder on disk, `make clean` names both paths, removes everything else and then fails.

## Limits
- A listed path is compared with outputs by its spelling, so `./gen//v.h` is `gen/v.h`, but `src/../gen/v.h` or an absolute path isn't. A missed dependency that's spelled in such a way isn't reported, and the step doesn't wait for it. A step that lists its own output in such a way may run on every make.
- As with an input, an edit to a listed file while its step is running may go unnoticed.
- `echo` is the shell's own, and may read backslashes as escapes. Use `printf`.
- A shell starts each command, and may drop an environment variable with a name that it can't use, such as `a.b`. It closes file descriptor 7. Without GNU's `env`, Ctrl-C reaches a command as SIGTERM.
- A command of over 128 KB fails if it has `:stdin` or `:stdout`, and under `make -i`.
- A file that no step mentions is overwritten, and later removed, if it has the name of a marker or a flag, such as `a.marker` or `.a.unfinished&`. That goes for an extra file with a marker's name too.
- Cleaning only knows the makefile's own steps. It leaves an output or a marker that only an older makefile had, along with its flag and its folder.
- An output that's a source by any other name is removed, as when an input is a symbolic link to the output, or only another step reads the source. Just a step's own input is protected.
- An extra file is removed even if an input is a symbolic link to it, or a dependency list names it.
- A command sees its flag if it lists the hidden files in its output's folder. If it deletes the flag and the whole build is then killed, the next make may accept its output.
- Without Linux's /proc, a link that's made from a generated file, directly in the folder that make runs in, needs that folder's path to have no spaces or punctuation that make reads.
- What a power failure loses from the disk isn't noticed.

## The result
`plan(steps, options)` returns a `BuildFile`. `Options` renames the targets `all` and `clean`, and lists any extra files.

| Member | What it is |
|-|-|
| `text()` | The makefile. |
| `patterns`, `rules` | The pattern rules with their stems, and the other rules. A pattern applies only to the targets that it lists. |
| `expanded()` | All of those as plain rules. A rule's `outputs` are the files that its command writes, and `dependency_list` says which is its list. Its `prerequisites` are its inputs, and `awaited` has its awaited files. The flags, and the lines that remove and check the outputs, are added by `text()`. |
| `markers` | A file for each step with several outputs or a list, such as `a.c.marker`. The step runs once, even under `make -j`, and again if an output is deleted. |
| `folders` | The folders that are created, and the targets that wait for each. |
| `default_rule`, `cleanup` | What `make` builds, and what `make clean` removes. The cleanup's `files` include the extra files. |

Or it fails with a `Problem`, which you can match or print:

    b is written by both step 0 (first) and step 1 (second)
    cycle: step 0 (first) needs b from step 1 (second) needs a from step 0 (first)

It also refuses a path along with a file inside it when either is an output or an extra file, a word with a line break, and the few names that make would misread or that are kept for flags. NOTES.md lists those. It can't tell that any other path is a folder, which only shows when make runs.

## What's proved
The proofs are about the data that `plan` and `expanded()` return. The makefile that `text()` writes from it, and all that make then does, are only tested.

Whenever `plan` accepts your steps:
- No two steps write the same file, and no steps wait on each other in a cycle.
- Each step has a rule that runs its command once, with its arguments in order. Each of its outputs is that rule's target or waits for it.
- That rule's prerequisites are exactly the step's inputs. It also has exactly the step's dependency list, if any, and the awaited files that aren't inputs.
- No step has two `:stdin`s or two `:stdout`s, or awaits a file without having a dependency list.
- Each step with several outputs or a dependency list has a marker for just those outputs. No step mentions that file, and its name begins with an output's name and `.marker`.
- No file has two rules, or is written by two. Every rule runs a step or makes an output wait for its marker.
- Expanding the pattern rules gives exactly the rules that they replaced, with none lost or added. `expanded()` returns just those and the other rules.
- The default target and the clean target have the names that `Options` gives them, and no other rule has either name. The default one runs no command, and asks for exactly the outputs that aren't any step's input.
- The cleanup's files are exactly the outputs, the markers and the extra files, once each. An input or an awaited file is among them only if a step writes it.
- Each extra file's path has passed the same checks as an output's.

Whenever `plan` refuses your steps, the `Problem` is true. For instance, two steps that are blamed for writing one file both do write it. So steps that have none of the problems are never refused.

It's also proved that a flag's path, as the package works it out, is never a path that a step may use, or one of that path's folders. That the makefile's shell lines work out the same path is only tested.

Where the proofs stop:
- Files are told apart by their paths, so two paths that lead to one file on disk can count as two files. That `./a//b` is taken for `a/b` is only tested.
- That a bad path, such as a wildcard, is refused is only tested. The proofs don't say which paths are bad, or rule out that an input with a bad path is just ignored.
- How a word is quoted for the shell is only tested.
- They don't rule out a panic.

## What's checked as it runs
- That a reported cycle is real. The graph library finds it, and `plan` checks each link on every call and panics at a false one. Given that check, it's proved that each step in the report reads or awaits a file that the next writes, and that steps which could all run are never refused for a cycle. All 65,536 ways to link four steps are compared with a model, and none panics.
- That each output is there and isn't a folder. The makefile checks that when make starts, and after the output's step.

## What's only tested
- Which spellings are the same path, where every path of up to eight of `a`, `.` and `/` is compared with a model, a word's quoting, and that a program isn't taken for a shell keyword.
- That bad names, words and programs are refused, and so is a path that's used as both a file and a folder.
- `folders`, the cleanup's folders, and that no marker has a folder's name.
- Everything about `text()`: its escapes, its check of the outputs, markers, folders, and the `all` and `clean` rules. The scripts in test/ run the real make on random projects, after edits, deletions and failures, with outputs that are missing, folders, symbolic or hard links, or dated in the past or the future, and with every punctuation mark in a name.
- That an unfinished step runs again, and that cleaning leaves no trace of it. Builds are stopped by failures and signals, killed at each program that they call, and taken up by makefiles with other steps. Commands wipe their folders in several ways before they fail.
- That a step whose only output is a symbolic link runs just when an input has changed, whether the link's file is edited, rebuilt, removed or dated in the future.
- That `make -n`, `-q` and `-t` run no command, whatever its words and paths are.
- That a command gets make's standard input, environment and signals.
- That a step's own input is left alone, with absolute paths, `..` and linked folders, and with make's `-B`, `-k`, `-j` and `-i`.
- All that make does with lists and awaited files. The scripts use the real C compiler, lists of good and bad forms, every punctuation mark in a name, killed steps, and random projects that are compared with a model and with a fresh build. The only awk that was tried is mawk.
- That cleaning removes the extra files and spares one that's a source by another path, with every punctuation mark in a name, and that extra files make no difference to building.
- That steps with no list get a makefile with nothing of lists in it.
- That similar steps are found. It's a heuristic, and a step that it misses keeps a rule of its own.
- Size: 100,000 compile steps take about 2 seconds and 500 MB. With 5,000 outputs that are symbolic links, a make with nothing to do takes under half a second, and each input of theirs that's a link too adds two processes. Make compares each output with each input of its step that has the same file name, which for 1,000 of each takes about 2 seconds. Cleaning compares extra files with sources in the same way, and removes 20,000 extra files in under a second. With 5,000 lists of 50 headers, a make with nothing to do takes about a second, and checking a new list adds about 4 ms to its step. With lists that name 400,000 different files, it takes about 6 seconds, on an 8 MB stack.
