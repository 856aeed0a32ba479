# Notes

## Open questions about the spec
None.

## Rules that must always hold
1. No file has two producers.
2. Steps that wait on each other are refused, and the report names the steps of a real cycle.
3. Every input that a command mentions is a prerequisite of its rule.
4. Expanding the pattern rules gives exactly the original commands, and make runs them with exactly the arguments that were given.
5. After make succeeds, every output is there and is up to date with its step's inputs and with every file that its dependency list names, and no step has run twice. That goes for a symbolic link too, and for one of several outputs that had been deleted.
6. Make never succeeds on an output whose step didn't finish, even under a newer makefile. Each output of a step that began and didn't succeed is made again on the next make that needs it, by whichever step now writes it, and its readers run too.
7. Cleaning removes every file that the build makes and every extra file, or else it fails.
8. Cleaning never removes a source, and neither building nor cleaning removes or changes a file that's its step's own input.
9. A list is only data. Nothing in it is run, no file is removed for being listed, and no list can stop cleaning.
10. Extra files never change which of the steps' commands a build runs.
11. `make -n` runs no step's command, apart from those that make needs to renew the makefile itself.

## Other rules that a user would notice
What `plan` accepts:
- A path is refused if it has a control character, `*`, `?`, `[` or `\`, begins with `~` or `-l`, ends with a space, `&` or `)`, or is a special target such as `.PHONY` or `.FORCE`. Make can't name those reliably. So is one with a folder whose name ends with `.unfinished&`, which is kept for flags.
- A path has to end with a file's name, and may have `..` only at its start, since where `a/../b` leads depends on symbolic links.
- An output can't be in /dev, apart from /dev/shm, since cleaning would remove it.
- An input that's the program needs a `/` in its path, or the shell would search the PATH.
- A step that reads its own output is a cycle. One that names an output or its list twice has it once.
- An awaited file is treated as an input is when paths, folders and names are checked, and it's spared if it's also its step's output by another path.
- The two target names can't be the same, or a file of any step, though an extra file may have either. The default one can't begin with `.` or have a `%`.
- Only the first problem is reported. A cycle may not be the shortest, and steps are counted from 0.

Markers, flags and patterns:
- A marker is named after its step's first output, with `_` added until no step uses that name. If the name is too long for the file system, make fails.
- Each marker has a flag, as each output does. A flag's name is a dot, its file's name and `.unfinished&`, with a hash in place of a name of over 200 bytes. A hard link's copy is made under its flag's name with that ending twice.
- A failed step's flags are put back wherever its outputs' folders still are. If its command left one of those read-only and without the flag, the folder is made writable for that.
- A stem is a file's name up to any dot, or all of it, with any of its folders. A pattern needs two rules, and has at most one gap in each word.
- A rule isn't factored if its target has a space, one of its files has a `%`, or an output's name is over 200 bytes. Stems that need shell quotes aren't put with those that don't.

Running make:
- Make's built-in rules are off, and its options aren't passed to a command that runs another make.
- A step that's due and would overwrite its own input stops the whole make, even with `-k`, `-i` or `-n`. A softer failure would let make run the command, or delete the file by itself. If the step isn't due, make says nothing.
- Make reports a command that's killed by a signal as an exit code of 128 or more. A command of over 120,000 bytes is printed with the shell's script before it.
- `make -i` goes on after a failed command, as it's asked to, and the step stays unfinished.
- `make -t` runs no recipe, so it neither removes a flag nor checks for a step's own input before it touches an output. Nor can it renew a link's own date, so a link's step may still be due after it.
- An output is touched when its step ends, whatever date its command gave it. If it can't be, as when it's another user's, an only output keeps its date and the build goes on.
- To its readers, a symbolic link's date is the later of its own and its file's, while the step that makes it goes by the link's own date. An output that's a link to nowhere counts as there. After `make -B`, a step that reads a link from one output to another of the same step may run once more.
- An input that's a folder only counts as changed when an entry is added to it or removed, and not when a file in it is edited.

Dependency lists:
- A list is checked after its step's marker is made and before any output is used, and a bad one costs the step its marker and leaves it unfinished. So asking make for just the marker doesn't check the list.
- In a list, blank lines before the rule are skipped, a rule needs a target, and a continued line's break separates names. The file may end at a continued line. A tab or a carriage return is a control character in a name.
- A listed name can't be watched if a step couldn't read it (apart from `..` or a flag's name inside it), if it's the name of the default target or the clean target, or if it's over 4,095 bytes.
- A listed marker counts as an output of its step.
- A listed symbolic link that leads nowhere is gone. A step that keeps listing a file that's gone runs on every make.
- Each make reads the lists afresh, apart from `make clean`, which reads none. So one that has been spoiled, or that a new makefile shows to have a missed dependency, makes its step run again.
- If the step that writes the makefile lists a file that stays gone, it runs once for each make. If an earlier step that the makefile needs does, make would restart forever, so it stops at the second restart and names the list.

Cleaning:
- Cleaning removes the folders of outputs and extra files if they're then empty, unless their paths are absolute or begin with `..`.
- If a folder is at an output's path, cleaning leaves it, removes all else and then fails.
- If a step writes the makefile itself, that's an output like any other, and cleaning removes it.
