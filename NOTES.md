# Notes

## Open questions about the spec
- **May a command empty its own output's folder,** as `rsync --delete` does? That removes its flag. So if it's then killed, and has only one output, the next make accepts that output, against rule 7. Flags could be kept in make's own folder instead, but that may be read-only, and a saved folder of outputs would lose them. A second output, such as a log, makes the step safe.

## Rules that must always hold
1. No file has two producers.
2. Steps that wait on each other are refused, and the report names the steps of a real cycle.
3. Every input that a command mentions is a prerequisite of its rule.
4. Expanding the pattern rules gives exactly the original commands, and make runs them with exactly the arguments that I gave.
5. After make succeeds, every output is there and up to date, even one of several that I had deleted, and no step has run twice.
6. Cleaning removes every file that the build makes, and never a source.
7. Make never succeeds on an output whose step didn't finish. A step that began and didn't succeed runs again on the next make that needs it, and so do its readers.
8. Neither building nor cleaning removes or changes a file that's its step's own input.

## Other rules that a user would notice
- The text is for GNU make with a POSIX shell.
- Files are compared by spelling, so `./a//b` is `a/b`, and `plan` never looks at a disk. The one exception is make's check for a step's own input, which README.md gives.
- A step that's due and would overwrite its own input stops the whole make, even with `-k`, `-i` or `-n`. A softer failure would let make run the command, or delete the file by itself. If the step isn't due, make says nothing.
- A step with no output is refused. One such as "run the tests" can send its standard output to a log.
- An output is never a folder, and a folder at an output's path is never removed, even if the command wrote it. Make fails until the user removes it, and cleaning removes all else and then fails.
- An output that's a hard link is replaced by a copy, and make says so.
- A shell's built-in commands aren't bypassed.
- A path is refused if it has a control character, `*`, `?`, `[` or `\`, begins with `~` or `-l`, ends with a space, `&` or `)`, or is a special target such as `.PHONY` or `.FORCE`. Make can't name those reliably.
- A path has to end with a file's name, and may have `..` only at its start, since where `a/../b` leads depends on symbolic links.
- An output can't be in /dev, apart from /dev/shm, since cleaning would remove it.
- An input that's the program needs a `/` in its path, or the shell would search the PATH. Commands are never respelled.
- A step that reads its own output is a cycle. One that names an output twice has one output.
- Only the first problem is reported. A cycle may not be the shortest, and steps are counted from 0.
- The two target names can't be the same, or a file of any step. The default one can't begin with `.` or have a `%`.
- A marker is named after its step's first output, with `_` added until no step uses that name. If the name is too long for the file system, make fails.
- A flag is named after its step's only output, or its marker. Every flag's name gets `_` added until no step's path contains its ending, and a hash stands for a name of over 200 bytes. A hard link's copy is made under the flag's name with `.copy` added.
- `make -i` goes on after a failed command, as it's asked to, and the next make runs that step again.
- `make -t` runs no recipe, so it neither removes a flag nor checks for a step's own input before it touches an output.
- An output is touched when its step ends, whatever date its command gave it. If it can't be, as when it's another user's, an only output keeps its date and the build goes on.
- Since a step's outputs are removed before it runs, a command can't add to what it wrote last time, and one that fails leaves no older output behind.
- A symbolic link's date is the later of its own and its file's. One that leads nowhere counts as there. After `make -B`, a step that reads a link from one output to another of the same step may run once more.
- An input that's a folder only counts as changed when an entry is added to it or removed, and not when a file in it is edited.
- If a step writes the makefile itself, that's an output like any other, and cleaning removes it.
- A stem is a file's name up to any dot, or all of it, with any of its folders. A pattern needs two rules, and has at most one gap in each word.
- A rule isn't factored if its target has a space, or one of its files has a `%`. Stems that need shell quotes aren't put with those that don't.
- Cleaning also removes markers, and the outputs' folders if they're then empty, unless their paths are absolute or begin with `..`.
- Make's built-in rules are off, and its flags aren't passed to a command that runs another make.
- Changing a step's command doesn't make its outputs stale. To get that, give the step the makefile as a hidden input.
