# Notes

## Open questions about the spec
- **Which make?** The spec says "make-style". The text is for GNU make with a POSIX shell, since order-only prerequisites and static pattern rules aren't in POSIX make.
- **What is "the same file"?** The package never looks at a disk, so it goes by spelling: `./a//b` is `a/b`. It can't tell that an absolute and a relative path, a symbolic link, or a name in another case lead to the same file.
- **May a step have no output,** as "run the tests" has none? It's refused, since make would have no file to tell it when the step is due. Such a step can send its standard output to a log.

## Rules that must always hold
1. No file has two producers.
2. Steps that wait on each other are refused, and the report names the steps of a real cycle.
3. Every input that a command mentions is a prerequisite of its rule.
4. Expanding the pattern rules gives exactly the original commands, and make runs them with exactly the arguments that I gave.
5. After make succeeds, every output is there and up to date, even one of several that I had deleted, and no step has run twice.
6. Cleaning removes every file that the build makes, and never a source.
