# makerules
A Stet package that writes a makefile from a list of steps. You mark which arguments of each command are inputs and outputs, and it works out the dependencies, creates folders, turns similar steps into pattern rules and adds a `clean` target. It only returns data and text, and never touches a disk. The text is for GNU make (tested with 4.3).

Add it with `stet add DIR local/makerules`, where DIR is this folder.

```stet
import io
import local/makerules { Step }

fn compile(stem: Str) -> Step {
  Step {
    name: "compile {stem}",
    command: [:word("cc"), :word("-c"), :input("{stem}.c"), :word("-o"), :output("out/{stem}.o")],
  }
}

fn main() {
  link = Step {
    name: "link",
    command: [:word("cc"), :input("out/a.o"), :input("out/b.o"), :word("-o"), :output("app")],
  }

  io.write_stdout(makerules.plan([link, compile("a"), compile("b")]).text())
}
```

After a few lines of settings, that prints:

```make
all: app
.PHONY: all

out/a.o out/b.o: out/%.o: %.c
	cc -c $*.c -o out/$*.o

app: out/a.o out/b.o
	cc out/a.o out/b.o -o app

out/a.o out/b.o: | out/.
out/.:
	@mkdir -p out

clean:
	rm -f app out/a.o out/b.o
	@rmdir out 2>/dev/null || true
.PHONY: clean
```

demo/ is a whole C project with generated sources:

    stet run demo/main.stet > demo/Makefile
    make -C demo && demo/build/squares

## Steps
A command begins with its program, which is a `:word`, or an `:input` such as `./tool` if the build should depend on it. Every step needs an output.

| Argument | In the command | The file is |
|-|-|-|
| `:word(text)` | `text` | |
| `:input(path)`, `:output(path)` | `path` | read, written |
| `:joined_input(prefix, path)`, `:joined_output(prefix, path)` | one word, such as `--out=a.c` | read, written |
| `:stdin(path)`, `:stdout(path)` | `< path`, `> path` | read, written |
| `:hidden_input(path)`, `:hidden_output(path)` | nothing, as for a header | read, written |

The program gets each word exactly as you wrote it, so `$(CC)`, `*` and `&&` are just characters. For a pipeline, run `sh -c` and pass it the files as arguments. A file that's only named in a `:word` isn't a dependency.

## The result
`plan(steps, options)` returns a `BuildFile`. `Options` renames the targets `all` and `clean`.

| Member | What it is |
|-|-|
| `text()` | The makefile. |
| `patterns`, `rules` | The pattern rules with their stems, and the other rules. A pattern applies only to the targets that it lists. |
| `expanded()` | All of those as plain rules. |
| `markers` | A file for each step with several outputs, such as `a.c.marker`. The step runs once, even under `make -j`, and again if an output is deleted. |
| `folders` | The folders that are created, and the targets that wait for each. |
| `default_rule`, `cleanup` | What `make` builds, and what `make clean` removes. |

Or it fails with a `Problem`, which you can match or print:

    b is written by both step 0 (first) and step 1 (second)
    cycle: step 0 (first) needs b from step 1 (second) needs a from step 0 (first)

It also refuses a folder that's given as a file when an output is involved, a word with a line break, and the few names that make would misread. NOTES.md lists those.

## What's proved
For every list of steps that `plan` accepts:
- No two steps write the same file. When it reports two producers, both really do write that file.
- There's no cycle.
- Each step has a rule with its command, and each of its outputs is that rule's target or waits for it. The rule's prerequisites are exactly the inputs that the step mentions.
- Putting the stems into the pattern rules gives exactly the rules that they replaced, with none lost or added. The search for stems only makes guesses, and each is compared with its rule before it's used.
- The cleanup's list of files has every output, and no file that steps only read.

These are about the `BuildFile`'s fields, and they take a path's canonical name and a command's shell quoting as given.

## What's only tested
- Those names and that quoting, `expanded()`, and everything about `text()`: its escapes, markers, folders, and the `all` and `clean` rules. The scripts in test/ run the real make on random projects, after edits, deletions and failures, and with every punctuation mark in a name.
- That good steps are accepted, and that a reported cycle is real. All 65,536 ways to link four steps are compared with a model, and each link of a cycle is also checked as it's reported.
- That no marker has the name of another target.
- That similar steps are found. It's a heuristic, and a step that it misses keeps a rule of its own.
- Size: 100,000 compile steps take about 2 seconds and 500 MB.
