// Each line is a rule, written as "target: prerequisites; command".
fn rules_of(lines: [Text]) -> List<Rule> {
  lines.map(line => {
    (target, some(rest)) = line.cut(':') else panic("no colon")
    (files, some(command)) = rest.cut(';') else panic("no command")
    Rule { target, prerequisites: words_of(files), recipe: [words_of(command)] }
  })
}

fn words_of(text: Str) -> List<Text> { text.words().map(word => "{word}") }

// Each proposal as a line like those, after its stems.
fn found(lines: [Text]) -> List<Text> {
  propose(rules_of(lines)).map(proposal => {
    rule = proposal.pattern.expand("%")
    stems = proposal.members.map(member => member.stem).join(" ")
    "{stems} => {rule.target}: {rule.prerequisites.join(" ")}; {rule.recipe[0].join(" ")}"
  })
}

const forms: List<Text> = [
  "out/%.o: src/%.c util.h; cc -c src/%.c -o out/%.o",
  "%: %.c; cc %.c -o %",
  "lib%.a: %.o; ar rc lib%.a %.o",
  "gen/%.pb.cc: %.proto; protoc -DNAME=% %.proto",
  "site/%/index.html: %.md; render %.md site/%/index.html",
  "%.log: tests/%.sh; ./tests/%.sh",
]

const names: List<Text> = [
  "main", "util", "a", "b", "c", "o", "cc", "src", "out", "lib", "html", "v1.2", "é",
]

test "any two stems in a common kind of rule are found, even if they look like its other parts" {
  for form in forms {
    for at, second in names {
      for first in names[..at] {
        expect found([form.replace("%", first), form.replace("%", second)])
          == ["{first} {second} => {form}"]
      }
    }
  }
}

test "rules of many kinds are sorted out" {
  lines = names.flat_map(name => forms.map(form => form.replace("%", name)))
  expect found(lines) == forms.map(form => "{names.join(" ")} => {form}")
}

test "a stem takes in folders or an extension only where that covers more rules" {
  expect found(["o/n/a.o: s/n/a.c; cc", "o/n/b.o: s/n/b.c; cc"]) == ["a b => o/n/%.o: s/n/%.c; cc"]
  expect found(["o/n/a.o: s/n/a.c; cc", "o/n/b.o: s/n/b.c; cc", "o/d.o: s/d.c; cc"])
    == ["n/a n/b d => o/%.o: s/%.c; cc"]
  expect found(["o/a.png: s/a.png; cp", "o/b.css: s/b.css; cp"]) == ["a.png b.css => o/%: s/%; cp"]
}

test "a source may be shared by two patterns" {
  lines: List<Text> = [
    "d/a.o: a.c; cc -g", "r/a.o: a.c; cc -O", "d/b.o: b.c; cc -g", "r/b.o: b.c; cc -O",
  ]
  expect found(lines) == ["a b => d/%.o: %.c; cc -g", "a b => r/%.o: %.c; cc -O"]
}

test "rules that differ in anything else stay apart" {
  other = each("b.o: b.c; cc -g", "b.o: c.c; cc -O", "b.o: b.c b.h; cc -O", "b.o: b.cc; cc -O")
  expect found(["a.o: a.c; cc -O", other]).is_empty()
}

test "names that make would misread in a pattern rule stay out" {
  expect found([
    "a b.o: ; cc", "c d.o: ; cc", "1%.o: ; cc", "2%.o: ; cc", "e.o: 5%; cc", "f.o: 5%; cc",
  ]).is_empty()
}
