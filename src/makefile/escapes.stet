// Writes names and words so that make reads them back as they were.

part of makefile

// The characters that can't be written in some places, except through a variable.
table Variable   | definition: Str {
  char_equals    | "="
  char_semicolon | ";"
  char_colon     | ":"
  char_comma     | ","
  char_hash      | "\\#"
  char_open      | "("
  char_close     | ")"
  char_dollar    | "$$"
}

// Any section may use these, wherever it escapes a name, so they're looked for in the finished
// text. A command that only seems to use one costs a spare definition.
fn character_definitions(text: Str) -> Text {
  used = Variable.all.filter(variable => text.contains("$({variable.name})"))
  used.map(variable => "{variable.name} := {variable.definition}\n").join("")
}

const directives: List<Text> = [
  "-include", "-load", "define", "else", "endef", "endif", "export", "ifdef", "ifeq", "ifndef",
  "ifneq", "include", "load", "override", "private", "sinclude", "undefine", "unexport", "vpath",
]

// Make's escapes depend on where a name stands.
type Place = target | prerequisite | order_only | wildcard | argument

table escape(character: Char, place: Place) -> Str? {
  '$' | _                      => "$$"
  ' ' | :argument              => none
  ' ' | _                      => "\\ "
  '=' | _                      => "$(char_equals)"
  '#' | :wildcard or :argument => "$(char_hash)"
  '#' | _                      => "\\#"
  ':' | :wildcard or :argument => "$(char_colon)"
  ':' | _                      => "\\:"
  ';' | :wildcard or :argument => "$(char_semicolon)"
  ';' | _                      => "\\$(char_semicolon)"
  ',' | :wildcard or :argument => "$(char_comma)"
  '(' | :wildcard or :argument => "$(char_open)"
  ')' | :wildcard or :argument => "$(char_close)"
  '%' | :target                => "\\%"
  '|' | :prerequisite          => "\\|"
  _   | _                      => none
}

fn escaped(text: Str, place: Place) -> Text {
  var out = ""
  for character in text.chars {
    if escape(character, place) is some(sequence) {
      out.add(sequence)
    } else {
      out.push_char(character)
    }
  }

  out
}

// Make drops a leading ./ from a name, but only after it has looked for a directive.
fn name(file: Str, place: Place) -> Text {
  if directives.any(directive => directive == file) { "./{file}" } else { escaped(file, place) }
}

// Joins words with spaces, and continues a long list on further lines.
fn wrapped(words: [Text]) -> Text {
  var out = "", width = 0
  for at, word in words {
    if at > 0 and width + word.size > 72 {
      out.add(" \\\n    ")
      width = 0
    } else if at > 0 {
      out.push(' ')
    }

    out.add(word)
    width += word.size + 1
  }

  out
}

fn target_list(files: [Text]) -> Text { wrapped(files.map(file => name(file, :target))) }

// The rest of a rule's first line, after its colon.
fn after_colon(words: [Text]) -> Text {
  if words.is_empty() { "\n" } else { " {wrapped(words)}\n" }
}

// Make brings the names after a | up to date, and doesn't look at their dates.
fn order_only(take names: List<Text>) -> List<Text> {
  if names.is_empty() { [] } else { ["|"] + names }
}

// As many calls of one of the makefile's functions as it takes to pass it these words, if each call
// has to fit on a line for the shell.
fn calls(function: Str, words: [Text]) -> List<Text> {
  shell_lines.split(words).map(run => "$(call {function},{escaped(run.join(" "), :argument)})")
}

fn recipe_line(words: [Text]) -> Text { "\t{words.join(" ")}\n" }

fn recipe_text(text: Str) -> Text { text.replace("$", "$$") }

// An expression that gives the value of this one, escaped to stand between the shell's single
// quotes.
fn escaping_quotes(expression: Str) -> Text { `$(subst ','\'',` + expression + ")" }

// Even -n, -q and -t run a line that mentions the variable MAKE, and make finds that in a $$ too.
// This is done last, so that it covers every line however it was escaped.
fn hide_make(text: Str) -> Text {
  text.replace("$$(MAKE)", "$(char_dollar)(MAKE)").replace(`$${MAKE}`, `$(char_dollar){MAKE}`)
}
