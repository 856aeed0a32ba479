// The syntax of GNU make. Everything that's escaped for make is escaped here.

import ./folders { Folder }
import ./patterns { PatternRule, Template }
import ./rules { Marker, Rule, operand }

// A source is never remade by one of make's own rules, as a.c would be from an a.y beside it. A
// command that runs another make still gets those. A failed command leaves no output that looks
// new.
const settings = """
  # Generated by makerules. Change the steps, and not this file.
  MAKEFLAGS += --no-builtin-rules
  unexport MAKEFLAGS
  .SUFFIXES:
  .DELETE_ON_ERROR:

  """

// The characters that can't be written in some places, except through a variable.
table Variable   | definition: Str {
  char_equals    | "="
  char_semicolon | ";"
  char_colon     | ":"
  char_hash      | "\\#"
  char_open      | "("
  char_close     | ")"
}

const directives: List<Text> = [
  "-include", "-load", "define", "else", "endef", "endif", "export", "ifdef", "ifeq", "ifndef",
  "ifneq", "include", "load", "override", "private", "sinclude", "undefine", "unexport", "vpath",
]

// Make's escapes depend on where a name stands.
type Place = target | prerequisite | order_only | wildcard

table escape(character: Char, place: Place) -> Str? {
  '$' | _             => "$$"
  ' ' | _             => "\\ "
  '=' | _             => "$(char_equals)"
  '#' | :wildcard     => "$(char_hash)"
  '#' | _             => "\\#"
  ':' | :wildcard     => "$(char_colon)"
  ':' | _             => "\\:"
  ';' | :wildcard     => "$(char_semicolon)"
  ';' | _             => "\\$(char_semicolon)"
  '(' | :wildcard     => "$(char_open)"
  ')' | :wildcard     => "$(char_close)"
  '%' | :target       => "\\%"
  '|' | :prerequisite => "\\|"
  _   | _             => none
}

fn escaped(text: Str, place: Place) -> Text {
  var out = ""
  for character in text.chars {
    if escape(character, place) is some(sequence) {
      out.add(sequence)
    } else {
      out.push_char(character)
    }
  }

  out
}

// Make drops a leading ./ from a name, but only after it has looked for a directive.
fn name(file: Str, place: Place) -> Text {
  if directives.any(directive => directive == file) { "./{file}" } else { escaped(file, place) }
}

// Joins words with spaces, and continues a long list on further lines.
fn wrapped(words: [Text]) -> Text {
  var out = "", width = 0
  for at, word in words {
    if at > 0 and width + word.size > 72 {
      out.add(" \\\n    ")
      width = 0
    } else if at > 0 {
      out.push(' ')
    }

    out.add(word)
    width += word.size + 1
  }

  out
}

fn target_list(files: [Text]) -> Text { wrapped(files.map(file => name(file, :target))) }

// The rest of a rule's first line, after its colon.
fn after_colon(words: [Text]) -> Text {
  if words.is_empty() { "\n" } else { " {wrapped(words)}\n" }
}

fn recipe_line(words: [Text]) -> Text { "\t{words.join(" ")}\n" }

fn recipe_text(text: Str) -> Text { text.replace("$", "$$") }

pub fn rule(rule: Rule) -> Text {
  prerequisites = rule.prerequisites.map(file => name(file, :prerequisite))
  recipe = rule.recipe.map(line => recipe_line(line.map(text => recipe_text(text))))
  "{name(rule.target, :target)}:{after_colon(prerequisites)}{recipe.join("")}"
}

// A static pattern rule, which lists the targets that it's for.
pub fn pattern_rule(rule: PatternRule) -> Text {
  pattern = rule.pattern
  targets = target_list(rule.stems.map(stem => pattern.target.expand(stem)))
  prerequisites = pattern.prerequisites.map(file => name_pattern(file, :prerequisite))
  recipe = pattern.recipe.map(line => recipe_line(line.map(word_pattern)))
  "{targets}: {name_pattern(pattern.target, :target)}:{after_colon(prerequisites)}{recipe.join("")}"
}

fn name_pattern(template: Template, place: Place) -> Text {
  match template {
    :fixed(file) => name(file, place)
    :around(before, after) => "{escaped(before, place)}%{escaped(after, place)}"
  }
}

// The word was quoted before its stem was cut out, so make's $* needs no quotes of its own.
fn word_pattern(template: Template) -> Text {
  match template {
    :fixed(text) => recipe_text(text)
    :around(before, after) => "{recipe_text(before)}$*{recipe_text(after)}"
  }
}

// A rule whose target isn't a file.
pub fn phony(action: Rule) -> Text {
  "{rule(action)}.PHONY: {name(action.target, :prerequisite)}\n"
}

// The prerequisite is order-only, since a folder's date changes whenever a file is added to it. The
// /. keeps its name apart from every other target, so a folder can be called "all".
pub fn folder(folder: Folder) -> Text {
  target = "{folder.path}/."
  create = Rule { target, prerequisites: [], recipe: [["@mkdir", "-p", operand(folder.path)]] }
  "{target_list(folder.targets)}: | {name(target, :order_only)}\n{rule(create)}"
}

// A marker that's up to date says nothing of an output that has been deleted since, so its step is
// forced to run if one is missing.
pub fn missing_output_checks(markers: [Marker]) -> Text {
  lines = markers.map(marker => {
    checks = marker.outputs.map(output => "$(if $(wildcard {name(output, :wildcard)}),,.FORCE)")
    "{name(marker.file, :target)}:{after_colon(checks)}"
  })

  "# Run a step again if one of its outputs is missing.\n{lines.join("")}.PHONY: .FORCE\n"
}

// A whole makefile, whose default goal is the target of the first section.
pub fn file(sections: [Text]) -> Text {
  body = sections.join("\n")
  used = Variable.all.filter(variable => body.contains("$({variable.name})"))
  definitions = used.map(variable => "{variable.name} := {variable.definition}\n")
  "{settings}{definitions.join("")}\n{body}"
}
