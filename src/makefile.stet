// The syntax of GNU make. Everything that's escaped for make is escaped here.

part makefile/failures, makefile/link_dates, makefile/list_reader, makefile/lists
part makefile/own_inputs

import shlex
import ./cleanup { Cleanup }
import ./flags
import ./folders { Folder }
import ./namesakes { Namesakes }
import ./paths
import ./patterns { PatternRule, Template }
import ./rules { Rule, operand }

// A source is never remade by one of make's own rules, as a.c would be from an a.y beside it. A
// command that runs another make still gets those. A failed command leaves no output that looks
// new. An output that's a symbolic link has a date of its own, wherever it leads.
const settings = """
  # Generated by makerules. Change the steps, and not this file.
  MAKEFLAGS += --no-builtin-rules --check-symlink-times
  unexport MAKEFLAGS
  .SUFFIXES:
  .DELETE_ON_ERROR:

  """

const quoted_target = `quoted_target = '$(subst ','\'',$@)'`

// Make's options that are single letters.
const make_letters = `make_letters = $(filter-out --% -I% -O%,$(firstword $(MFLAGS)))`

// Shell words for flags, as flags.for_file would give them. `flag_of` takes the name of a shell
// variable that holds a path, and any short name. A line that's about an output with a short name
// gives that in a call.
const flag_words = [
  `last_part_of = $${$1\#\#*/}`,
  `flag_of = "$${$1%"$(last_part_of)"}.$(or $2,$(last_part_of))$(flag_suffix)"`,
  `target_flag = $(call flag_of,target,$(short_name))`,
  `output_flag = $(call flag_of,file,$(value 1))`,
  `flag_folder = "$${flag%"$(call last_part_of,flag)"}."`,
].join("\n")

// Writes empty flags, and names the outputs' in a marker's. Then it removes the outputs, or one
// that was left from an earlier build would pass for new. That fails for a folder, which may hold
// sources. `begin_outputs` is for a step's later batches.
//
// It also tells the steps with linked outputs that read these, as link_dates.stet asks.
const begin_step = [
  `link_readers =`,
  `begin_step = target=$(quoted_target); : > $(target_flag); \`,
  `  $(foreach number,$(link_readers),$(eval due/$(number) := yes))$(begin_outputs)`,
  `begin_outputs = target=$(quoted_target); begin() { for file; do : > $(output_flag); \`,
  `  test "$$file" = "$$target" || printf '%s\n' $(output_flag) >> $(target_flag) || return; done; \`,
  `  for file; do if test -e "$$file" || test -h "$$file"; then rm -f -- "$$@"; return; fi; done; \`,
  `  }; begin`,
].join("\n")

// Removes the flags unless a failure is noted in one. That changes their folders' dates, and the
// step may read one of those by another name, so the target mustn't be left older. The shell can't
// tell if a link is.
const end_step = [
  `end_step = target=$(quoted_target) && end() { for file; do flag=$(output_flag);`,
  `    test ! -s "$$flag" || return; set -- "$$@" "$$flag$(flag_suffix)" "$$flag"; shift; done;`,
  `  rm -f -- "$$@" $(target_flag) || return;`,
  `  for flag; do if test -h "$$target" || test $(flag_folder) -nt "$$target"; then`,
  `    case $$target in -) target=./-;; esac; touch -ch -- "$$target" 2>/dev/null; break;`,
  `  fi; done; true; } && end`,
].join(" \\\n")

// Make takes a command that succeeds to have written its target, and doesn't look.
//
// A folder's date says nothing of what's deep inside it, and cleaning can't tell whose files are
// there. So one is refused. It's left in place, since the command may have moved sources into it.
//
// A command such as tar may give its output any date. With an old one the steps that read it
// wouldn't run, and with a future one its own step wouldn't run again. So it's touched. A failure
// to do that doesn't stop the build, as a command may leave a file that belongs to another user.
//
// A hard link shares its date with another file, which may be a source. So it becomes a copy first.
// That's made under a name with two flag suffixes, which is no file's and no flag's.
//
// It notes its own failure, since a command that succeeded may have deleted every flag.
const check_outputs = [
  `check_outputs = target=$(quoted_target); check() { status=0; for file; do`,
  `  case $$file in /*) path=$$file;; *) path=./$$file;; esac;`,
  `  if test ! -e "$$file" && test ! -h "$$file"; then`,
  `    status=1; printf "%s: its step didn't write it\n" "$$file" >&2;`,
  `  elif test -d "$$file" && test ! -h "$$file"; then`,
  `    status=1; printf "%s: its step wrote a folder, not a file\n" "$$file" >&2;`,
  `  else`,
  `    if test -n "$$(find "$$path" -prune -links +1)"; then`,
  `      printf "%s: making this hard link a copy, with a date of its own\n" "$$file" >&2;`,
  `      copy=$(output_flag)"$(flag_suffix)"; rm -f -- "$$copy" && cp -pPR -- "$$path" "$$copy" &&`,
  `        rm -f "$$path" && mv -- "$$copy" "$$path" || return;`,
  `    fi; touch -ch "$$path";`,
  `  fi; done; test $$status = 0 || for file; do echo >> $(output_flag); done 2>/dev/null;`,
  `  return $$status; }; check`,
].join(" \\\n")

// Gives .FORCE unless a file or a symbolic link has this name. It only needs a shell to tell a
// folder from a link to one. The name's only backslashes are those that escape its spaces.
const force_unless_file = [
  `force_unless_file = $(if $(wildcard $1),$(if $(wildcard $1/.),`,
  `  $(shell test -h './$(subst ','\'',$(subst \,,$1))' || echo .FORCE)),.FORCE)`,
].join(" \\\n")

const force_if = `force_if = $(if $(wildcard $1),.FORCE)`

// Where make handles files as a list, each is one word, with a * for each space and a [ for each %.
// `as_words` takes names that are each followed by a backslash.
const word_definitions = [
  `as_words = $(subst \, ,$(subst %,[,$(subst $(if ,, ),*,$1)))`,
  `as_names = $(subst *,\ ,$(subst :,\:,$(subst ;,\;,$1)))`,
  `as_targets = $(subst [,\%,$(call as_names,$1))`,
].join("\n")

const step_definitions = [
  "flag_suffix = {paths.flag_suffix}",
  "short_name =",
  quoted_target,
  make_letters,
  flag_words,
  begin_step,
  check_outputs,
  end_step,
  force_unless_file,
  force_if,
  word_definitions,
  failure_definitions,
].join("\n")

// Linux limits a path to 4 KB, and a line that's passed to the shell to 128 KB.
const max_files_per_line = 25

// The characters that can't be written in some places, except through a variable.
table Variable   | definition: Str {
  char_equals    | "="
  char_semicolon | ";"
  char_colon     | ":"
  char_comma     | ","
  char_hash      | "\\#"
  char_open      | "("
  char_close     | ")"
  char_dollar    | "$$"
}

const directives: List<Text> = [
  "-include", "-load", "define", "else", "endef", "endif", "export", "ifdef", "ifeq", "ifndef",
  "ifneq", "include", "load", "override", "private", "sinclude", "undefine", "unexport", "vpath",
]

// Make's escapes depend on where a name stands.
type Place = target | prerequisite | order_only | wildcard | argument

table escape(character: Char, place: Place) -> Str? {
  '$' | _                      => "$$"
  ' ' | :argument              => none
  ' ' | _                      => "\\ "
  '=' | _                      => "$(char_equals)"
  '#' | :wildcard or :argument => "$(char_hash)"
  '#' | _                      => "\\#"
  ':' | :wildcard or :argument => "$(char_colon)"
  ':' | _                      => "\\:"
  ';' | :wildcard or :argument => "$(char_semicolon)"
  ';' | _                      => "\\$(char_semicolon)"
  ',' | :wildcard or :argument => "$(char_comma)"
  '(' | :wildcard or :argument => "$(char_open)"
  ')' | :wildcard or :argument => "$(char_close)"
  '%' | :target                => "\\%"
  '|' | :prerequisite          => "\\|"
  _   | _                      => none
}

fn escaped(text: Str, place: Place) -> Text {
  var out = ""
  for character in text.chars {
    if escape(character, place) is some(sequence) {
      out.add(sequence)
    } else {
      out.push_char(character)
    }
  }

  out
}

// Make drops a leading ./ from a name, but only after it has looked for a directive.
fn name(file: Str, place: Place) -> Text {
  if directives.any(directive => directive == file) { "./{file}" } else { escaped(file, place) }
}

// Joins words with spaces, and continues a long list on further lines.
fn wrapped(words: [Text]) -> Text {
  var out = "", width = 0
  for at, word in words {
    if at > 0 and width + word.size > 72 {
      out.add(" \\\n    ")
      width = 0
    } else if at > 0 {
      out.push(' ')
    }

    out.add(word)
    width += word.size + 1
  }

  out
}

fn target_list(files: [Text]) -> Text { wrapped(files.map(file => name(file, :target))) }

// The rest of a rule's first line, after its colon.
fn after_colon(words: [Text]) -> Text {
  if words.is_empty() { "\n" } else { " {wrapped(words)}\n" }
}

// Make brings the names after a | up to date, and doesn't look at their dates.
fn order_only(take names: List<Text>) -> List<Text> {
  if names.is_empty() { [] } else { ["|"] + names }
}

fn recipe_line(words: [Text]) -> Text { "\t{words.join(" ")}\n" }

fn recipe_text(text: Str) -> Text { text.replace("$", "$$") }

// Some of a step's outputs, as shell words. One whose flag has a short name is in a batch by
// itself.
data Batch { words: List<Text>, short_name: Text? = none }

fn batches_of(words: [Text]) -> List<Batch> {
  words.chunks(max_files_per_line).map(chunk => Batch { words: chunk })
}

fn output_batches(outputs: [Text]) -> List<Batch> {
  var ordinary = List<Text>(), long = List<Batch>()
  for file in outputs {
    word = recipe_text(shlex.quote(file))
    short_name = flags.short_name(file)
    if short_name is none {
      ordinary.push(word)
    } else {
      long.push(Batch { words: [word], short_name })
    }
  }

  batches_of(ordinary) + long
}

// The command that passes the batch to the shell function in one of the makefile's variables.
fn Batch.command(self, variable: Str) -> Text {
  reference = if @short_name is some(short) { "call {variable},{short}" } else { "{variable}" }
  "$({reference}) {@words.join(" ")}"
}

fn batch_lines(variable: Str, outputs: [Batch]) -> List<Text> {
  outputs.map(batch => "\t@{batch.command(variable)}\n")
}

// Puts the beginning of a step before a recipe's lines, and its check and its end after them.
fn checked(lines: [Text], outputs: [Batch], has_list: Bool = false) -> Text {
  if outputs.is_empty() { return lines.join("") }

  var recipe =
    batch_lines("begin_step", outputs[..1]) + batch_lines("begin_outputs", outputs[1..]) + lines
  if has_list { recipe.push(recipe_line(["$(note_new_list)"])) }
  if outputs is [only] and only.words.size == 1 and not has_list {
    recipe.push("\t@{only.command("check_outputs")} && {only.command("end_step")}\n")
  } else {
    recipe += batch_lines("check_outputs", outputs) + batch_lines("end_step", outputs)

    // That may have touched the marker.
    recipe += outputs.map(batch => recipe_line(["@touch -ch --"] + batch.words))
  }

  recipe.join("")
}

fn recipe_lines(rule: Rule) -> List<Text> {
  rule.recipe.map(line => recipe_line(watch_prefix(line) + line.map(text => recipe_text(text))))
}

// A guarded rule first makes sure that none of its step's outputs is its own input.
pub fn rule(rule: Rule, is_guarded: Bool = false) -> Text {
  prerequisites = rule.prerequisites.map(file => name(file, :prerequisite))
    + order_only(rule.awaited.map(file => name(file, :order_only)))
  outputs = output_batches(rule.outputs)
  recipe =
    guard(is_guarded) + checked(recipe_lines(rule), outputs, rule.dependency_list is not none)
  "{name(rule.target, :target)}:{after_colon(prerequisites)}{recipe}"
}

// A static pattern rule, which lists the targets that it's for.
pub fn pattern_rule(rule: PatternRule, is_guarded: Bool) -> Text {
  pattern = rule.pattern
  targets = target_list(rule.stems.map(stem => pattern.target.expand(stem)))
  prerequisites = pattern.prerequisites.map(file => name_pattern(file, :prerequisite))
    + order_only(pattern.awaited.map(file => name_pattern(file, :order_only)))
  longest = rule.stems.max_by(stem => stem.size) else panic("a pattern has a stem")
  lines = pattern.recipe.map(
    line => recipe_line(
      watch_prefix(line.map(word => word.expand(longest))) + line.map(word_pattern)
    )
  )

  outputs = batches_of(pattern.outputs.map(file => quoted_pattern(file, rule.stems)))
  recipe = guard(is_guarded) + checked(lines, outputs, pattern.dependency_list is not none)
  "{targets}: {name_pattern(pattern.target, :target)}:{after_colon(prerequisites)}{recipe}"
}

fn name_pattern(template: Template, place: Place) -> Text {
  match template {
    :fixed(file) => name(file, place)
    :around(before, after) => "{escaped(before, place)}%{escaped(after, place)}"
  }
}

// The word was quoted before its stem was cut out, so make's $* needs no quotes of its own.
fn word_pattern(template: Template) -> Text {
  match template {
    :fixed(text) => recipe_text(text)
    :around(before, after) => "{recipe_text(before)}$*{recipe_text(after)}"
  }
}

// A file as one shell word, for each of these stems. They may have quotes of their own to escape.
fn quoted_pattern(template: Template, stems: [Text]) -> Text {
  match template {
    :fixed(file) => recipe_text(shlex.quote(file))
    :around(_, _) if stems.all(stem => is_plain(template.expand(stem))) => word_pattern(template)
    :around(before, after) => {
      stem = `$(subst ','\'',$*)`
      "'{inside_quotes(before)}{stem}{inside_quotes(after)}'"
    }
  }
}

fn is_plain(word: Str) -> Bool { shlex.quote(word) == word }

fn inside_quotes(text: Str) -> Text { recipe_text(text.replace("'", `'\''`)) }

// A rule whose target isn't a file.
pub fn phony(action: Rule) -> Text {
  "{rule(action)}.PHONY: {name(action.target, :prerequisite)}\n"
}

// The prerequisite is order-only, since a folder's date changes whenever a file is added to it. The
// /. keeps its name apart from every other target, so a folder can be called "all".
pub fn folder(folder: Folder) -> Text {
  target = "{folder.path}/."
  create = Rule { target, prerequisites: [], recipe: [["@mkdir", "-p", operand(folder.path)]] }
  "{target_list(folder.targets)}: | {name(target, :order_only)}\n{rule(create)}"
}

// Dates don't show that a step didn't finish, that a folder is in an output's place, or that one of
// a marker's outputs has been deleted. So the step is forced to run, which fails if a folder is in
// the way.
pub fn forced_steps(all_rules: [Rule]) -> Text {
  var text =
    "# Run a step if it didn't finish, or if one of its outputs is missing or is a folder.\n"
  for rule in all_rules {
    if rule.outputs.is_empty() { continue }
    target = name(rule.target, :target)
    var checks = rule.outputs.map(output => "$(call force_unless_file,{name(output, :wildcard)})")
    checks += flags.for_rule(rule).map(flag => "$(call force_if,{escaped(flag, :wildcard)})")
    text.add("{target}:{after_colon(checks)}")
    if flags.short_name(rule.target) is some(short) {
      text.add("{target}: private short_name = {short}\n")
    }
  }

  text + ".PHONY: .FORCE\n"
}

// Even -n, -q and -t run a line that mentions the variable MAKE, and make finds that in a $$ too.
// This is done last, so that it covers every line however it was escaped.
fn hide_make(text: Str) -> Text {
  text.replace("$$(MAKE)", "$(char_dollar)(MAKE)").replace(`$${MAKE}`, `$(char_dollar){MAKE}`)
}

// A whole makefile, whose default goal is the target of the first section.
pub fn file(sections: [Text]) -> Text {
  body = hide_make(sections.join("\n"))
  used = Variable.all.filter(variable => body.contains("$({variable.name})"))
  var definitions = used.map(variable => "{variable.name} := {variable.definition}\n")
  if body.contains("$(call force_if,") { definitions.push("{step_definitions}\n") }

  if body.contains("$(call stale_links,") { definitions.push("{link_definitions}\n") }

  if body.contains("$(refuse_own_inputs)") or body.contains("\nall_namesakes = ") {
    definitions.push("{own_input_definitions}\n")
  }

  "{settings}{definitions.join("")}\n{body}"
}
