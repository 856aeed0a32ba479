// Assembles a makefile for GNU make. The parts in makefile/ write its sections.

part makefile/escapes, makefile/words, makefile/rule_text, makefile/step_lines
part makefile/failures, makefile/forced_steps, makefile/link_dates
part makefile/list_reader, makefile/lists, makefile/own_inputs

import shlex
import ./cleanup { Cleanup }
import ./flags
import ./folders { Folder }
import ./namesakes { Namesakes }
import ./paths
import ./patterns { PatternRule, Template }
import ./rules { Rule, operand }

// A source is never remade by one of make's own rules, as a.c would be from an a.y beside it. A
// command that runs another make still gets those. A failed command leaves no output that looks
// new. An output that's a symbolic link has a date of its own, wherever it leads.
const settings = """
  # Generated by makerules. Change the steps, and not this file.
  MAKEFLAGS += --no-builtin-rules --check-symlink-times
  unexport MAKEFLAGS
  .SUFFIXES:
  .DELETE_ON_ERROR:

  """

const quoted_target = "quoted_target = '{escaping_quotes("$@")}'"

// Make's options that are single letters.
const make_letters = `make_letters = $(filter-out --% -I% -O%,$(firstword $(MFLAGS)))`

const step_definitions = [
  "flag_suffix = {paths.flag_suffix}",
  "short_name =",
  quoted_target,
  make_letters,
  flag_words,
  begin_step,
  check_outputs,
  end_step,
  force_unless_file,
  force_if,
  word_definitions,
  failure_definitions,
].join("\n")

// A whole makefile, whose default goal is the target of the first section.
pub fn file(sections: [Text]) -> Text {
  body = hide_make(sections.join("\n"))
  used = Variable.all.filter(variable => body.contains("$({variable.name})"))
  var definitions = used.map(variable => "{variable.name} := {variable.definition}\n")
  if body.contains("$(call force_if,") { definitions.push("{step_definitions}\n") }

  if body.contains("$(call stale_links,") { definitions.push("{link_definitions}\n") }

  if body.contains("$(refuse_own_inputs)") or body.contains("\nall_namesakes = ") {
    definitions.push("{own_input_definitions}\n")
  }

  "{settings}{definitions.join("")}\n{body}"
}
