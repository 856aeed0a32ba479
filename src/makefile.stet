// Assembles a makefile for GNU make. The parts in makefile/ write its sections.

part makefile/escapes, makefile/words, makefile/rule_text, makefile/step_lines
part makefile/failures, makefile/forced_steps, makefile/link_dates
part makefile/list_reader, makefile/lists, makefile/own_inputs, makefile/cleaning

import shlex
import ./cleanup { Cleanup }
import ./flags
import ./folders { Folder }
import ./namesakes { Namesakes }
import ./paths
import ./patterns { PatternRule, Template }
import ./rules { Rule, operand }
import ./shell_lines

// A source is never remade by one of make's own rules, as a.c would be from an a.y beside it. A
// command that runs another make still gets those. A failed command leaves no output that looks
// new. An output that's a symbolic link has a date of its own, wherever it leads.
const settings = """
  # Generated by makerules. Change the steps, and not this file.
  MAKEFLAGS += --no-builtin-rules --check-symlink-times
  unexport MAKEFLAGS
  .SUFFIXES:
  .DELETE_ON_ERROR:

  """

const quoted_target = "quoted_target = '{escaping_quotes("$@")}'"

// Make's options that are single letters.
const make_letters = `make_letters = $(filter-out --% -I% -O%,$(firstword $(MFLAGS)))`

// A piece of a makefile, and the blocks of definitions that it uses. A block comes after any that
// it needs as make reads it.
pub data Section { text: Text, definitions: List<Text> = [] }

// A whole makefile, whose default goal is the target of the first section. The definitions go at
// the top, once each, however many sections use them.
pub fn file(sections: [Section]) -> Text {
  var blocks = Set<Text>()
  for section in sections { blocks.extend(section.definitions) }

  var body = blocks.map(block => "{block}\n").join("")
  for section in sections {
    body.push('\n')
    body.add(section.text)
  }

  body = hide_make(body)
  "{settings}{character_definitions(body)}{body}"
}
