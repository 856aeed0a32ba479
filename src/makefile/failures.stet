// The part of the makefile that notes a step's failure in its flags.
//
// A command may delete its flags, as one that empties its output's folder does, and make runs
// nothing more of a recipe that has failed. With -i it runs all of the rest, which mustn't remove
// the flags. So each line of a step's recipe is run by the failure trap, a shell script that sees
// how it ends.

part of makefile

// Linux limits an argument to 128 KB, and the trap is given a whole line as one.
const max_trapped_bytes = 120_000

// The trap runs the makefile's own lines in place, and only knows them by how they begin.
//
// The first two beginnings are of shell code, which would fail if it were run as a command, so
// step_lines.stet and own_inputs.stet write theirs from these constants. The others are of the
// lines that renew a marker or touch outputs, where it just saves a process.
//
// A step's own `touch` or `rm -f` matches too. Its failure is still noted, but only in the flags
// that it has left, and no signal is passed on to it.
const set_target = "target="
const comparison_function = "own"
const in_place_starts: List<Text> = [set_target, "{comparison_function}() ", "rm -f ", "touch "]
const in_place_pattern = in_place_starts.map(start => "\"{start}\"*").join("|")

// A shell script, whose $0 is the rule's target, and whose arguments are a line and any for that.
//
// If the line fails, that's noted in each of the step's flags, as flags.stet describes. Their paths
// are read before a command runs, in case it deletes them. An output whose folder is gone needs no
// flag, since it's gone too.
//
// A command is run in the background, or the shell couldn't pass on the SIGTERM that make sends
// when it's terminated. It takes its own shell's place for the same reason, unless it's built in or
// would pass for an option of exec.
const failure_trap = [
  `failure_trap = step_flag=$(call flag_of,0,$(short_name)); step_flags=;`,
  `  all_flags() { test ! -f "$$step_flag" || printf "%s\n" "$$step_flag";`,
  `    test ! -s "$$step_flag" || cat < "$$step_flag"; };`,
  `  note() { printf "%s\n" "$${step_flags:-$$(all_flags)}" | while IFS= read -r flag; do`,
  `    case $$flag in *"$(flag_suffix)") echo >> "$$flag" || { test -d $(flag_folder) &&`,
  `      chmod -- u+wx $(flag_folder) && echo >> "$$flag"; };; esac; done; };`,
  `  trap "test \$$? = 0 || note 2>/dev/null" EXIT;`,
  "  case $$1 in {in_place_pattern}) eval \"$$1\"; exit;; esac;",
  `  step_flags=$$(all_flags);`,
  `  trap "kill \$$!; wait; exit 1" TERM;`,
  `  trap "$(if $(allow_interrupts),,kill \$$!;) wait; exit 1" HUP INT QUIT;`,
  `  step_line="exec $$1"; case $${1%% *} in "'\''"-*) step_line=$$1;; */*) ;;`,
  `    *) if PATH=/dev/null command -v -- "$${1%% *}" > /dev/null; then step_line=$$1; fi;; esac;`,
  `  shift; { true 7<&0; } 2>/dev/null || exec < /dev/null;`,
  `  { $(allow_interrupts) $(SHELL) -c "$$step_line" "$$@" <&7 7<&- & } 7<&0; wait $$!`,
].join(" \\\n")

// A shell makes what it runs in the background ignore Ctrl-C. This gives a program that undoes
// that, unless make ignores it too. If there's no such program, the command is sent SIGTERM.
const allow_interrupts = [
  `allow_interrupts := $(shell undo='env --default-signal=INT,QUIT';`,
  `  trap '$$undo true 2>/dev/null && echo $$undo' INT; kill -INT $$$$; true)`,
].join(" \\\n")

// Make only runs a line without a shell if .SHELLFLAGS is -c. So a line that's too long for a shell
// has that, and begins with `trap_words`. With -i its recipe's other lines have to be trapped, so
// it fails.
const failure_definitions = [
  allow_interrupts,
  failure_trap,
  `trapped = -c '$(failure_trap)' $(quoted_target)`,
  `trap_words = $(SHELL) $(trapped) '"$$@"' sh`,
  `trapped_if_ignoring = -c`,
  `ifneq ($(findstring i,$(make_letters)),)`,
  `trapped_if_ignoring = $(trapped)`,
  `endif`,
].join("\n")

fn is_too_long(line: [Text]) -> Bool { line.sum(word => word.size + 1) > max_trapped_bytes }

// What has to come before these words in a recipe.
fn trap_prefix(line: [Text]) -> List<Text> {
  if is_too_long(line) { ["$(trap_words)"] } else { [] }
}

// Has each step's lines trapped.
pub fn trapped_steps(all_rules: [Rule]) -> Section {
  var ordinary = List<Text>(), long = List<Text>()
  for rule in all_rules {
    if rule.outputs.is_empty() { continue }
    if rule.recipe.any(is_too_long) { long.push(rule.target) } else { ordinary.push(rule.target) }
  }

  text = "# If a step fails, note that in its flags, even if it deleted them.\n"
    + shell_flags(ordinary, "trapped")
    + shell_flags(long, "trapped_if_ignoring")
  Section { text, definitions: [quoted_target, make_letters, flag_words, failure_definitions] }
}

fn shell_flags(targets: [Text], variable: Str) -> Text {
  if targets.is_empty() {
    ""
  } else {
    "{target_list(targets)}: private .SHELLFLAGS = $({variable})\n"
  }
}
