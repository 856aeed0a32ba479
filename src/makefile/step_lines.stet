// The lines around a step's command, which begin the step, check its outputs and end it.
// flags.stet says what they write in a flag.

part of makefile

// Linux limits a path to 4 KB, and a line that's passed to the shell to 128 KB.
const max_files_per_line = 25

// Shell words for flags, as flags.for_file would give them. `flag_of` takes the name of a shell
// variable that holds a path, and any short name. A line that's about an output with a short name
// gives that in a call. `flag_folder` and `flag_copy` are about the flag in $flag.
const flag_words = [
  "flag_suffix = {paths.flag_suffix}",
  `short_name =`,
  `last_part_of = $${$1\#\#*/}`,
  `flag_of = "$${$1%"$(last_part_of)"}.$(or $2,$(last_part_of))$(flag_suffix)"`,
  `target_flag = $(call flag_of,target,$(short_name))`,
  `output_flag = $(call flag_of,file,$(value 1))`,
  `flag_folder = "$${flag%"$(call last_part_of,flag)"}."`,
  "flag_copy = {recipe_text(flags.hard_link_copy)}",
].join("\n")

// Each of these lines has to begin with this, which is how the failure trap knows it.
const line_start = "{set_target}$(quoted_target)"

// Writes the step's flags. Then it removes the outputs, or one that was left from an earlier build
// would pass for new. That fails for a folder, which may hold sources. `begin_outputs` is for a
// step's later batches.
//
// It also tells the steps with linked outputs that read these, as link_dates.stet asks.
const begin_step = [
  `link_readers =`,
  "begin_step = {line_start}; " + `: > $(target_flag); \`,
  `  $(foreach number,$(link_readers),$(eval due/$(number) := yes))$(begin_outputs)`,
  "begin_outputs = {line_start}; " + `begin() { for file; do : > $(output_flag); \`,
  `  test "$$file" = "$$target" || printf '%s\n' $(output_flag) >> $(target_flag) || return; done; \`,
  `  for file; do if test -e "$$file" || test -h "$$file"; then rm -f -- "$$@"; return; fi; done; \`,
  `  }; begin`,
].join("\n")

// Removes the flags unless a failure is noted in one. That changes their folders' dates, and the
// step may read one of those by another name, so the target mustn't be left older. The shell can't
// tell if a link is.
const end_step = [
  "end_step = {line_start} && " + `end() { for file; do flag=$(output_flag);`,
  `    test ! -s "$$flag" || return; set -- "$$@" $(flag_copy) "$$flag"; shift; done;`,
  `  rm -f -- "$$@" $(target_flag) || return;`,
  `  for flag; do if test -h "$$target" || test $(flag_folder) -nt "$$target"; then`,
  `    case $$target in -) target=./-;; esac; touch -ch -- "$$target" 2>/dev/null; break;`,
  `  fi; done; true; } && end`,
].join(" \\\n")

// Make takes a command that succeeds to have written its target, and doesn't look.
//
// A folder's date says nothing of what's deep inside it, and cleaning can't tell whose files are
// there. So one is refused. It's left in place, since the command may have moved sources into it.
//
// A command such as tar may give its output any date. With an old one the steps that read it
// wouldn't run, and with a future one its own step wouldn't run again. So it's touched. A failure
// to do that doesn't stop the build, as a command may leave a file that belongs to another user.
//
// A hard link shares its date with another file, which may be a source. So it becomes a copy first.
//
// It notes its own failure, since a command that succeeded may have deleted every flag.
const check_outputs = [
  "check_outputs = {line_start}; " + `check() { status=0; for file; do`,
  `  case $$file in /*) path=$$file;; *) path=./$$file;; esac;`,
  `  if test ! -e "$$file" && test ! -h "$$file"; then`,
  `    status=1; printf "%s: its step didn't write it\n" "$$file" >&2;`,
  `  elif test -d "$$file" && test ! -h "$$file"; then`,
  `    status=1; printf "%s: its step wrote a folder, not a file\n" "$$file" >&2;`,
  `  else`,
  `    if test -n "$$(find "$$path" -prune -links +1)"; then`,
  `      printf "%s: making this hard link a copy, with a date of its own\n" "$$file" >&2;`,
  `      flag=$(output_flag); rm -f -- $(flag_copy) && cp -pPR -- "$$path" $(flag_copy) &&`,
  `        rm -f "$$path" && mv -- $(flag_copy) "$$path" || return;`,
  `    fi; touch -ch "$$path";`,
  `  fi; done; test $$status = 0 || for file; do echo >> $(output_flag); done 2>/dev/null;`,
  `  return $$status; }; check`,
].join(" \\\n")

// Some of a step's outputs, as shell words. One whose flag has a short name is in a batch by
// itself.
data Batch { words: List<Text>, short_name: Text? = none }

fn batches_of(words: [Text]) -> List<Batch> {
  words.chunks(max_files_per_line).map(chunk => Batch { words: chunk })
}

fn output_batches(outputs: [Text]) -> List<Batch> {
  var ordinary = List<Text>(), long = List<Batch>()
  for file in outputs {
    word = recipe_text(shlex.quote(file))
    short_name = flags.short_name(file)
    if short_name is none {
      ordinary.push(word)
    } else {
      long.push(Batch { words: [word], short_name })
    }
  }

  batches_of(ordinary) + long
}

// The command that passes the batch to the shell function in one of the makefile's variables.
fn Batch.command(self, variable: Str) -> Text {
  reference = if @short_name is some(short) { "call {variable},{short}" } else { "{variable}" }
  "$({reference}) {@words.join(" ")}"
}

fn batch_lines(variable: Str, outputs: [Batch]) -> List<Text> {
  outputs.map(batch => "\t@{batch.command(variable)}\n")
}

// Puts the beginning of a step before a recipe's lines, and its check and its end after them.
fn checked(lines: [Text], outputs: [Batch], has_list: Bool = false) -> Text {
  if outputs.is_empty() { return lines.join("") }

  var recipe =
    batch_lines("begin_step", outputs[..1]) + batch_lines("begin_outputs", outputs[1..]) + lines
  if has_list { recipe.push(recipe_line(["$(note_new_list)"])) }
  if outputs is [only] and only.words.size == 1 and not has_list {
    recipe.push("\t@{only.command("check_outputs")} && {only.command("end_step")}\n")
  } else {
    recipe += batch_lines("check_outputs", outputs) + batch_lines("end_step", outputs)

    // That may have touched the marker.
    recipe += outputs.map(batch => recipe_line(["@touch -ch --"] + batch.words))
  }

  recipe.join("")
}
