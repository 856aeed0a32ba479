fn step(take command: List<Argument>) -> Step { Step { name: "step", command } }

fn copy_step(from: Str, to: Str) -> Step { step([:word("cp"), :input(from), :output(to)]) }

test "a whole makefile" {
  parser = step([:word("yacc"), :input("a.y"), :output("gen/a.c"), :hidden_output("gen/a.h")])
  link = step([:word("cc"), :input("./gen/a.c"), :word("-o"), :output("app")])
  expect plan([link, parser]).text().replace("\t", "--->") == """
    # Generated by makerules. Change the steps, and not this file.
    MAKEFLAGS += --no-builtin-rules --check-symlink-times
    unexport MAKEFLAGS
    .SUFFIXES:
    .DELETE_ON_ERROR:
    quoted_target = '$(subst ','\\'',$@)'
    flag_suffix = .unfinished&
    short_name =
    last_part_of = $$\{$1\\#\\#*/}
    flag_of = "$$\{$1%"$(last_part_of)"}.$(or $2,$(last_part_of))$(flag_suffix)"
    target_flag = $(call flag_of,target,$(short_name))
    output_flag = $(call flag_of,file,$(value 1))
    flag_folder = "$$\{flag%"$(call last_part_of,flag)"}."
    flag_copy = "$$flag.unfinished&"
    link_readers =
    begin_step = target=$(quoted_target); : > $(target_flag); \\
      $(foreach number,$(link_readers),$(eval due/$(number) := yes))$(begin_outputs)
    begin_outputs = target=$(quoted_target); begin() \{ for file; do : > $(output_flag); \\
      test "$$file" = "$$target" || printf '%s\\n' $(output_flag) >> $(target_flag) || return; done; \\
      for file; do if test -e "$$file" || test -h "$$file"; then rm -f -- "$$@"; return; fi; done; \\
      }; begin
    check_outputs = target=$(quoted_target); check() \{ status=0; for file; do \\
      case $$file in /*) path=$$file;; *) path=./$$file;; esac; \\
      if test ! -e "$$file" && test ! -h "$$file"; then \\
        status=1; printf "%s: its step didn't write it\\n" "$$file" >&2; \\
      elif test -d "$$file" && test ! -h "$$file"; then \\
        status=1; printf "%s: its step wrote a folder, not a file\\n" "$$file" >&2; \\
      else \\
        if test -n "$$(find "$$path" -prune -links +1)"; then \\
          printf "%s: making this hard link a copy, with a date of its own\\n" "$$file" >&2; \\
          flag=$(output_flag); rm -f -- $(flag_copy) && cp -pPR -- "$$path" $(flag_copy) && \\
            rm -f "$$path" && mv -- $(flag_copy) "$$path" || return; \\
        fi; touch -ch "$$path"; \\
      fi; done; test $$status = 0 || for file; do echo >> $(output_flag); done 2>/dev/null; \\
      return $$status; }; check
    end_step = target=$(quoted_target) && end() \{ for file; do flag=$(output_flag); \\
        test ! -s "$$flag" || return; set -- "$$@" $(flag_copy) "$$flag"; shift; done; \\
      rm -f -- "$$@" $(target_flag) || return; \\
      for flag; do if test -h "$$target" || test $(flag_folder) -nt "$$target"; then \\
        case $$target in -) target=./-;; esac; touch -ch -- "$$target" 2>/dev/null; break; \\
      fi; done; true; } && end
    make_letters = $(filter-out --% -I% -O%,$(firstword $(MFLAGS)))
    force_unless_file = $(if $(wildcard $1),$(if $(wildcard $1/.), \\
      $(shell test -h './$(subst ','\\'',$(subst \\,,$1))' || echo .FORCE)),.FORCE)
    force_if = $(if $(wildcard $1),.FORCE)
    ifneq ($(findstring i,$(make_letters)),)
    ifneq ($(filter-out 1,$(MAKE_RESTARTS)),)
    force_if =
    endif
    endif
    allow_interrupts := $(shell undo='env --default-signal=INT,QUIT'; \\
      trap '$$undo true 2>/dev/null && echo $$undo' INT; kill -INT $$$$; true)
    failure_trap = step_flag=$(call flag_of,0,$(short_name)); step_flags=; \\
      all_flags() \{ test ! -f "$$step_flag" || printf "%s\\n" "$$step_flag"; \\
        test ! -s "$$step_flag" || cat < "$$step_flag"; }; \\
      note() \{ printf "%s\\n" "$$\{step_flags:-$$(all_flags)}" | while IFS= read -r flag; do \\
        case $$flag in *"$(flag_suffix)") echo >> "$$flag" || \{ test -d $(flag_folder) && \\
          chmod -- u+wx $(flag_folder) && echo >> "$$flag"; };; esac; done; }; \\
      trap "test \\$$? = 0 || note 2>/dev/null" EXIT; \\
      case $$1 in "target="*|"own() "*|"rm -f "*|"touch "*) eval "$$1"; exit;; esac; \\
      step_flags=$$(all_flags); \\
      trap "kill \\$$!; wait; exit 1" TERM; \\
      trap "$(if $(allow_interrupts),,kill \\$$!;) wait; exit 1" HUP INT QUIT; \\
      step_line="exec $$1"; case $$\{1%% *} in "'\\''"-*) step_line=$$1;; */*) ;; \\
        *) if PATH=/dev/null command -v -- "$$\{1%% *}" > /dev/null; then step_line=$$1; fi;; esac; \\
      shift; \{ true 7<&0; } 2>/dev/null || exec < /dev/null; \\
      \{ $(allow_interrupts) $(SHELL) -c "$$step_line" "$$@" <&7 7<&- & } 7<&0; wait $$!
    trapped = -c '$(failure_trap)' $(quoted_target)
    trap_words = $(SHELL) $(trapped) '"$$@"' sh
    trapped_if_ignoring = -c
    ifneq ($(findstring i,$(make_letters)),)
    trapped_if_ignoring = $(trapped)
    endif
    as_words = $(subst \\, ,$(subst %,[,$(subst $(if ,, ),*,$1)))
    as_names = $(subst *,\\ ,$(subst :,\\:,$(subst ;,\\;,$1)))
    as_targets = $(subst [,\\%,$(call as_names,$1))
    may_be_link = $(and $(subst $(abspath $1)?,,$(realpath $1)?),$(wildcard $1), \\
      $(subst $(realpath $(dir $1))/$(notdir $1)?,,$(realpath $1)?), \\
      $(if $(findstring t,$(make_letters)),,yes))
    compare_links = newer() \{ inputs=; tests=; while test $$\\# -gt 0; do \\
        test -h "$$1" && for input in $$2; do \\
          inputs=$$inputs$$input?; tests=$$tests-o?-path?$$input?-newer?$$1?; hops=0; \\
          while test -h "$$input" && test $$((hops += 1)) -le 40; do next=$$(readlink "$$input"); \\
            case $$next in /*) input=$$next;; *) input=$$\{input%/*}/$$next;; esac; \\
            find "$$input" -prune -newer "$$1"; done; done; shift 2; done; \\
        test -z "$$inputs" || find $$inputs ! -prune $$tests; } 2>/dev/null; \\
      stale() \{ IFS=?; test -z "$$(newer "$$@")" || while test $$\\# -gt 0; do \\
        test -z "$$(newer "$$1" "$$2")" || printf '%s\\\\' "$$1"; shift 2; done; }; stale
    stale_links = $(if $(strip $1),$(call as_targets,$(call as_words,$(shell $(compare_links) $1))))
    this_folder := $(or $(wildcard /proc/self/cwd),$(CURDIR))

    all: app gen/a.h
    .PHONY: all

    gen/a.c gen/a.h: gen/%: gen/a.c.marker
    --->@touch -ch gen/$*

    app: gen/a.c
    --->@$(begin_step) app
    --->cc ./gen/a.c -o app
    --->@$(check_outputs) app && $(end_step) app

    gen/a.c.marker: a.y
    --->@$(begin_step) gen/a.c gen/a.h
    --->@rm -f gen/a.c.marker
    --->yacc a.y gen/a.c
    --->@touch gen/a.c.marker
    --->@$(check_outputs) gen/a.c gen/a.h
    --->@$(end_step) gen/a.c gen/a.h
    --->@touch -ch -- gen/a.c gen/a.h

    # Run a step if it didn't finish, or if one of its outputs is missing or is a folder.
    app: $(call force_unless_file,app) $(call force_if,.app.unfinished&)
    gen/a.c.marker: $(call force_unless_file,gen/a.c) $(call force_unless_file,gen/a.h) \\
        $(call force_if,gen/.a.c.unfinished&) \\
        $(call force_if,gen/.a.h.unfinished&) \\
        $(call force_if,gen/.a.c.marker.unfinished&)
    .PHONY: .FORCE

    # If a step fails, note that in its flags, even if it deleted them.
    app gen/a.c.marker: private .SHELLFLAGS = $(trapped)

    # Run a step if its output is a link that's older than an input.
    $(call stale_links,$(if $(call may_be_link,app),./app ./gen/a.c)): .FORCE
    ifeq ($(findstring n,$(make_letters))$(findstring q,$(make_letters)),)
    ifneq ($(call may_be_link,app),)
    gen/a.c.marker: private link_readers += 2
    app: $(this_folder)/./app
    $(this_folder)/./app: .FORCE gen/a.c.marker
    --->$(if $(value due/2),@rm -f app)
    endif
    endif

    gen/a.c.marker: | gen/.
    gen/.:
    --->@mkdir -p gen

    clean:
    --->@rm -f app gen/a.c.marker gen/a.c gen/a.h 2>/dev/null || true
    --->@for flag in '.app.unfinished&' 'gen/.a.c.unfinished&' 'gen/.a.h.unfinished&' 'gen/.a.c.marker.unfinished&' ; do test ! -e "$$flag" || set -- "$$@" "$$flag.unfinished&" "$$flag"; done; test $$# = 0 || rm -f "$$@" 2>/dev/null || true
    --->@rmdir gen 2>/dev/null || true
    --->rm -f app gen/a.c.marker gen/a.c gen/a.h
    .PHONY: clean

    """
}

test "no steps make a file that does nothing" {
  expect plan([]).text().contains("\nall:\n.PHONY: all\n")
}

const variable_characters = ascii_set("abcdefghijklmnopqrstuvwxyz_")

// Make takes a variable that isn't defined to be empty, and says nothing.
test "a makefile defines each variable that it uses" {
  all_steps: List<Step> = each(
    [],
    [step([:word("touch"), :output("a=b")])],
    [step([:word("cc"), :dependency_list("a.d")])],
    [copy_step("src/a", "b")],
    [copy_step("src/a", "out/a")],
  )

  text = plan(all_steps, Options { extra_files: [each("logs/a", "core")] }).text()
  for use in text.replace("$$", "").split_text("$(") {
    rest = use.trim_prefix("call ")
    end = rest.bytes.skip(0, variable_characters)
    name = rest[..end]
    if name.is_empty() or rest.get(end) is not some(')' | ',') { continue }
    is_local = name is "path" | "field" | "number"
    expect is_local or text.contains("\n{name} =") or text.contains("{name} :=")
  }
}

test "two spellings of a file are one file" {
  expect plan([copy_step("a", "x/b"), copy_step("c", "./x//b")]) fails :two_producers("x/b", _, _)
  expect plan([copy_step("./a", "b"), copy_step(".//b", "a")]) fails :cycle([_, _])
}

test "the default target can be renamed, and can't be a file" {
  steps_with_all = [each(copy_step("all", "b"), copy_step("a", "./all"))]
  expect plan(steps_with_all) fails :target_is_taken("all")
  expect plan(steps_with_all, Options { default_target: "build" }).default_rule.target == "build"
  expect plan([], Options { default_target: "" }) fails :bad_target("", :not_a_file)
  expect plan([], Options { default_target: each(".all", "a%") }) fails :bad_target(_, :not_a_goal)
}

test "a step waits for the folder of each of its outputs" {
  several = step([:word("gen"), :output("a/x"), :output("a/y"), :output("b/c/z"), :output("../w")])
  expect plan([several, copy_step("src/in", "a/out")]).folders == [
    Folder { path: "a", targets: ["a/x.marker", "a/out"] },
    Folder { path: "b/c", targets: ["a/x.marker"] },
  ]
}

test "the clean target can be renamed, and can't be a file or the default target" {
  writes_clean = [copy_step("a", "clean")]
  expect plan(writes_clean) fails :target_is_taken("clean")
  expect plan(writes_clean, Options { clean_target: "tidy" }).cleanup.target == "tidy"
  expect plan([], Options { clean_target: "./all" }) fails :target_is_taken("all")
}

test "steps with several outputs are factored too" {
  stems_given: List<Text> = ["sql", "json"]
  parsers = stems_given.map(stem => step([
    :word("yacc"),
    :input("{stem}.y"),
    :output("{stem}.tab.c"),
    :hidden_output("{stem}.tab.h"),
  ]))

  build = plan(parsers)
  expect build.rules.is_empty()
  expect build.text().contains(
    "sql.tab.c.marker json.tab.c.marker: %.tab.c.marker: %.y\n\t@$(begin_step) $*.tab.c $*.tab.h\n"
      + "\t@rm -f $*.tab.c.marker\n\tyacc $*.y $*.tab.c\n"
  )
}

test "a pattern keeps the outputs of each step, even those that no word names" {
  build = plan([("a", "a.h"), ("b", "b.h"), ("c", "other.h")].map(((stem, header)) => step([
    :word("gen"),
    :output("{stem}.c"),
    :hidden_output(header),
  ])))

  expect build.patterns.any(rule => rule.pattern.outputs == [:around("", ".c"), :around("", ".h")])
  expect build.rules.any(rule => rule.outputs == ["c.c", "other.h"])
}

// With so few files, generated steps often share them. Some have two spellings.
table File | spelling: Str | canonical: Str {
  a_source | "a.c"         | "a.c"
  b_source | "./b.c"       | "b.c"
  a_object | "out/a.o"     | "out/a.o"
  a_again  | "out//a.o"    | "out/a.o"
  b_object | "out/b.o"     | "out/b.o"
  a_header | "a.h"         | "a.h"
  b_header | "b.h"         | "b.h"
  a_marker | "a.h.marker"  | "a.h.marker"
}

data Sketch { input: File?, header: File?, output: File, second_output: File? }

fn Sketch.inputs(self) -> List<File> { [@input, @header].filter_map(file => file) }

fn Sketch.outputs(self) -> List<File> { [some(@output), @second_output].filter_map(file => file) }

fn Sketch.step(self) -> Step {
  inputs = @inputs().map(file => Argument.input(file.spelling))
  step([Argument.word("tool")] + inputs + @outputs().map(file => Argument.output(file.spelling)))
}

fn names(files: [File]) -> List<Text> { files.map(file => "{file.canonical}") }

test "a plan is refused for a true reason, or else has each step's rule" (
  first: Sketch,
  second: Sketch,
  third: Sketch?,
) {
  sketches = [some(first), some(second), third].filter_map(sketch => sketch)
  build = plan(sketches.map(sketch => sketch.step())) catch problem {
    match problem {
      :two_producers(file, a, b) => {
        expect a.index != b.index
        expect [a.index, b.index].all(at => names(sketches[at].outputs()).has(file))
      }
      :cycle(cycle) => for at, link in cycle {
        expect names(sketches[link.step.index].inputs()).has(link.needs)
        expect names(sketches[cycle[(at + 1) % cycle.size].step.index].outputs()).has(link.needs)
      }
      else => panic("{problem}")
    }

    return
  }

  by_target = Map.of(build.expanded(), rule => (rule.target, rule))
  expect by_target.size == build.expanded().size
  expect build.cleanup.files.sorted() == by_target.keys().sorted()
  var files = Set<Text>(), outputs = Set<Text>()
  for sketch in sketches {
    files.extend(names(sketch.inputs() + sketch.outputs()))
    outputs.extend(names(sketch.outputs()))
    command = (sketch.inputs() + sketch.outputs()).map(file => "{file.spelling}")
    for output in names(sketch.outputs()) {
      is_only = Set.of(names(sketch.outputs())).size == 1
      rule = if is_only { by_target[output] } else { by_target[by_target[output].prerequisites[0]] }
      expect rule.prerequisites == names(sketch.inputs())
      expect rule.outputs == Set.of(names(sketch.outputs())).keys()
      expect rule.recipe.filter(line => not line[0].starts_with("@")) == [["tool"] + command]
    }
  }

  expect build.cleanup.files.all(file => outputs.has(file) or not files.has(file))
}

// What plan says against a step called "join", if anything.
fn objection(arguments: [Argument]) -> Text? {
  _ = plan([Step { name: "join", command: [Argument.word("cat")] + arguments }]) catch problem {
    return "{problem}"
  }

  none
}

test "a stream can only be redirected once" {
  expect objection([:stdin("a"), :stdin("b"), :stdout("c")])
    == "step 0 (join) redirects standard input more than once"
  expect objection([:stdin("a"), :stdout("c"), :stdout("c")])
    == "step 0 (join) redirects standard output more than once"
  expect objection([:stdin("a"), :stdout("c")]) is none
}

test "a step has one dependency list, which counts as an output" {
  expect objection([:dependency_list("a.d"), :hidden_dependency_list("b.d")])
    == "step 0 (join) has more than one dependency list"
  expect objection([:dependency_list("a.d"), :joined_dependency_list("-MF", "./a.d")]) is none
  expect objection([:stdout("a.d"), :hidden_dependency_list("a.d")]) is none
  expect plan([step([:word("cc"), :dependency_list("/dev/null")])]) fails :bad_path(
    _, _, :is_device,
  )

  sharing = ["a.o", "b.o"].map(file => step([:word("cc"), :output(file), :dependency_list("a.d")]))
  expect plan(sharing) fails :two_producers("a.d", _, _)
}

test "steps with lists share a pattern, however the list is given" {
  (form, words) =
    each((0, "cc out/a.d a.c out/a.o"), (1, "cc -MFout/a.d a.c out/a.o"), (2, "cc a.c out/a.o"))
  build = plan(["a", "b"].map(stem => {
    file = "out/{stem}.d"
    lists: List<Argument> = [
      :dependency_list(file),
      :joined_dependency_list("-MF", file),
      :hidden_dependency_list(file),
    ]
    step([:word("cc"), lists[form], :input("{stem}.c"), :output("out/{stem}.o")])
  }))

  expect build.rules.is_empty()
  expect build.patterns[0].pattern.dependency_list == Template.around("out/", ".d")
  rule = build.expanded()[0]
  expect rule.dependency_list == "out/a.d" and rule.outputs == ["out/a.d", "out/a.o"]
  expect rule.prerequisites == ["a.c"] and rule.recipe[1].join(" ") == words
  expect build.cleanup.files.has("out/b.d")
}

fn awaiting(stem: Str, header: Str) -> Step {
  step([
    :word("cc"),
    :input("{stem}.c"),
    :output("{stem}.o"),
    :dependency_list("{stem}.d"),
    :awaited(header),
  ])
}

test "an awaited file is kept apart from the inputs and the command" {
  build = plan([awaiting("a", "./gen//a.h"), awaiting("b", "gen/b.h")])
  rule = build.expanded()[0]
  expect rule.prerequisites == ["a.c"] and rule.awaited == ["gen/a.h"]
  expect rule.recipe[1] == ["cc", "a.c", "a.o", "a.d"]
  expect build.text().contains(": %.o.marker: %.c | gen/%.h\n")
}

test "a file that's both awaited and an input is an input" {
  rule = plan([awaiting("a", "./a.c")]).rules[0]
  expect rule.prerequisites == ["a.c"] and rule.awaited.is_empty()
}

test "only a step with a list can await a file" {
  expect objection([:input("a"), :output("b"), :awaited(each("a", "v.h"))])
    == "step 0 (join) awaits a file, but has no dependency list to say whether it read it"
}

test "an awaited file counts for cycles" {
  _ = plan([
    awaiting("a", "gen/v.h"),
    copy_step("app", "gen/v.h"),
    copy_step("a.o", "app"),
  ]) catch :cycle(cycle) {
    expect cycle.map(link => "{link.step.index} {link.needs}") == ["0 gen/v.h", "1 app", "2 a.o"]
    return
  }

  panic("the cycle wasn't found")
}

test "an awaited file's name is checked and kept clear, as an input's is" {
  expect plan([awaiting("a", "*.h")]) fails :bad_path(_, "*.h", :has_wildcard)
  expect plan([awaiting("a", "a.d")]) fails :cycle([_])
  expect plan([awaiting("a", "clean")]) fails :target_is_taken("clean")
  expect plan([awaiting("a", "gen"), copy_step("v", "gen/v.h")]) fails :file_is_folder("gen", _)
  expect plan([awaiting("a", "a.o.marker")]).markers[0].file == "a.o.marker_"
  expect plan([awaiting("a", ".a.o.unfinished&")]) fails :bad_path(_, _, :bad_end)
}

fn plan_with_extras(extra_files: List<Text>) -> BuildFile {
  plan([copy_step("src/a.txt", "out/b.txt")], Options { extra_files })
}

test "an extra file that's given twice, or is an output, counts once" {
  expect plan_with_extras(["core", "./core", "out//b.txt"]).cleanup.files == ["out/b.txt", "core"]
  expect plan_with_extras(["./out/b.txt"]).text() == plan_with_extras([]).text()
}

test "a path that's bad for an output is bad for an extra file" {
  expect plan_with_extras(["core", "*.gcda"]) fails :bad_extra_file("*.gcda", :has_wildcard)
  expect plan_with_extras(["tmp/"]) fails :bad_extra_file("tmp/", :not_a_file)
  expect plan_with_extras([""]) fails :bad_extra_file("", :not_a_file)
  expect plan_with_extras(["x/../y"]) fails :bad_extra_file("x/../y", :goes_back_up)
  expect plan_with_extras(["/dev/null"]) fails :bad_extra_file("/dev/null", :is_device)
  expect plan_with_extras(["//dev/./null"]) fails :bad_extra_file("//dev/./null", :is_device)
}

test "an extra file changes only the clean rule, even if the build has a use for its name" {
  all_steps = [awaiting("a", "v.h"), awaiting("b", "v.h"), copy_step("v.in", "v.h")]
  extra: Text = each("logs/run", "a.d", "v.h", "a.o.marker", ".v.h.unfinished", "all", "clean")
  build = plan(all_steps, Options { extra_files: [extra] })
  expect build.cleanup.files.count(file => file == extra) == 1
  expect build.text().cut_text("\nclean:").0 == plan(all_steps).text().cut_text("\nclean:").0
}

test "a source can't be an extra file, whether it's read or awaited" {
  all_steps = [copy_step("a.o", "app"), awaiting("a", "inc//v.h")]
  (path, file) = each(("a.c", "a.c"), (".//a.c", "a.c"), ("inc/v.h", "inc/v.h"))
  _ = plan(all_steps, Options { extra_files: ["a.o", path] }) catch problem {
    expect problem == :extra_file_is_source(file, StepId { index: 1, name: "step" })
    return
  }

  panic("the source was accepted")
}

test "an extra file can't hold another file or be inside one, just as an output can't" {
  expect plan_with_extras(["out"]) fails :file_is_folder("out", "out/b.txt")
  expect plan_with_extras(["./src"]) fails :file_is_folder("src", "src/a.txt")
  expect plan_with_extras(["out/b.txt/x"]) fails :file_is_folder("out/b.txt", "out/b.txt/x")
  expect plan_with_extras(["src/a.txt/x"]) fails :file_is_folder("src/a.txt", "src/a.txt/x")
  expect plan_with_extras(["logs/a/b", "logs"]) fails :file_is_folder("logs", "logs/a/b")
  expect plan_with_extras(["src/a", "src/a.txt~", "ou"]).cleanup.files.size == 4
}

test "make only compares extra files with sources that have the same file name" {
  all_steps = [copy_step("src/a", "out/a")]
  (extra, is_compared) = each(("logs/a", true), ("logs/b", false), ("out/a", false))
  text = plan(all_steps, Options { extra_files: [extra] }).text()
  expect text.contains("extra_sources") == is_compared
  expect not plan(all_steps).text().contains("extra")
}
