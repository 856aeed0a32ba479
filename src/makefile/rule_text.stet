// Writes rules and pattern rules, each with its recipe.

part of makefile

// The rules that run the steps, and those that have an output wait for its marker.
pub fn step_rules(patterns: [PatternRule], others: [Rule], is_guarded: Bool) -> Section {
  texts = patterns.map(each => pattern_rule(each, is_guarded))
    + others.map(each => rule(each, is_guarded))
  Section {
    text: texts.join("\n"),
    definitions: [quoted_target, flag_words, begin_step, check_outputs, end_step],
  }
}

// What a rule and a pattern rule have in common, with each piece already escaped for its place.
data RuleBody {
  prerequisites: List<Text>,
  awaited: List<Text>,
  lines: List<Text>,
  outputs: List<Batch>,
  has_list: Bool,
}

// All that comes after the rule's colon. A guarded rule first makes sure that none of its step's
// outputs is its own input.
fn RuleBody.text(take self, is_guarded: Bool) -> Text {
  recipe = checked(@lines, @outputs, @has_list)
  "{after_colon(@prerequisites + order_only(@awaited))}{guard(is_guarded)}{recipe}"
}

fn rule(rule: Rule, is_guarded: Bool = false) -> Text {
  body = RuleBody {
    prerequisites: rule.prerequisites.map(file => name(file, :prerequisite)),
    awaited: rule.awaited.map(file => name(file, :order_only)),
    lines: recipe_lines(rule),
    outputs: output_batches(rule.outputs),
    has_list: rule.dependency_list is not none,
  }

  "{name(rule.target, :target)}:{body.text(is_guarded)}"
}

fn recipe_lines(rule: Rule) -> List<Text> {
  rule.recipe.map(line => recipe_line(trap_prefix(line) + line.map(text => recipe_text(text))))
}

// A static pattern rule, which lists the targets that it's for.
fn pattern_rule(rule: PatternRule, is_guarded: Bool) -> Text {
  pattern = rule.pattern
  body = RuleBody {
    prerequisites: pattern.prerequisites.map(file => name_pattern(file, :prerequisite)),
    awaited: pattern.awaited.map(file => name_pattern(file, :order_only)),
    lines: pattern_lines(rule),
    outputs: batches_of(pattern.outputs.map(file => quoted_pattern(file, rule.stems))),
    has_list: pattern.dependency_list is not none,
  }

  targets = target_list(rule.stems.map(stem => pattern.target.expand(stem)))
  "{targets}: {name_pattern(pattern.target, :target)}:{body.text(is_guarded)}"
}

// A line is written in the way that its longest expansion needs.
fn pattern_lines(rule: PatternRule) -> List<Text> {
  longest = rule.stems.max_by(stem => stem.size) else panic("a pattern has a stem")
  rule.pattern.recipe.map(line => {
    prefix = trap_prefix(line.map(word => word.expand(longest)))
    recipe_line(prefix + line.map(word_pattern))
  })
}

fn name_pattern(template: Template, place: Place) -> Text {
  match template {
    :fixed(file) => name(file, place)
    :around(before, after) => "{escaped(before, place)}%{escaped(after, place)}"
  }
}

// The word was quoted before its stem was cut out, so make's $* needs no quotes of its own.
fn word_pattern(template: Template) -> Text {
  match template {
    :fixed(text) => recipe_text(text)
    :around(before, after) => "{recipe_text(before)}$*{recipe_text(after)}"
  }
}

// A file as one shell word, for each of these stems. They may have quotes of their own to escape.
fn quoted_pattern(template: Template, stems: [Text]) -> Text {
  match template {
    :fixed(file) => recipe_text(shlex.quote(file))
    :around(_, _) if stems.all(stem => is_plain(template.expand(stem))) => word_pattern(template)
    :around(before, after) =>
      "'{inside_quotes(before)}{escaping_quotes("$*")}{inside_quotes(after)}'"
  }
}

fn is_plain(word: Str) -> Bool { shlex.quote(word) == word }

fn inside_quotes(text: Str) -> Text { recipe_text(text.replace("'", `'\''`)) }

// A rule whose target isn't a file.
pub fn phony(action: Rule) -> Section {
  Section { text: "{rule(action)}.PHONY: {name(action.target, :prerequisite)}\n" }
}

// The prerequisite is order-only, since a folder's date changes whenever a file is added to it. The
// /. keeps its name apart from every other target, so a folder can be called "all".
pub fn folder(folder: Folder) -> Section {
  target = "{folder.path}/."
  create = Rule { target, prerequisites: [], recipe: [["@mkdir", "-p", operand(folder.path)]] }
  Section { text: "{target_list(folder.targets)}: | {name(target, :order_only)}\n{rule(create)}" }
}
