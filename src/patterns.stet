// Pattern rules, and the check that they expand to the rules that they replace.

import ./rules { Rule }

// A name or a word, which may have a gap for the stem.
pub type Template = fixed(Text) | around(before: Text, after: Text)

pub data Pattern {
  target: Template,
  prerequisites: List<Template>,
  recipe: List<List<Template>>,
  outputs: List<Template> = [],
  dependency_list: Template? = none,
  awaited: List<Template> = [],
}

// It applies only to these stems, so it can't capture a file that some other step was to make.
pub data PatternRule { pattern: Pattern, stems: List<Text> }

// A guess that some rules, given by their indexes, are one pattern with different stems.
pub data Proposal { pattern: Pattern, members: List<Member> }
pub data Member { index: Size, stem: Text }

pub data Factored { rules: List<Rule>, patterns: List<PatternRule> }

pub fn Template.expand(self, stem: Str) -> Text {
  match self {
    :fixed(text) => text
    :around(before, after) => "{before}{stem}{after}"
  }
}

pub fn Pattern.expand(self, stem: Str) -> Rule {
  claim @gives(stem, result)

  Rule {
    target: @target.expand(stem),
    prerequisites: expand_all(@prerequisites, stem),
    recipe: @recipe.map(line => expand_all(line, stem)),
    outputs: expand_all(@outputs, stem),
    dependency_list: @dependency_list.map(list => list.expand(stem)),
    awaited: expand_all(@awaited, stem),
  }
}

fn expand_all(templates: [Template], stem: Str) -> List<Text> {
  templates.map(template => template.expand(stem))
}

spec fn Template.gives(self, stem: Str, text: Text) -> Bool {
  match self {
    :fixed(whole) => text == whole
    :around(before, after) => text.bytes == before.bytes + stem.bytes + after.bytes
  }
}

spec fn all_give(templates: [Template], stem: Str, texts: [Text]) -> Bool {
  texts.size == templates.size
    and every at, template in templates { template.gives(stem, texts[at]) }
}

// Whether putting the stem in each of the pattern's gaps gives exactly this rule.
pub spec fn Pattern.gives(self, stem: Str, rule: Rule) -> Bool {
  @target.gives(stem, rule.target)
    and all_give(@prerequisites, stem, rule.prerequisites)
    and all_give(@outputs, stem, rule.outputs)
    and all_give(@awaited, stem, rule.awaited)
    and match @dependency_list {
      some(list) => rule.dependency_list is some(file) and list.gives(stem, file)
      none => rule.dependency_list is none
    }
    and rule.recipe.size == @recipe.size
    and every at, line in @recipe { all_give(line, stem, rule.recipe[at]) }
}

spec fn any_gives(patterns: [PatternRule], rule: Rule) -> Bool {
  any each in patterns {
    any stem in each.stems { each.pattern.gives(stem, rule) }
  }
}

// Whether the rule is there, as it is or as a pattern and one of its stems.
pub spec fn includes(explicit: [Rule], patterns: [PatternRule], rule: Rule) -> Bool {
  explicit.has(rule) or any_gives(patterns, rule)
}

pub spec fn stem_count(patterns: [PatternRule]) -> Int { patterns.sum(each => each.stems.size) }

// The rule that each pattern gives for each of its stems.
pub fn expand(patterns: [PatternRule]) -> List<Rule> {
  claim every rule: Rule { result.has(rule) == any_gives(patterns, rule) }
  claim result.size == stem_count(patterns)

  var all = List<Rule>()
  for each in patterns { all.append(each.expand()) }
  all
}

fn PatternRule.expand(self) -> List<Rule> {
  claim every rule: Rule {
    result.has(rule) == any stem in @stems { @pattern.gives(stem, rule) }
  }

  claim result.size == @stems.size

  @stems.map(stem => @pattern.expand(stem))
}

// Replaces rules by the proposed patterns. A rule stays as it is unless a pattern gives it back
// exactly, so a wrong guess can only make the file longer.
pub fn factor(rules: [Rule], proposals: [Proposal]) -> Factored {
  // No rule is lost, changed, added or repeated.
  claim every rule in rules { includes(result.rules, result.patterns, rule) }
  claim every rule: Rule {
    if includes(result.rules, result.patterns, rule) { rules.has(rule) }
  }

  claim result.rules.size + stem_count(result.patterns) == rules.size

  var is_replaced = List.filled(rules.size, false), patterns = List<PatternRule>()
  for proposal in proposals {
    invariant is_replaced.count(flag => flag) == stem_count(patterns)
    invariant every index, rule in rules {
      if is_replaced[index] { any_gives(patterns, rule) }
    }

    // The patterns so far give nothing but original rules.
    invariant every rule: Rule {
      if any_gives(patterns, rule) { rules.has(rule) }
    }

    stems = accept(proposal, rules, edit is_replaced)
    if not stems.is_empty() {
      patterns.push(PatternRule { pattern: proposal.pattern, stems })
    }
  }

  var explicit = List<Rule>()
  for index, rule in rules {
    invariant explicit.size + is_replaced[..index].count(flag => flag) == index

    if not is_replaced[index] { explicit.push(rule) }
  }

  Factored { rules: explicit, patterns }
}

// Marks the members that the pattern gives back, and returns their stems.
fn accept(proposal: Proposal, rules: [Rule], edit is_replaced: List<Bool>) -> List<Text> {
  require is_replaced.size == rules.size
  claim is_replaced.size == rules.size
  claim is_replaced.count(flag => flag) == (old is_replaced).count(flag => flag) + result.size
  claim every index, rule in rules {
    if is_replaced[index] and not (old is_replaced)[index] {
      any stem in result { proposal.pattern.gives(stem, rule) }
    }
  }

  claim every stem in result {
    every rule: Rule {
      if proposal.pattern.gives(stem, rule) { rules.has(rule) }
    }
  }

  var stems = List<Text>()
  for member in proposal.members {
    invariant every stem in stems {
      every rule: Rule {
        if proposal.pattern.gives(stem, rule) { rules.has(rule) }
      }
    }

    if is_replaced[member.index] { continue }
    if proposal.pattern.expand(member.stem) == rules[member.index] {
      is_replaced[member.index] = true
      stems.push(member.stem)
    }
  }

  stems
}
