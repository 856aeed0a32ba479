// Pattern rules, and the check that they expand to the rules that they replace.

import ./rules { Rule }

// A name or a word, which may have a gap for the stem.
pub type Template = fixed(Text) | around(before: Text, after: Text)

pub data Pattern { target: Template, prerequisites: List<Template>, recipe: List<List<Template>> }

// It applies only to these stems, so it can't capture a file that some other step was to make.
pub data PatternRule { pattern: Pattern, stems: List<Text> }

// A guess that some rules, given by their indexes, are one pattern with different stems.
pub data Proposal { pattern: Pattern, members: List<Member> }
pub data Member { index: Size, stem: Text }

pub data Factored { rules: List<Rule>, patterns: List<PatternRule> }

pub fn Template.expand(self, stem: Str) -> Text {
  match self {
    :fixed(text) => text
    :around(before, after) => "{before}{stem}{after}"
  }
}

pub fn Pattern.expand(self, stem: Str) -> Rule {
  Rule {
    target: @target.expand(stem),
    prerequisites: expand_all(@prerequisites, stem),
    recipe: @recipe.map(line => expand_all(line, stem)),
  }
}

fn expand_all(templates: [Template], stem: Str) -> List<Text> {
  templates.map(template => template.expand(stem))
}

// Replaces rules by the proposed patterns. A rule stays as it is unless a pattern gives it back
// exactly, so a wrong guess can only make the file longer.
pub fn factor(rules: [Rule], proposals: [Proposal]) -> Factored {
  var is_replaced = List.filled(rules.size, false), patterns = List<PatternRule>()
  for proposal in proposals {
    var stems = List<Text>()
    for member in proposal.members {
      if not is_replaced[member.index]
          and proposal.pattern.expand(member.stem) == rules[member.index] {
        is_replaced[member.index] = true
        stems.push(member.stem)
      }
    }

    if not stems.is_empty() {
      patterns.push(PatternRule { pattern: proposal.pattern, stems })
    }
  }

  var explicit = List<Rule>()
  for index, rule in rules {
    if not is_replaced[index] { explicit.push(rule) }
  }

  Factored { rules: explicit, patterns }
}
