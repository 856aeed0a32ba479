// Finds rules that differ only by a file's stem.
//
// Comparing every two rules would take quadratic time. Instead each rule lists the few patterns
// that it could come from, and rules meet by a hash of those. These are only proposals, which
// patterns.factor checks.

import xxh
import ./flags
import ./patterns { Member, Pattern, Proposal, Template }
import ./rules { Rule }

// One way to read a rule as a pattern. A text may hold the stem by chance, as a shared util.h does
// in the rule for util.o. So a text gets a gap only if at most `max_uses` rules have it there.
data Reading { member: Member, max_uses: Int }

// For each position in rules of one shape, how many of them have each text there.
type Uses { by_position: List<Map<Text, Int>> }

// Each proposal has at least two rules, and no rule is in two. They're in the order of their rules.
pub fn propose(rules: [Rule]) -> List<Proposal> {
  var by_shape = Map<List<Int>, List<Size>>()
  for index, rule in rules {
    if can_be_factored(rule) { by_shape.get_or_insert(shape(rule), []).push(index) }
  }

  var proposals = List<Proposal>()
  for _, indexes in by_shape {
    if indexes.size > 1 { proposals.append(propose_among(rules, indexes)) }
  }

  proposals.sort_by_int(proposal => proposal.members[0].index)
  proposals
}

// In a pattern rule, make takes a % for the gap, and splits a target at its spaces to find the
// stem. A flag's short name can't be worked out from a stem.
fn can_be_factored(rule: Rule) -> Bool {
  not rule.target.has(' ')
    and not rule.target.has('%')
    and rule.prerequisites.all(file => not file.has('%'))
    and rule.awaited.all(file => not file.has('%'))
    and rule.outputs.all(file => flags.short_name(file) is none)
}

fn shape(rule: Rule) -> List<Int> {
  list_count = if rule.dependency_list is none { 0 } else { 1 }
  [rule.prerequisites.size, rule.outputs.size, list_count, rule.awaited.size]
    + rule.recipe.map(line => line.size)
}

// The rule's target, prerequisites, awaited files, words, dependency list and outputs.
fn texts_of(rule: Rule) -> List<Str> {
  var texts: List<Str> = [rule.target]
  for file in rule.prerequisites { texts.push(file) }
  for file in rule.awaited { texts.push(file) }
  for line in rule.recipe {
    for word in line { texts.push(word) }
  }

  if rule.dependency_list is some(file) { texts.push(file) }
  for file in rule.outputs { texts.push(file) }
  texts
}

fn Uses.among(rules: [Rule], indexes: [Size]) -> Uses {
  var by_position = List<Map<Text, Int>>()
  for index in indexes {
    texts = texts_of(rules[index])
    by_position.grow_to(texts.size, Map())
    for at, text in texts { by_position[at].increment(text) }
  }

  Uses { by_position }
}

fn Uses.counts(self, texts: [Str]) -> List<Int> {
  List.filled_by(texts.size, at => @by_position[at][texts[at]])
}

fn propose_among(rules: [Rule], indexes: [Size]) -> List<Proposal> {
  uses = Uses.among(rules, indexes)
  var groups = Map<u64, List<Reading>>()
  for index in indexes { add_readings(edit groups, rules[index], index, uses) }

  // The pattern that fits the most rules chooses first. In a tie, that's the one with shorter
  // stems.
  var taken = Set<Size>(), proposals = List<Proposal>()
  for group in groups.values().sorted_by(group => -group.size) {
    free = group.filter(reading => not taken.has(reading.member.index))
    [first, _, ..] = free else continue
    for reading in free { taken.add(reading.member.index) }
    pattern = pattern_for(rules[first.member.index], first, uses)
    proposals.push(Proposal { pattern, members: free.map(reading => reading.member) })
  }

  proposals
}

// Adds each of a rule's readings to the group for its pattern's hash.
fn add_readings(edit groups: Map<u64, List<Reading>>, rule: Rule, index: Size, uses: Uses) {
  texts = texts_of(rule)
  counts = uses.counts(texts)
  for stem in candidate_stems(rule) {
    // A text that no other rule has can't be a fixed part of a shared pattern.
    if any at, text in texts { counts[at] == 1 and not text.contains(stem) } { continue }

    var limits = Set<Int>()
    for at, text in texts {
      if text.contains(stem) { limits.add(counts[at]) }
    }

    for max_uses in limits {
      reading = Reading { member: Member { index, stem }, max_uses }
      groups.get_or_insert(hash_of(texts, counts, reading), []).push(reading)
    }
  }
}

fn Reading.gap(self, text: Str, count: Int) -> Int? {
  if count <= @max_uses { find_gap(text, @member.stem) } else { none }
}

// No text has a NUL or a line break, so those can mark a gap and an end.
fn hash_of(texts: [Str], counts: [Int], reading: Reading) -> u64 {
  var hash = xxh.Xxh64.new()
  for at, text in texts {
    if reading.gap(text, counts[at]) is some(gap) {
      hash.add(text[..gap])
      hash.add("\0")
      hash.add(text[gap + reading.member.stem.size..])
    } else {
      hash.add(text)
    }

    hash.add("\n")
  }

  hash.digest()
}

fn pattern_for(rule: Rule, reading: Reading, uses: Uses) -> Pattern {
  texts = texts_of(rule)
  counts = uses.counts(texts)
  templates = List.filled_by(texts.size, at => match reading.gap(texts[at], counts[at]) {
    some(gap) => Template.around(texts[at][..gap], texts[at][gap + reading.member.stem.size..])
    none => Template.fixed(texts[at])
  })

  var next = 1 + rule.prerequisites.size
  var pattern = Pattern { target: templates[0], prerequisites: templates[1..next], recipe: [] }
  pattern.awaited = templates[next..next + rule.awaited.size]
  next += rule.awaited.size
  for line in rule.recipe {
    pattern.recipe.push(templates[next..next + line.size])
    next += line.size
  }

  if rule.dependency_list is not none {
    pattern.dependency_list = templates[next]
    next += 1
  }

  pattern.outputs = templates[next..]
  pattern
}

// A stem is the name of one of the rule's files, up to any dot or whole, with any number of its
// folders. It has to be part of the target. Shorter stems come first.
fn candidate_stems(rule: Rule) -> List<Text> {
  var stems = Set<Text>()
  add_stems(edit stems, rule.target, rule.target)
  for file in rule.prerequisites { add_stems(edit stems, file, rule.target) }
  for file in rule.awaited { add_stems(edit stems, file, rule.target) }
  stems.keys().sorted_by(stem => stem.size)
}

fn add_stems(edit stems: Set<Text>, file: Str, target: Str) {
  name = name_start(file)
  for end in name + 1..=file.size {
    if end < file.size and file[end] != '.' { continue }
    for start in reverse 0..=name {
      if start > 0 and file[start - 1] != '/' { continue }
      if not target.contains(file[start..end]) { break }
      stems.add(file[start..end])
    }
  }
}

fn name_start(path: Str) -> Size {
  if path.find_last('/') is some(slash) { slash + 1 } else { 0 }
}

// Where the stem is in a text. It may be there several times, as "c" is in src/c.c. The likeliest
// place is a whole word, then one in the file's name, and then one that ends a word.
fn find_gap(text: Str, stem: Str) -> Int? {
  var best: Int? = none, best_rank = (false, false, false), from = 0
  while text.bytes[from..].find_bytes(stem) is some(offset) {
    decreases text.size - from

    at = from + offset
    end = at + stem.size
    starts_word = at == 0 or not (is_in_word(text[at - 1]) or text[at - 1] == '.')
    ends_word = end == text.size or not is_in_word(text[end])
    rank = (starts_word and ends_word, not text.bytes[end..].has('/'), ends_word)
    if best is none or rank > best_rank { (best, best_rank) = (at, rank) }
    from = at + 1
  }

  best
}

fn is_in_word(byte: u8) -> Bool { byte.is_letter() or byte.is_digit() or byte >= 0x80 }
