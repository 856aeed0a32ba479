// Lemmas that carry what's known of the jobs and their rules over to the steps and the plan.

part of makerules

proof fn survives_factoring(step: Step, job: steps.Job, all: [Rule], build: BuildFile) {
  require steps.is_job_for(job, step), rules.has_rule_for(job, all)
  require every rule in all { build.includes(rule) }
  claim any rule: Rule { build.carries_out(step, rule) }
}

proof fn outputs_are_targets(step: Step, job: steps.Job, all: [Rule], files: [Text]) {
  require steps.is_job_for(job, step), rules.has_rule_for(job, all)
  require files == all.map(rule => rule.target)
  claim every file: Text {
    if step.writes(file) { files.has(file) }
  }
}

// A list with the same rules, and no more of them, has no room for a repeat.
proof fn targets_stay_distinct(all: [Rule], build: BuildFile) {
  require all.all_distinct(rule => rule.target), build.is_listed_by(all)
  claim every listed: List<Rule> {
    if build.is_listed_by(listed) { listed.all_distinct(rule => rule.target) }
  } by {
    same_rules_are_distinct(all, listed)
  }
}

proof fn same_rules_are_distinct(all: [Rule], listed: [Rule]) {
  require all.all_distinct(rule => rule.target), listed.size == all.size
  require every rule in all { listed.has(rule) }
  claim listed.all_distinct(rule => rule.target)

  pigeonhole(all, rule => rule.target, listed.map(rule => rule.target))
}
