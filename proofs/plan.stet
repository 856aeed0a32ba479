// Lemmas that carry what's known of the jobs and their rules over to the steps and the plan.

part of makerules

proof fn survives_factoring(step: Step, job: steps.Job, all: [Rule], build: BuildFile) {
  require steps.is_job_for(job, step), rules.has_rule_for(job, all)
  require every rule in all { build.includes(rule) }
  claim any rule: Rule { build.carries_out(step, rule) }

  if all.first_where(rule => rules.is_rule_for(rule, job, all)) is some(own) {
    prove build.carries_out(step, own)
  }
}

// A list with the same rules, and no more of them, has no room for a repeat.
proof fn targets_stay_distinct(all: [Rule], build: BuildFile) {
  require all.all_distinct(rule => rule.target), build.is_listed_by(all)
  claim every listed: List<Rule> {
    if build.is_listed_by(listed) { listed.all_distinct(rule => rule.target) }
  } by {
    same_rules_are_distinct(all, listed)
  }
}

proof fn same_rules_are_distinct(all: [Rule], listed: [Rule]) {
  require all.all_distinct(rule => rule.target), listed.size == all.size
  require every rule in all { listed.has(rule) }
  claim listed.all_distinct(rule => rule.target)

  pigeonhole(all, rule => rule.target, listed.map(rule => rule.target))
}

proof fn no_other_rules(
  all_steps: [Step],
  jobs: [steps.Job],
  targets: [Text],
  all: [Rule],
  build: BuildFile,
) {
  require steps.are_jobs_for(jobs, all_steps), rules.all_belong_to(all, jobs, targets)
  require rules.are_markers_for(build.markers, jobs, targets), build.is_listed_by(all)
  claim every rule: Rule {
    if build.includes(rule) { build.accounts_for(rule, all_steps) }
  }
}

proof fn one_writer(jobs: [steps.Job], targets: [Text], all: [Rule], build: BuildFile) {
  require links.have_one_producer(jobs), rules.all_belong_to(all, jobs, targets)
  require all.all_distinct(rule => rule.target), build.is_listed_by(all)
  claim build.writes_each_file_once()
}

proof fn targets_are_made(
  all_steps: [Step],
  jobs: [steps.Job],
  targets: [Text],
  all: [Rule],
  markers: [Marker],
) {
  require steps.are_jobs_for(jobs, all_steps), rules.all_belong_to(all, jobs, targets)
  require rules.are_markers_for(markers, jobs, targets)
  require every target in targets {
    any rule in all { rule.target == target }
  }

  claim every rule in all { is_made(rule.target, all_steps, markers) }
  claim every marker in markers {
    any rule in all { rule.target == marker.file }
  }
}

// Whichever of a cycle's steps came first would need another before it.
proof fn cycle_never_starts(cycle: [Link], all: [Step], order: [u32], count: Int) {
  require is_cycle(cycle, all), can_run_in(order, all), 0 <= count <= order.size
  claim every position in 0..count {
    every link in cycle { Int(order[position]) != link.step.index }
  }

  if count > 0 { cycle_never_starts(cycle, all, order, count - 1) }
}

proof fn cycle_has_no_order(cycle: [Link], all: [Step], order: [u32]) {
  about is_cycle(cycle, all), can_run_in(order, all)
  claim not (is_cycle(cycle, all) and can_run_in(order, all))

  if is_cycle(cycle, all) and can_run_in(order, all) {
    cycle_never_starts(cycle, all, order, order.size)
    prove cycle[0].step.index < all.size
  }
}
