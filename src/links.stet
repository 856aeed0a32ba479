// Links each file's consumers to its producer, and refuses steps that don't fit together.

import graph
import ./paths
import ./problems { Link, Problem, StepId }
import ./steps { Job, are_numbered, is_used }

pub spec fn have_one_producer(jobs: [Job]) -> Bool {
  every a, first in jobs {
    every b, second in jobs {
      every file in first.outputs {
        if second.outputs.has(file) { a == b }
      }
    }
  }
}

pub spec fn both_write(file: Text, first: StepId, second: StepId, jobs: [Job]) -> Bool {
  any b, later in jobs {
    later.id == second
      and later.outputs.has(file)
      and any earlier in jobs[..b] { earlier.id == first and earlier.outputs.has(file) }
  }
}

// Whether the order has every job, and has each one after the producers of what it needs.
pub spec fn can_run_in(order: [u32], jobs: [Job]) -> Bool {
  (every index in 0..jobs.size {
    any listed in order { Int(listed) == index }
  })
    and every at, consumer in order {
      consumer < jobs.size and every index, job in jobs {
        if any file in job.outputs { jobs[consumer].needs(file) } {
          any earlier in 0..at { Int(order[earlier]) == index }
        }
      }
    }
}

// Whether each of these jobs needs a file that the next writes, and the last one that the first
// does.
pub spec fn is_cycle(cycle: [Link], jobs: [Job]) -> Bool {
  cycle.size > 0
    and (every link in cycle { link.step.index < jobs.size })
    and every at, link in cycle {
      jobs[link.step.index].id == link.step
        and jobs[link.step.index].needs(link.needs)
        and jobs[cycle[if at + 1 < cycle.size { at + 1 } else { 0 }].step.index].outputs.has(
          link.needs
        )
    }
}

spec fn is_cleaned(file: Text, jobs: [Job], extras: [Text]) -> Bool {
  extras.has(file) or any job in jobs { job.outputs.has(file) }
}

// Whether a file is named and so is one inside it, and cleaning removes at least one of the two.
pub spec fn is_used_as_folder(file: Text, inner: Text, jobs: [Job], extras: [Text]) -> Bool {
  paths.is_inside(inner, file)
    and (is_used(file, jobs) or extras.has(file))
    and (is_used(inner, jobs) or extras.has(inner))
    and (is_cleaned(file, jobs, extras) or is_cleaned(inner, jobs, extras))
}

// Whether this job needs the file, and none writes it.
pub spec fn is_source_of(file: Text, id: StepId, jobs: [Job]) -> Bool {
  (any job in jobs { job.id == id and job.needs(file) })
    and not any job in jobs { job.outputs.has(file) }
}

pub spec fn has_no_source(files: [Text], jobs: [Job]) -> Bool {
  every file in files {
    if any job in jobs { job.needs(file) } {
      any job in jobs { job.outputs.has(file) }
    }
  }
}

// Returns an order in which the jobs could run. `extras` are the other files that cleaning removes.
pub fn check(jobs: [Job], extras: [Text] = []) -> List<u32> fails Problem {
  proved require are_numbered(jobs)
  claim if fails problem {
    problem is :two_producers(_, _, _)
      | :file_is_folder(_, _)
      | :extra_file_is_source(_, _)
      | :cycle(_)
  }

  claim if fails :file_is_folder(file, inner) { is_used_as_folder(file, inner, jobs, extras) }
  claim if fails :extra_file_is_source(file, id) {
    extras.has(file) and is_source_of(file, id, jobs)
  }

  claim if succeeds { has_no_source(extras, jobs) }
  claim if fails :cycle(cycle) { is_cycle(cycle, jobs) }
  claim if succeeds { have_one_producer(jobs) and can_run_in(result, jobs) }
  claim if fails :two_producers(file, first, second) { both_write(file, first, second, jobs) }

  producers = find_producers(jobs)
  check_folders(jobs, producers, extras)
  check_sources(jobs, producers, extras)
  find_order(jobs, producers)
}

spec fn lists_producers(producers: Map<Text, Size>, jobs: [Job]) -> Bool {
  (every index, job in jobs {
    every file in job.outputs { producers.get(file) == index }
  }) and every file, index in producers { index < jobs.size and jobs[index].outputs.has(file) }
}

// Returns the index of the job that writes each file.
fn find_producers(jobs: [Job]) -> Map<Text, Size> fails Problem {
  claim if succeeds { lists_producers(result, jobs) }
  claim if fails :two_producers(file, first, second) { both_write(file, first, second, jobs) }

  var producers = Map<Text, Size>()
  for index, job in jobs {
    invariant every file, at in producers { at < index and jobs[at].outputs.has(file) }

    for file in job.outputs {
      if producers.get(file) is some(first) and first != index {
        fail :two_producers(file, jobs[first].id, job.id)
      }

      producers[file] = index
    }
  }

  producers
}

// Links go by whole names. So a step that read a folder wouldn't wait for the outputs inside it,
// and one that used a file inside an output wouldn't wait for that.
//
// Extra files count as outputs here. Otherwise cleaning could remove a folder at an extra file's
// path, a folder that's an input, or a link in a source's path.
fn check_folders(jobs: [Job], producers: Map<Text, Size>, extras: [Text]) fails Problem {
  proved require lists_producers(producers, jobs)
  claim if fails problem {
    problem is :file_is_folder(file, inner) and is_used_as_folder(file, inner, jobs, extras)
  }

  cleaned = Set.of(producers.keys() + extras)
  var cleaned_inside = Map<Text, Text>()
  for file in cleaned {
    invariant every folder, inner in cleaned_inside {
      cleaned.has(inner) and paths.is_inside(inner, folder)
    }

    for folder in paths.folders(file) {
      if cleaned.has(folder) { fail :file_is_folder(folder, file) }
      if not cleaned_inside.has(folder) { cleaned_inside[folder] = file }
    }
  }

  for job in jobs {
    for input in job.needed_files() {
      if cleaned_inside.get(input) is some(inner) { fail :file_is_folder(input, inner) }
      for folder in paths.folders(input) {
        if cleaned.has(folder) { fail :file_is_folder(folder, input) }
      }
    }
  }
}

// Cleaning never removes a source, since no build could bring it back.
fn check_sources(jobs: [Job], producers: Map<Text, Size>, extras: [Text]) fails Problem {
  proved require lists_producers(producers, jobs)
  claim if succeeds { has_no_source(extras, jobs) }
  claim if fails problem {
    problem is :extra_file_is_source(file, id) and extras.has(file) and is_source_of(file, id, jobs)
  }

  unwritten = Set.of(extras.filter(file => not producers.has(file)))
  if unwritten.is_empty() { return }
  for job in jobs {
    for file in job.needed_files() {
      if unwritten.has(file) { fail :extra_file_is_source(file, job.id) }
    }
  }
}

fn find_order(jobs: [Job], producers: Map<Text, Size>) -> List<u32> fails Problem {
  proved require lists_producers(producers, jobs), are_numbered(jobs)
  claim if fails :cycle(cycle) { is_cycle(cycle, jobs) }
  claim if succeeds { can_run_in(result, jobs) }

  var edges = List<(Int, Int)>()
  for index, job in jobs {
    invariant every done in 0..index { has_edges(edges, done, jobs[done], producers) }

    needed = job.needed_files()
    for at, input in needed {
      invariant every done in 0..index { has_edges(edges, done, jobs[done], producers) }
      invariant every file in needed[..at] { has_edge(edges, index, file, producers) }

      if producers.get(input) is some(producer) { edges.push((index, producer)) }
    }
  }

  needs = graph.Graph.from_edges(jobs.size, edges) else panic("over 2^30 steps or links")
  needs.reverse_toposort() catch cycle { fail :cycle(links_of(cycle.nodes, jobs, producers)) }
}

spec fn has_edges(edges: [(Int, Int)], index: Int, job: Job, producers: Map<Text, Size>) -> Bool {
  (every file in job.inputs { has_edge(edges, index, file, producers) })
    and every file in job.awaited { has_edge(edges, index, file, producers) }
}

spec fn has_edge(edges: [(Int, Int)], index: Int, file: Text, producers: Map<Text, Size>) -> Bool {
  if producers.get(file) is some(producer) {
    any edge in edges { edge.0 == index and edge.1 == producer }
  }
}

// The graph library doesn't prove that its cycle is one, so each link is checked here.
fn links_of(cycle: [u32], jobs: [Job], producers: Map<Text, Size>) -> List<Link> {
  proved require lists_producers(producers, jobs), are_numbered(jobs)
  claim is_cycle(result, jobs)

  if cycle.is_empty() { panic("a cycle has a job") }
  List.filled_by(cycle.size, at => {
    job = jobs[cycle[at]]
    next = Int(cycle[(at + 1) % cycle.size])
    needs = job.needed_files().first_where(input => producers.get(input) == next)
      else panic("each job in a cycle reads an output of the next")
    Link { step: job.id, needs }
  })
}

pub spec fn is_final(file: Text, jobs: [Job]) -> Bool {
  (any job in jobs { job.outputs.has(file) }) and not any job in jobs { job.inputs.has(file) }
}

// The outputs that no job reads.
pub fn final_outputs(jobs: [Job]) -> List<Text> {
  claim every file: Text { result.has(file) == is_final(file, jobs) }

  var inputs = Set<Text>()
  for at, job in jobs {
    invariant every file: Text {
      inputs.has(file) == any done in jobs[..at] { done.inputs.has(file) }
    }

    inputs.extend(job.inputs)
  }

  jobs.flat_map(job => job.outputs.filter(output => not inputs.has(output)))
}
