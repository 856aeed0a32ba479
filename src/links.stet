// Links each file's consumers to its producer, and refuses steps that don't fit together.

import graph
import ./paths
import ./problems { Link, Problem }
import ./steps { Job }

pub fn check(jobs: [Job]) fails Problem {
  producers = find_producers(jobs)
  check_folders(jobs, producers)
  check_order(jobs, producers)
}

// Returns the index of the job that writes each file.
fn find_producers(jobs: [Job]) -> Map<Text, Size> fails Problem {
  var producers = Map<Text, Size>()
  for index, job in jobs {
    for file in job.outputs {
      if producers.get(file) is some(first) and first != index {
        fail :two_producers(file, jobs[first].id, job.id)
      }

      producers[file] = index
    }
  }

  producers
}

// Links go by whole names. So a step that read a folder wouldn't wait for the outputs inside it,
// and one that used a file inside an output wouldn't wait for that.
fn check_folders(jobs: [Job], producers: Map<Text, Size>) fails Problem {
  var output_inside = Map<Text, Text>()
  for output, _ in producers {
    for folder in paths.folders(output) {
      if producers.has(folder) { fail :file_is_folder(folder, output) }
      if not output_inside.has(folder) { output_inside[folder] = output }
    }
  }

  for job in jobs {
    for input in job.inputs {
      if output_inside.get(input) is some(output) { fail :file_is_folder(input, output) }
      for folder in paths.folders(input) {
        if producers.has(folder) { fail :file_is_folder(folder, input) }
      }
    }
  }
}

fn check_order(jobs: [Job], producers: Map<Text, Size>) fails Problem {
  var edges = List<(Int, Int)>()
  for index, job in jobs {
    for input in job.inputs {
      if producers.get(input) is some(producer) { edges.push((index, producer)) }
    }
  }

  needs = graph.Graph.from_edges(jobs.size, edges) else panic("over 2^30 steps or links")
  _ = needs.reverse_toposort() catch cycle { fail :cycle(links_of(cycle.nodes, jobs, producers)) }
}

fn links_of(cycle: [u32], jobs: [Job], producers: Map<Text, Size>) -> List<Link> {
  List.filled_by(cycle.size, at => {
    job = jobs[cycle[at]]
    next = Int(cycle[(at + 1) % cycle.size])
    needs = job.inputs.first_where(input => producers.get(input) == next)
      else panic("each job in a cycle reads an output of the next")
    Link { step: job.id, needs }
  })
}

// The outputs that no job reads.
pub fn final_outputs(jobs: [Job]) -> List<Text> {
  var inputs = Set<Text>()
  for job in jobs { inputs.extend(job.inputs) }
  jobs.flat_map(job => job.outputs.filter(output => not inputs.has(output)))
}
