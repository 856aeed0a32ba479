// The folders that have to exist before a step can write its outputs.

import ./paths
import ./steps { Job }

// `targets` are the rules that wait for the folder to exist.
pub data Folder { path: Text, targets: List<Text> }

// `targets` has the target of each job's rule.
pub fn needed(jobs: [Job], targets: [Text]) -> List<Folder> {
  require targets.size == jobs.size

  var waiting = Map<Text, Set<Text>>()
  for index, job in jobs {
    for output in job.outputs {
      if paths.folders(output).first() is some(folder) {
        waiting.get_or_insert(folder, Set()).add(targets[index])
      }
    }
  }

  waiting.map((path, waiters) => Folder { path, targets: waiters.keys() })
}
