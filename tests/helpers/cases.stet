// The helpers that the scripts in test/ use too. A script can't import a .tests file.

import random
import rowmend { Dependency, Effort, Table }

pub data Case { input: Table, dependencies: List<Dependency> }

pub fn depends(to: Str, from: [Text]) -> Dependency { Dependency { from: copy from, to } }

// Limits that can stop the search at any stage, even on a small table.
pub const small_limits = Effort {
  tries_per_row: 12,
  rounds: 4,
  rivals_per_group: 4,
  appeal_tries_per_row: 100,
  joint_tries: 200,
  joint_group_size: 8,
}

// Draws each limit from below the one that's given.
pub fn random_effort(edit rng: random.Rng, below: Effort) -> Effort {
  Effort {
    tries_per_row: rng.below(below.tries_per_row),
    rounds: rng.below(below.rounds),
    rivals_per_group: rng.below(below.rivals_per_group),
    appeal_tries_per_row: rng.below(below.appeal_tries_per_row),
    joint_tries: rng.below(below.joint_tries),
    joint_group_size: rng.below(below.joint_group_size),
  }
}
