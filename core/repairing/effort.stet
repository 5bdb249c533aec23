// The limits on a repair's search: the first is for plans.stet, and the others are for appeals/.

// How hard to look for a cheap repair. The dependencies hold in the result whatever this says. Sets
// of dependencies that share no column are searched apart, and each gets these limits in full.
pub data Effort {
  // How many sets of cells to compare for one row, before settling for a greedy choice.
  tries_per_row: Size = 200,
  // How many times to go over the groups whose rows might pay less with another value.
  rounds: Size = 16,
  // How many other values to try for a group in one round.
  rivals_per_group: Size = 4,
  // Once appeals have compared this many sets of cells for one row, its groups get no more of them.
  // This keeps the time in proportion to the rows, even if nearly every cell is wrong.
  appeal_tries_per_row: Size = 1_000,
  // How many sets of cells joint appeals may compare altogether. They change the values of several
  // groups at once, and start from the dearest rows.
  joint_tries: Size = 100_000,
  // Joint appeals leave out groups with more rows than this, which would use up all their tries.
  joint_group_size: Size = 200,
}
