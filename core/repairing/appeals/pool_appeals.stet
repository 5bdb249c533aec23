// Works out the verdicts that correct a column and spare the keys that determine it.
//
// A pool is a set of groups that share rows, and have to agree on a column that determines no
// other. If its rows keep their keys, they all have to take one value, and the cheapest is the one
// with the most weight. That needs no search, however many groups there are.

part of appeals

type Pools {
  grid: read Grid,
  // The family's rules whose `to` column determines no other.
  last_rules: List<Size>,
  // For each group that can be appealed, its pool's value, or else the one that it voted for.
  wanted: Map<Size, Value?>,
  // A pool is named by its first group. Only those that disagree are here.
  pool_of: Map<Size, Size> = Map(),
}

// Returns whether any appeal stood. No limit applies, so that no repair costs more than correcting
// one column would. Each group is only in a few of these appeals.
fn Settlement.hear_pools(edit self, pools: Pools) -> Bool {
  proved require @is_sound()
  claim @is_sound()

  var has_won = false
  for motions in pools.motions(@verdicts) {
    invariant @is_sound() and @has_finals_of(old @verdicts)

    rows = Set.of(motions.flat_map(motion => @readers(motion.group))).keys()
    if @appeal(motions, rows) { has_won = true }
  }

  has_won
}

// The verdicts have to be those of the vote.
fn Pools.new(grid: Grid, family: Family, votes: [Verdict]) -> Pools {
  from grid

  keys = Set.of(family.flat_map(rule => grid.rules[rule].from))
  key_rules = family.filter(rule => keys.has(grid.rules[rule].to))
  last_rules = family.filter(rule => not key_rules.has(rule))
  open = grid.groups_under(family).filter(group => not votes[group].is_final)
  var pools = Pools { grid, last_rules, wanted: Map.of(open, group => (group, votes[group].value)) }

  for column, rules in last_rules.group_by(rule => grid.rules[rule].to) {
    var is_seen = List.filled(grid.height, false)
    for first in grid.groups_under(rules) {
      group = grid.groups[first]
      if pools.pool_of.has(first) or grid.common_value(group, group.members) is not none {
        continue
      }

      // A row with a wrong key would join groups that have nothing to do with each other.
      pools.gather(first, column, rules, edit is_seen, may_link: row => {
        follows_verdicts(grid, key_rules, votes, row)
      })
    }
  }

  pools
}

// Adds the pool of a group, by way of the rows that may link their groups. It marks each row that
// it comes to, and skips those that are marked.
fn Pools.gather(
  edit self,
  first: Size,
  column: Size,
  rules: [Size],
  edit is_seen: List<Bool>,
  may_link: fn(Size) -> Bool,
) {
  var groups: List<Size> = [first], rows = List<Size>(), done = 0
  @pool_of[first] = first
  while groups.get(done) is some(group) {
    done += 1
    for member in @grid.groups[group].members {
      if is_seen[member] { continue }
      is_seen[member] = true
      if not may_link(member) { continue }
      rows.push(member)
      for rule in rules {
        next = @grid.group_of(member, rule) else continue
        if @pool_of.has(next) { continue }
        @pool_of[next] = first
        groups.push(next)
      }
    }
  }

  value = heaviest_value(@grid, rows, column) else return
  for group in groups {
    if edit @wanted.get(group) is some(wanted) { wanted = value }
  }
}

// A lock outweighs any weight. A tie goes to the value with more rows, and then to the earliest.
fn heaviest_value(grid: Grid, rows: [Size], column: Size) -> Value? {
  sides = rows.group_by(row => grid.row(row)[column]).values()
  best = try sides.max_by(side => {
    weights = side.filter_map(row => grid.weight(row, column))
    (weights.size < side.size, weights.sum(), side.size, -(side.min() else panic("it has a row")))
  })

  grid.row(best[0])[column]
}

// Returns what has to change in these verdicts: for each pool alone, and then for all together. The
// first help where the table has other faults too. The last is what bounds the cost.
fn Pools.motions(self, verdicts: [Verdict]) -> List<List<Motion>> {
  claim every motions in result { are_open(verdicts, motions) }

  if @pool_of.is_empty() { return [] }

  var all = List<Motion>(), by_pool = Map<Size, List<Motion>>()
  for group, wanted in @wanted {
    invariant are_open(verdicts, all)
      and every _, motions in by_pool { are_open(verdicts, motions) }

    if verdicts[group].is_final or verdicts[group].value == wanted { continue }
    all.push(Motion { group, value: wanted })
    for pool in @pools_served_by(group) {
      by_pool.get_or_insert(pool, []).push(Motion { group, value: wanted })
    }
  }

  by_pool.values() + [all]
}

// An appeal may have given up a key for the sake of a pool, so it's taken back with that pool's.
// Only its first member's pools try that, or each pool in a broad group would plan it all again.
fn Pools.pools_served_by(self, group: Size) -> Set<Size> {
  if @pool_of.get(group) is some(pool) { return Set.of([pool]) }
  member = @grid.groups[group].members[0]
  Set.of(@last_rules.filter_map(rule => @pool_of.get(try @grid.group_of(member, rule))))
}
