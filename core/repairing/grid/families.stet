// Sorts rules into families, each of which is repaired by a search of its own.

import graph
import ../../rules { Rule }

// The positions of rules that share columns, directly or through each other. No change that's made
// for one family can matter to another.
pub type Family = List<Size>

pub spec fn is_in_a_family(families: [Family], index: Size) -> Bool {
  any family in families { family.has(index) }
}

pub fn families_of(rules: [Rule]) -> List<Family> {
  claim every index in 0..rules.size { is_in_a_family(result, index) }

  var columns = graph.UnionFind.new()
  for rule in rules {
    for column in rule.from { _ = columns.union(column, rule.to) }
  }

  roots = rules.map(rule => columns.find(rule.to))
  List<Size>.filled_by(rules.size, index => index).group_by(index => roots[index]).values()
}
