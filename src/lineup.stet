// The nodes that a search names, and whose turn it is to coordinate it.

pub data Takeover { node: Text, at: Duration }

pub type Lineup {
  pub readonly nodes: List<Text>,
  // How many of them have had their turn, including those that were passed over.
  turns: Size = 0,
  pub readonly takeovers: List<Takeover> = [],
}
  claim @turns <= @nodes.size
  claim every j in 0..@nodes.size {
    every i in 0..j { @nodes[i] != @nodes[j] }
  }

// Nobody has had a turn yet.
pub fn Lineup.new(nodes: Set<Text>) -> Lineup {
  claim result.nodes == nodes.keys() and result.turns == 0 and result.takeovers.is_empty()

  Lineup { nodes: nodes.keys() }
}

// Whether the latest turn was that node's.
pub fn Lineup.is_with(self, node: Str) -> Bool { @turns > 0 and @nodes[@turns - 1] == node }

// Gives the search to the next node that's up, and returns that, or none if no node is left.
pub fn Lineup.advance(edit self, down: Set<Text>, now: Duration) -> Text? {
  spec was = old @turns
  claim @nodes == old @nodes

  // A search is given up only if every node that hasn't had its turn is down.
  claim (result is none) == every at in was..@nodes.size { down.has(@nodes[at]) }

  // It goes to a node that's up, past only those that are down, and never back.
  claim if result is some(node) {
    @turns > was
      and node == @nodes[@turns - 1]
      and not down.has(node)
      and every at in was..@turns - 1 { down.has(@nodes[at]) }
  }

  claim if result is some(node) { not @nodes[..was].has(node) }

  // Any node but the first is recorded as taking over, and none that's passed over.
  claim if result is some(node) and node != @nodes[0] {
    @takeovers == old @takeovers + [Takeover { node, at: now }]
  } else {
    @takeovers == old @takeovers
  }

  passed_over = try @nodes[@turns..].find_where(node => not down.has(node))
  @turns += passed_over + 1
  node = @nodes[@turns - 1]
  if @turns > 1 { @takeovers.push(Takeover { node, at: now }) }
  node
}
