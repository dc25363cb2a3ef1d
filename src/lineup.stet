// The nodes that a search names, and whose turn it is to coordinate it.

pub data Takeover { node: Text, at: Duration }

pub type Lineup {
  pub readonly nodes: List<Text>,
  // How many of them have had their turn, including those that were passed over.
  turns: Size = 0,
  pub readonly takeovers: List<Takeover> = [],
}

// Nobody has had a turn yet.
pub fn Lineup.new(nodes: Set<Text>) -> Lineup { Lineup { nodes: nodes.keys() } }

// Whether the latest turn was that node's.
pub fn Lineup.is_with(self, node: Str) -> Bool { @turns > 0 and @nodes[@turns - 1] == node }

// Gives the search to the next node that's up, and returns that, or none if no node is left.
pub fn Lineup.advance(edit self, down: Set<Text>, now: Duration) -> Text? {
  passed_over = try @nodes[@turns..].find_where(node => not down.has(node))
  @turns += passed_over + 1
  node = @nodes[@turns - 1]
  if @turns > 1 { @takeovers.push(Takeover { node, at: now }) }
  node
}
