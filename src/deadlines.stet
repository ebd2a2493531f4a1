// A row of places, each of which may have a deadline. Changing one, or finding the next that has
// passed, takes a number of steps that grows with the logarithm of the row's size.

// This is after any time that a clock can show.
const far_off = Moment.from_seconds(500_000_000_000)

// A complete binary tree, in which node n holds the earlier of nodes 2n and 2n + 1. The root is
// node 1, and place p is node `width + p`.
pub type Deadlines { width: Int, nodes: List<Moment> }

pub fn Deadlines.new(places: Size) -> Deadlines {
  var width = 1
  while width < places { width *= 2 }
  Deadlines { width, nodes: List.filled(2 * width, far_off) }
}

pub fn Deadlines.set(edit self, place: Size, deadline: Moment?) {
  var node = @width + place
  @nodes[node] = deadline else far_off
  while node > 1 {
    node /= 2
    @nodes[node] = min(@nodes[2 * node], @nodes[2 * node + 1])
  }
}

// The lowest place, at or above `first`, whose deadline is now or earlier.
pub fn Deadlines.next_passed(self, first: Size, now: Moment) -> Size? {
  if first >= @width { return none }

  // Move right, to the largest subtree that starts where this one ends, until one has a match.
  var node = @width + first
  while @nodes[node] > now {
    while node % 2 == 1 { node /= 2 }
    if node == 0 { return none }
    node += 1
  }

  while node < @width {
    node = if @nodes[2 * node] <= now { 2 * node } else { 2 * node + 1 }
  }

  node - @width
}
