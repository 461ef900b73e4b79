// Lets a search for a full loop jump over a stalled line, however long that is.
//
// The search goes back from each full lane to the one whose turn it is there. Those steps are kept
// here as links, until the lane's gate changes. They form trees, and a search that reaches a lane
// can go straight on from its root, which is the first lane behind it that has no link.
//
// A line can be disturbed anywhere, so these are Sleator and Tarjan's link-cut trees. Each tree is
// divided into paths, and each path is a splay tree, so on average a call takes logarithmic time.
import ./traffic { LaneId, no_lane }

type Node {
  // In its splay tree, the lanes that are behind this one on their path, and those that are ahead.
  children: [LaneId; 2] = [no_lane, no_lane],

  // The top of a splay tree has the lane that the back of its path is linked to here, if any.
  parent: LaneId = no_lane,

  is_linked: Bool = false,
}

const behind = 0
const ahead = 1

// The nodes are indexed by lane, and only go as far as has been needed. That of `no_lane` takes the
// writes that are meant for a missing child.
pub type Shortcuts { plain_steps: Size, nodes: List<Node> = [] }

// A line of up to this many lanes is quicker to follow than to keep links for. Tests use fewer.
pub const usual_plain_steps = 8

pub fn Shortcuts.new(plain_steps: Size = usual_plain_steps) -> Shortcuts {
  Shortcuts { plain_steps }
}

// Returns whether there has never been a link.
pub inline fn Shortcuts.is_unused(self) -> Bool { @nodes.is_empty() }

inline fn Shortcuts.is_linked(self, id: LaneId) -> Bool {
  id < @nodes.size and @nodes[id].is_linked
}

// Returns the first lane with no link that's reached from a lane, which may be that lane itself.
pub inline fn Shortcuts.root_of(edit self, id: LaneId) -> LaneId {
  if @is_linked(id) { @find_root(id) } else { id }
}

// Returns whether a search should link a lane to its source, after passing some lanes at rest.
pub inline fn Shortcuts.is_worth_linking(self, source: LaneId, steps: Int) -> Bool {
  steps > @plain_steps or @is_linked(source)
}

// Links a lane to the one whose turn it is there, unless that's been done, and returns their root.
pub fn Shortcuts.link(edit self, id: LaneId, source: LaneId) -> LaneId {
  root = @root_of(source)
  if @is_linked(id) { return root }
  if root == id { panic("a full loop isn't left standing") }
  @nodes.grow_to(Int(max(id, source)) + 1, Node {})
  @splay(id)
  @nodes[id].parent = source
  @nodes[id].is_linked = true
  root
}

// Drops a lane's link, if it has one.
pub inline fn Shortcuts.cut(edit self, id: LaneId) {
  if @is_linked(id) { @unlink(id) }
}

fn Shortcuts.unlink(edit self, id: LaneId) {
  @splay(id)
  node = @nodes[id]
  @nodes[node.children[behind]].parent = node.parent
  @nodes[id] = Node { children: [no_lane, node.children[ahead]] }
}

// Makes one path of the lanes from this one to its root, and returns the back of that.
fn Shortcuts.find_root(edit self, first: LaneId) -> LaneId {
  var top = no_lane, id = first
  while id != no_lane {
    @splay(id)
    @nodes[id].children[ahead] = top
    (top, id) = (id, @nodes[id].parent)
  }

  // It's these two splays that make the next search a short one.
  @splay(first)
  var root = first
  while @nodes[root].children[behind] != no_lane { root = @nodes[root].children[behind] }
  @splay(root)
  root
}

// Returns which child of its parent a lane is, or none at the top of a splay tree.
inline fn Shortcuts.side_of(self, id: LaneId) -> Int? {
  children = @nodes[@nodes[id].parent].children
  if children[behind] == id { behind } else if children[ahead] == id { ahead } else { none }
}

// Raises a lane to the top of its splay tree.
inline fn Shortcuts.splay(edit self, id: LaneId) {
  while @side_of(id) is some(side) {
    parent = @nodes[id].parent
    if @side_of(parent) is some(above) {
      @rotate(if above == side { parent } else { id })
    }

    @rotate(id)
  }
}

// Swaps a lane with its parent, and keeps the order of their path.
inline fn Shortcuts.rotate(edit self, id: LaneId) {
  side = @side_of(id) else panic("the lane is known to have a parent")
  parent = @nodes[id].parent
  grandparent = @nodes[parent].parent
  if @side_of(parent) is some(above) { @nodes[grandparent].children[above] = id }
  inner = replace(edit @nodes[id].children[1 - side], parent)
  @nodes[parent].children[side] = inner
  @nodes[inner].parent = parent
  @nodes[parent].parent = id
  @nodes[id].parent = grandparent
}
