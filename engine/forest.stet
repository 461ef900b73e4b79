// Links between lanes, which form trees. A lane has one link at most, to a lane behind it, and its
// root is the first lane with no link that it leads to. shortcuts.stet says what they're for.
//
// Any link can be cut, so these are Sleator and Tarjan's link-cut trees. Each tree is divided into
// paths, and each path is a splay tree, so on average a call takes logarithmic time.
import ./traffic { LaneId, no_lane }

type Node {
  // In its splay tree, the lanes that are behind this one on their path, and those that are ahead.
  children: [LaneId; 2] = [no_lane, no_lane],

  // The top of a splay tree has the lane that the back of its path is linked to here, if any.
  parent: LaneId = no_lane,

  is_linked: Bool = false,
}

const behind = 0
const ahead = 1

// The nodes are indexed by lane, and only go as far as has been needed. That of `no_lane` takes the
// writes that are meant for a missing child.
pub type Forest { nodes: List<Node> }

pub fn Forest.new() -> Forest { Forest { nodes: [] } }

// Returns whether there has never been a link. Most factories have none, and skip looking for them.
pub inline fn Forest.is_unused(self) -> Bool { @nodes.is_empty() }

pub inline fn Forest.is_linked(self, id: LaneId) -> Bool {
  id < @nodes.size and @nodes[id].is_linked
}

// Returns the first lane with no link that's reached from a lane, which may be that lane itself.
pub inline fn Forest.root_of(edit self, id: LaneId) -> LaneId {
  if @is_linked(id) { @find_root(id) } else { id }
}

// Links a lane to one behind it, unless that's been done, and returns their root.
pub fn Forest.link(edit self, id: LaneId, source: LaneId) -> LaneId {
  root = @root_of(source)
  if @is_linked(id) { return root }
  if root == id { panic("a full loop isn't left standing") }
  @nodes.grow_to(Int(max(id, source)) + 1, Node {})
  @splay(id)
  @nodes[id].parent = source
  @nodes[id].is_linked = true
  root
}

// Drops a lane's link, if it has one.
pub inline fn Forest.cut(edit self, id: LaneId) {
  if @is_linked(id) { @unlink(id) }
}

fn Forest.unlink(edit self, id: LaneId) {
  @splay(id)
  node = @nodes[id]
  @nodes[node.children[behind]].parent = node.parent
  @nodes[id] = Node { children: [no_lane, node.children[ahead]] }
}

// Makes one path of the lanes from this one to its root, and returns the back of that.
fn Forest.find_root(edit self, first: LaneId) -> LaneId {
  var top = no_lane, id = first
  while id != no_lane {
    @splay(id)
    @nodes[id].children[ahead] = top
    (top, id) = (id, @nodes[id].parent)
  }

  // It's these two splays that make the next search a short one.
  @splay(first)
  var root = first
  while @nodes[root].children[behind] != no_lane { root = @nodes[root].children[behind] }
  @splay(root)
  root
}

// Returns which child of its parent a lane is, or none at the top of a splay tree.
inline fn Forest.side_of(self, id: LaneId) -> Int? {
  children = @nodes[@nodes[id].parent].children
  if children[behind] == id { behind } else if children[ahead] == id { ahead } else { none }
}

// Raises a lane to the top of its splay tree.
inline fn Forest.splay(edit self, id: LaneId) {
  while @side_of(id) is some(side) {
    parent = @nodes[id].parent
    if @side_of(parent) is some(above) {
      @rotate(if above == side { parent } else { id })
    }

    @rotate(id)
  }
}

// Swaps a lane with its parent, and keeps the order of their path.
inline fn Forest.rotate(edit self, id: LaneId) {
  side = @side_of(id) else panic("the lane is known to have a parent")
  parent = @nodes[id].parent
  grandparent = @nodes[parent].parent
  if @side_of(parent) is some(above) { @nodes[grandparent].children[above] = id }
  inner = replace(edit @nodes[id].children[1 - side], parent)
  @nodes[parent].children[side] = inner
  @nodes[inner].parent = parent
  @nodes[parent].parent = id
  @nodes[id].parent = grandparent
}
