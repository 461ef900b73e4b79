// A queue of kinds, at two bytes each and all in one run, so that lanes are split and joined by
// block copies. A Deque takes three bytes for each, and copies them one at a time.
import ./pieces { Kind }

// The kinds before `first` have left. They're dropped once there are enough to pay for the copying.
pub type Queue { kinds: List<Kind> = [], first: Size = 0 } where first <= kinds.size

const least_worth_dropping = 16

pub fn Queue.new() -> Queue { Queue {} }

// Returns the kinds, front first.
pub inline fn Queue.items(self) -> [Kind] { @kinds[@first..] }

pub inline fn Queue.push_back(edit self, kind: Kind) {
  claim @items() == old @items() + [kind]

  @kinds.push(kind)
}

pub inline fn Queue.drop_front(edit self) {
  require @items().size > 0
  claim @items() == (old @items())[1..]

  @first += 1
  if @first >= least_worth_dropping and @first >= @items().size {
    @kinds.remove_range(0, replace(edit @first, 0))
  }
}

pub fn Queue.insert(edit self, index: Size, kind: Kind) {
  require index <= @items().size
  claim @items() == (old @items())[..index] + [kind] + (old @items())[index..]

  @kinds.insert(@first + index, kind)
}

pub fn Queue.remove(edit self, index: Size) -> Kind {
  require index < @items().size
  claim result == (old @items())[index]
  claim @items() == (old @items())[..index] + (old @items())[index + 1..]

  kind = @items()[index]
  if index == 0 { @drop_front() } else { _ = @kinds.remove(@first + index) }
  kind
}

pub fn Queue.append(edit self, behind: Queue) {
  claim @items() == old @items() + behind.items()

  @kinds.extend(behind.items())
}

pub fn Queue.split_off(edit self, index: Size) -> Queue {
  require index <= @items().size
  claim @items() == (old @items())[..index] and result.items() == (old @items())[index..]

  Queue { kinds: @kinds.split_off(@first + index) }
}
