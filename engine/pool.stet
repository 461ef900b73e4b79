// A list whose items keep their positions when others are removed.

pub type Id = u32

pub type Pool<T: Owned> { items: List<T?> = [], vacant: List<Id> = [] }

pub fn Pool.new() -> Pool<T> { Pool {} }

pub fn Pool.add(edit self, take item: T) -> Id {
  if @vacant.pop() is some(id) {
    @items[id] = item
    return id
  }

  @items.push(item)
  u32(@items.size - 1)
}

pub fn Pool.remove(edit self, id: Id) -> T {
  @vacant.push(id)
  @items[id].take() else panic("an id is only removed once")
}

pub inline fn Pool.at(self, id: Id) -> edit T {
  @items[id] else panic("an id isn't used once it's removed")
}

// Every id in use is less than this.
pub fn Pool.id_limit(self) -> Size { @items.size }

pub fn Pool.each(self, visit: fn(Id, T)) {
  for id, slot in @items {
    if slot is some(item) { visit(u32(id), item) }
  }
}
