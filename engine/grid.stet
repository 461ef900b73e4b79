// A map from tiles to small values, in which neighboring tiles are close together in memory.
//
// The plane is cut into chunks of 16 by 16 tiles, and only those in use are kept, in a hash table.
// A chunk has a bit for each tile, and packs its values in the order of those bits, so an empty
// tile costs one bit.
import ./pieces { Direction, Tile }

// A chunk's x and y are those of its tiles, divided by 16.
type Chunk<T: Plain> {
  x: Int,
  y: Int,
  values: List<T> = [],

  // Each word of bits is four rows of tiles. `before` counts the bits in the earlier words.
  before: [u8; 4] = [0; 4],
  next_in_bucket: ChunkId = no_chunk,
  in_use: [u64; 4] = [0; 4],
}

type ChunkId = u32
type Offset = Int where 0 <= it < 256

// The first chunk is always empty, so a search that finds nothing needs no case of its own.
const no_chunk: ChunkId = 0

// Few chunks share a bucket, so most searches end at their first try.
const buckets_per_chunk = 4

// A chunk's values grow by this many at a time. Doubling would leave a third of the memory unused.
const growth = 8

pub type Grid<T: Plain> { chunks: List<Chunk<T>>, buckets: List<ChunkId> }

pub fn Grid.new() -> Grid<T> {
  Grid { chunks: [Chunk<T> { x: 0, y: 0 }], buckets: List.filled(buckets_per_chunk, no_chunk) }
}

pub inline fn Grid.get(self, tile: Tile) -> edit T? {
  edit chunk = @chunks[@find(tile.x >> 4, tile.y >> 4)]
  if not chunk.has(offset_of(tile)) { return none }
  chunk.values[chunk.count_before(offset_of(tile))]
}

// The tile has to be empty.
pub fn Grid.add(edit self, tile: Tile, value: T) {
  var id = @find(tile.x >> 4, tile.y >> 4)
  if id == no_chunk { id = @add_chunk(tile.x >> 4, tile.y >> 4) }
  edit chunk = @chunks[id]
  offset = offset_of(tile)
  if chunk.has(offset) { panic("a value is only added to an empty tile") }
  if chunk.values.size % growth == 0 { chunk.values.reserve_exact(growth) }
  chunk.values.insert(chunk.count_before(offset), value)
  chunk.flip(offset)
}

// The tile has to have a value.
pub fn Grid.remove(edit self, tile: Tile) {
  id = @find(tile.x >> 4, tile.y >> 4)
  edit chunk = @chunks[id]
  offset = offset_of(tile)
  if not chunk.has(offset) { panic("a value is only removed from a tile that has one") }
  chunk.values.remove(chunk.count_before(offset))
  chunk.flip(offset)
  if chunk.values.is_empty() { @remove_chunk(id) }
}

// Visits a path of tiles that all have values. Each visit returns the way to the next tile.
pub inline fn Grid.edit_path(edit self, first: Tile, last: Tile, visit: fn(edit T) -> Direction) {
  var tile = first
  loop {
    edit chunk = @chunks[@find(tile.x >> 4, tile.y >> 4)]
    loop {
      if not chunk.has(offset_of(tile)) { panic("a path has a value on each tile") }
      way = visit(edit chunk.values[chunk.count_before(offset_of(tile))])
      if tile == last { return }
      tile = Tile { x: tile.x + way.dx, y: tile.y + way.dy }
      if tile.x >> 4 != chunk.x or tile.y >> 4 != chunk.y { break }
    }
  }
}

inline fn offset_of(tile: Tile) -> Offset { (tile.y & 15) * 16 + (tile.x & 15) }

inline fn Chunk.has(self, offset: Offset) -> Bool {
  ((@in_use[offset / 64] >> (offset % 64)) & 1) == 1
}

inline fn Chunk.count_before(self, offset: Offset) -> Int {
  earlier = @in_use[offset / 64] & ((u64(1) << (offset % 64)) - 1)
  Int(@before[offset / 64]) + earlier.count_ones()
}

fn Chunk.flip(edit self, offset: Offset) {
  @in_use[offset / 64] ^= u64(1) << (offset % 64)
  var count = 0
  for word in 0..3 {
    count += @in_use[word].count_ones()
    @before[word + 1] = u8(count)
  }
}

// Up to 64 chunks in a row get buckets in a row, so the table is read in few places. The
// multipliers are the reciprocals of the plastic number and of its square, which spread those runs
// evenly.
inline fn Grid.bucket_of(self, x: Int, y: Int) -> Int {
  hash = u64.wrap(x >> 6) *% 0xc13f_a9a9_02a6_328f +% u64.wrap(y) *% 0x91e1_0da5_c79e_7b1d
  (Int(hash.mul_high(u64(@buckets.size))) +% x) & (@buckets.size - 1)
}

// The first try has no loop, so a caller that asks about one tile several times shares the work.
inline fn Grid.find(self, x: Int, y: Int) -> ChunkId {
  id = @buckets[@bucket_of(x, y)]
  if @chunks[id].x == x and @chunks[id].y == y { id } else { @find_from(id, x, y) }
}

fn Grid.find_from(self, first: ChunkId, x: Int, y: Int) -> ChunkId {
  var id = first
  while id != no_chunk and (@chunks[id].x != x or @chunks[id].y != y) {
    id = @chunks[id].next_in_bucket
  }

  id
}

fn Grid.add_chunk(edit self, x: Int, y: Int) -> ChunkId {
  id = u32(@chunks.size)
  if @buckets.size < @chunks.size * buckets_per_chunk {
    @buckets = List.filled(@buckets.size * 2, no_chunk)
    for other in 1..id { @link(u32(other)) }
  }

  @chunks.push(Chunk<T> { x, y })
  @link(id)
  id
}

// The last chunk takes the place of the one that's removed.
fn Grid.remove_chunk(edit self, id: ChunkId) {
  last = u32(@chunks.size - 1)
  @unlink(id)
  if id != last { @unlink(last) }
  @chunks.swap_remove(id)
  if id != last { @link(id) }
}

fn Grid.link(edit self, id: ChunkId) {
  bucket = @bucket_of(@chunks[id].x, @chunks[id].y)
  @chunks[id].next_in_bucket = replace(edit @buckets[bucket], id)
}

fn Grid.unlink(edit self, id: ChunkId) {
  bucket = @bucket_of(@chunks[id].x, @chunks[id].y)
  next = @chunks[id].next_in_bucket
  var earlier = @buckets[bucket]
  if earlier == id {
    @buckets[bucket] = next
    return
  }

  while @chunks[earlier].next_in_bucket != id { earlier = @chunks[earlier].next_in_bucket }
  @chunks[earlier].next_in_bucket = next
}
