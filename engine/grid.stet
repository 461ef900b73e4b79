// A cell for each tile, with neighboring tiles close together in memory.
//
// The plane is cut into chunks of 16 by 16 tiles, and only those in use are kept, in a hash table.
// Packing a chunk's cells to leave out the empty ones saves nearly half of a big base's memory, but
// costs a tenth of its time, since a cell can't be fetched until its chunk's bits have arrived.
import ./cell { Cell }
import ./pieces { Direction, Tile }

const side_bits = 4
const side = 1 << side_bits

// A chunk's x and y are those of its tiles, divided by 16.
type Chunk { x: Int, y: Int, next_in_bucket: ChunkId = no_chunk, piece_count: u16 = 0 }

type Cells = [Cell; side * side]

const no_cells: Cells = [cell.empty; side * side]

type ChunkId = u32

// The first chunk is always empty, so a search that finds nothing needs no case of its own.
const no_chunk: ChunkId = 0

// Few chunks share a bucket, so most searches end at their first try.
const buckets_per_chunk = 4

// The cells are kept apart, so that all that a search reads is small enough to stay in the cache.
pub type Grid { chunks: List<Chunk>, cells: List<Cells>, buckets: List<ChunkId> }

pub fn Grid.new() -> Grid {
  Grid {
    chunks: [Chunk { x: 0, y: 0 }],
    cells: [no_cells],
    buckets: List.filled(buckets_per_chunk, no_chunk),
  }
}

// Only `add` and `remove` may change whether the cell is empty.
pub inline fn Grid.at(self, tile: Tile) -> edit Cell { @cells[@find(tile)][offset_of(tile)] }

// The tile has to be empty.
pub fn Grid.add(edit self, tile: Tile, added: Cell) {
  var id = @find(tile)
  if id == no_chunk { id = @add_chunk(tile.x >> side_bits, tile.y >> side_bits) }
  edit chunk = @chunks[id]
  if not @cells[id][offset_of(tile)].is_empty() { panic("a piece is only added to an empty tile") }
  @cells[id][offset_of(tile)] = added
  chunk.piece_count += 1
}

// The tile has to have a piece.
pub fn Grid.remove(edit self, tile: Tile) {
  id = @find(tile)
  edit chunk = @chunks[id]
  if @cells[id][offset_of(tile)].is_empty() { panic("only a piece that was added is removed") }
  @cells[id][offset_of(tile)] = cell.empty
  chunk.piece_count -= 1
  if chunk.piece_count == 0 { @remove_chunk(id) }
}

// Visits a run of carriers, each of which leads onto the next.
pub inline fn Grid.edit_run(edit self, first: Tile, last: Tile, visit: fn(edit Cell)) {
  var tile = first, way = Direction.east, dx = 1, dy = 0
  loop {
    id = @find(tile)
    loop {
      edit carrier = @cells[id][offset_of(tile)]
      if carrier.is_empty() { panic("a run has a carrier on each tile") }
      visit(edit carrier)
      if tile == last { return }

      // As a branch, this lets the processor run ahead along a straight line.
      if carrier.second_way() != way {
        way = carrier.second_way()
        (dx, dy) = (way.dx, way.dy)
      }

      tile = Tile { x: tile.x + dx, y: tile.y + dy }
      if not @chunks[id].covers(tile) { break }
    }
  }
}

inline fn offset_of(tile: Tile) -> Int { (tile.y & (side - 1)) * side + (tile.x & (side - 1)) }

inline fn Chunk.covers(self, tile: Tile) -> Bool {
  @x == tile.x >> side_bits and @y == tile.y >> side_bits
}

// Up to 64 chunks in a row get buckets in a row, so the table is read in few places. The
// multipliers are the reciprocals of the plastic number and of its square, which spread those runs
// evenly.
inline fn Grid.bucket_of(self, x: Int, y: Int) -> Int {
  hash = u64.wrap(x >> 6) *% 0xc13f_a9a9_02a6_328f +% u64.wrap(y) *% 0x91e1_0da5_c79e_7b1d
  (Int(hash.mul_high(u64(@buckets.size))) +% x) & (@buckets.size - 1)
}

inline fn Grid.find(self, tile: Tile) -> ChunkId {
  id = @buckets[@bucket_of(tile.x >> side_bits, tile.y >> side_bits)]
  if @chunks[id].covers(tile) { id } else { @find_after(id, tile) }
}

fn Grid.find_after(self, first: ChunkId, tile: Tile) -> ChunkId {
  var id = @chunks[first].next_in_bucket
  while id != no_chunk and not @chunks[id].covers(tile) { id = @chunks[id].next_in_bucket }
  id
}

fn Grid.add_chunk(edit self, x: Int, y: Int) -> ChunkId {
  id = u32(@chunks.size)
  if @buckets.size < @chunks.size * buckets_per_chunk {
    @buckets = List.filled(@buckets.size * 2, no_chunk)
    for other in 1..id { @link(u32(other)) }
  }

  @chunks.push(Chunk { x, y })
  @cells.push(no_cells)
  @link(id)
  id
}

// The last chunk takes the place of the one that's removed.
fn Grid.remove_chunk(edit self, id: ChunkId) {
  last = u32(@chunks.size - 1)
  @unlink(id)
  if id != last { @unlink(last) }
  @chunks.swap_remove(id)
  @cells.swap_remove(id)
  if id != last { @link(id) }
}

fn Grid.link(edit self, id: ChunkId) {
  bucket = @bucket_of(@chunks[id].x, @chunks[id].y)
  @chunks[id].next_in_bucket = replace(edit @buckets[bucket], id)
}

fn Grid.unlink(edit self, id: ChunkId) {
  bucket = @bucket_of(@chunks[id].x, @chunks[id].y)
  next = @chunks[id].next_in_bucket
  var earlier = @buckets[bucket]
  if earlier == id {
    @buckets[bucket] = next
    return
  }

  while @chunks[earlier].next_in_bucket != id { earlier = @chunks[earlier].next_in_bucket }
  @chunks[earlier].next_in_bucket = next
}
