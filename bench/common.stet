// The pieces, patterns and checks that the benchmarks share.
import conveyor { Kind, Piece, Sorter, Splitter, Tile }

pub fn at(x: Int, y: Int) -> Tile { Tile { x, y } }

// The benchmarks' lines run east, and fork to the south.
pub const belt: Piece = :belt(:east)
pub const splitter: Piece = :splitter(Splitter { mode: :even, first: :east, second: :south })

pub fn sorter(kind: Kind) -> Piece { :sorter(Sorter { kind, matching: :south, others: :east }) }

// Returns two by two tiles of a line, in which it parts at a splitter and rejoins.
pub fn braid(x: Int, y: Int) -> [(Tile, Piece); 4] {
  [
    (at(x, y), splitter),
    (at(x, y + 1), belt),
    (at(x + 1, y + 1), :belt(:north)),
    (at(x + 1, y), belt),
  ]
}

// Any large prime would do, so long as it doesn't divide the count.
const stride = 7919

// Returns an index below `count` that's far from the last step's. The first `count` steps give each
// index once.
pub fn scattered(step: Int, count: Int) -> Int { step * stride % count }

pub data TooSlow { run: Text, micros: Int, most_micros: Int }

pub fn check_time(run: Str, time: Duration, limit: Duration) {
  if time > limit {
    fail TooSlow { run, micros: time.micros(), most_micros: limit.micros() }
  }
}
