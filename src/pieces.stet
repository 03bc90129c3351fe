// Shares the making of a file among the cores, so that it's never all in memory. Each core writes
// the pieces that it made to the sink, while they're still in its cache.
part of output

// One core at a time has the disk catch up once it's this many bytes behind, which leaves little
// for the last sync to wait for.
const sync_interval = 8 << 20

locked type Progress { count: Size, next: Size = 0, unsynced: Size = 0, is_syncing: Bool = false }

fn Progress.next_piece(edit self) -> Size? {
  if @next >= @count { return none }
  @next += 1
  @next - 1
}

fn Progress.stop(edit self) { @next = @count }

// Returns whether the caller should sync.
fn Progress.note_write(edit self, size: Size) -> Bool {
  @unsynced = min(@unsynced + size, sync_interval)
  if @is_syncing or @unsynced < sync_interval { return false }
  (@unsynced, @is_syncing) = (0, true)
  true
}

fn Progress.note_sync(edit self) { @is_syncing = false }

locked port Work = Progress { next_piece, stop, note_write, note_sync }

// What making a piece returned, and for proofs, the bytes that it left.
pub data Made<R> { outcome: R, bytes: ProofOnly<List<u8>> }

// Adds `size` bytes, in pieces of `piece_size` and a last one that may be shorter. `make` fills the
// piece with a given number. Each core has its own worker, which is as its last call left it.
//
// The last two are for proofs, which can't otherwise carry a fact to another core or back. They say
// what `make` expects of a piece's size, and what's then true of the piece.
pub inline fn Sink.put_pieces<W: Copy + Owned, R: Copy + Owned, E: Copy>(
  edit self,
  size: Size,
  piece_size: Size,
  new_worker: concurrent fn() -> W,
  make: concurrent fn(edit W, Size, edit [u8]) -> R fails E | io.Error,
  is_expected: concurrent fn(Size, Int) -> ProofOnly<Bool>,
  is_right: concurrent fn(Size, Made<R>) -> ProofOnly<Bool>,
) -> List<Made<R>> fails E | io.Error {
  require piece_size > 0
  proved require @size + size <= max_size
  proved require every number in 0..size.ceil_div(piece_size) {
    is_expected(number, min(piece_size, size - number * piece_size))
  }

  claim if succeeds {
    @size == old @size + size and result.size == size.ceil_div(piece_size)
  }

  claim if succeeds {
    @contents == old @contents + result.flat_map(made => made.bytes)
  }

  claim if succeeds {
    every number, made in result { is_right(number, made) }
  }

  count = size.ceil_div(piece_size)
  by_core = with Work = Progress { count } {
    cores.map(List.filled(min(cores.count(), count), ()), _ => {
      @make_pieces(size, piece_size, new_worker(), make, is_expected, is_right) catch failure {
        Work.stop()
        fail failure
      }
    })
  }

  prove every jobs in by_core {
    every job in jobs {
      @is_done(job, size, piece_size) and is_right(job.number, job.made)
    }
  }

  var done = List<Done<R>>()
  for jobs in take by_core {
    invariant every job in done {
      @is_done(job, size, piece_size) and is_right(job.number, job.made)
    }

    done.append(jobs)
  }

  put_in_order(edit done, count)
  @append_all(done, size, piece_size)
}

pub fn anything() -> ProofOnly<Bool> { proof_only(true) }

// One core's part of `put_pieces`.
inline fn Sink.make_pieces<W: Copy + Owned, R: Copy + Owned, E: Copy>(
  self,
  size: Size,
  piece_size: Size,
  take worker: W,
  make: fn(edit W, Size, edit [u8]) -> R fails E | io.Error,
  is_expected: fn(Size, Int) -> ProofOnly<Bool>,
  is_right: fn(Size, Made<R>) -> ProofOnly<Bool>,
) -> List<Done<R>> fails E | io.Error {
  require piece_size > 0
  proved require @size + size <= max_size
  proved require every number in 0..size.ceil_div(piece_size) {
    is_expected(number, min(piece_size, size - number * piece_size))
  }

  claim if succeeds {
    every job in result {
      @is_done(job, size, piece_size) and is_right(job.number, job.made)
    }
  }

  var buffer = List<u8>(), done = List<Done<R>>()
  while Work.next_piece() is some(number) and number < size.ceil_div(piece_size) {
    invariant every job in done {
      @is_done(job, size, piece_size) and is_right(job.number, job.made)
    }

    length = min(piece_size, size - number * piece_size)
    buffer.grow_to(length, 0)
    outcome = make(edit worker, number, edit buffer[..length])
    piece = @write_piece(@size + number * piece_size, buffer[..length])
    made = Made { outcome, bytes: piece.bytes }
    prove is_right(number, made)
    done.push(Done { number, piece, made })
  }

  done
}

fn Sink.append_all<R: Copy + Owned>(
  edit self,
  take done: List<Done<R>>,
  size: Size,
  piece_size: Size,
) -> List<Made<R>> {
  proved require @size + size <= max_size
  proved require piece_size > 0 and done.size == size.ceil_div(piece_size)
  proved require every i, job in done { job.number == i and @is_done(job, size, piece_size) }
  claim @size == old @size + size
  claim @contents == old @contents + result.flat_map(made => made.bytes)
  claim result.size == done.size and every i, made in result { identical(made, done[i].made) }

  var all = List<Made<R>>()
  for number, job in take done {
    invariant @size == old @size + min(number * piece_size, size)

    @append(job.piece)
    all.push(job.made)
  }

  all
}

data Done<R> { number: Size, piece: Piece, made: Made<R> }

spec fn Sink.is_done<R>(self, done: Done<R>, size: Int, piece_size: Int) -> Bool {
  @has(done.piece)
    and done.made.bytes == done.piece.bytes
    and done.piece.at == @size + done.number * piece_size
    and done.piece.size == min(piece_size, size - done.number * piece_size)
}

// No proof follows the numbers from core to core, so this checks that each was taken once.
fn put_in_order<R: Copy + Owned>(edit done: List<Done<R>>, count: Size) {
  claim done.size == count and every i, job in done { job.number == i }
  claim every job in done {
    any earlier in old done { identical(job, earlier) }
  }

  done.sort_by_int(job => job.number)
  if done.size != count or any i, job in done { job.number != i } {
    panic("the cores take each piece once")
  }
}

fn Sink.write_piece(self, at: Size, bytes: [u8]) -> Piece {
  draft = @draft else return @write(at, bytes)
  @stop_if_canceled()
  piece = @write(at, bytes)
  if Work.note_write(bytes.size) {
    draft.sync()
    Work.note_sync()
  }

  piece
}
