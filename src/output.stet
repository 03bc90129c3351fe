// Saves a file whose pieces are made on all the cores, so that it's never all in memory. Each core
// writes the pieces that it made, while they're still in its cache.
//
// std's saves take their bytes in order from one core, so this goes through the same steps itself.
import cores
import file_changes
import io
import sockets
import system { FsError, OpenFile, Stat }
import tasks
import unix { FileInfo }
import ./destination { Destination, Protected }

// A file that's being made, in a draft or else in memory. It only grows at its end, so it has no
// gaps.
pub type Sink {
  draft: io.File?,
  pub readonly held: List<u8> = [],
  pub readonly size: Size = 0,
  pub readonly contents: ProofOnly<List<u8>> = proof_only([]),
}
  claim @contents.size == @size
  claim @draft is not none or @held == @contents

const max_size = 1 << 56

pub fn Sink.in_memory() -> Sink {
  claim result.size == 0

  Sink { draft: none }
}

// What `fill` puts in the sink goes to a draft, which takes the file's place once it's durable, and
// only if `fill` succeeds and `out` still passes its check. A pipe, a device or a link gets no
// draft here, so its bytes are held back until `fill` is done. So are those of a file that can't be
// written, to learn why.
pub fn save<E>(out: Destination, size: Size, fill: fn(edit Sink) fails E | io.Error)
    fails E | io.Error | Protected {
  if until_signal(out.path, () => save_by_draft(out, size, fill)) { return }

  var sink = Sink.in_memory()
  sink.held.reserve(size)
  fill(edit sink)
  save_whole(out, sink.held)
}

pub spec fn is_saved() -> Bool { Disk.publish returned :done or save_whole returned _ }

fn save_whole(out: Destination, bytes: [u8]) {
  claim if succeeds {
    io.save_or_print returned _ or file_changes.save_by_writer returned _
  }

  claim before io.save_or_print(_, _) { Destination.check(out) returned _ }

  out.check()

  // A pipe has no draft to remove, and its write may be stuck.
  if is_stream(out.path) { return io.save_or_print(out.path, add => add(bytes)) }

  // A link's file gets a draft from std, whose own sync then has nothing left to wait for.
  until_signal(out.path, () => file_changes.save_by_writer(out.path, (edit draft) => {
    draft.add(bytes)
    draft.sync()
    out.check()
    if why_unwritable(out.path, io.stat(out.path)) is some(reason) {
      fail io.Error { path: draft.name, reason }
    }
  }))
}

// Standard output is a stream even if it's redirected to a file, and std follows no link to it.
fn is_stream(path: Path) -> Bool {
  if is_special(path) { return true }
  target = io.stat(path) catch _ { none }
  if target is some(stat) and stat.kind is not :file { return true }
  named = io.stat_no_follow(path) catch _ { none }
  named is some(stat) and stat.kind is not :file and Disk.save_target(path) is :same
}

// std knows these by their names, since one such as /dev/fd/1 may look like a file.
fn is_special(path: Path) -> Bool {
  spelling = path.display()
  ["/dev/", "/proc/", "/sys/"].any(folder => spelling.starts_with(folder))
    and not spelling.starts_with("/dev/shm/")
}

// A draft is only opened for a file that may be written, but its rename would replace any other.
fn why_unwritable(path: Path, found: Stat?) -> FsError? {
  match (try found).kind {
    :file => if FileInfo.check_access(path, :write) is :failed(:denied) { :denied } else { none }
    :folder => :is_folder
    :link => :changed
    else => :not_file
  }
}

// Has Ctrl-C make `work` fail, so that it removes its draft before the signal ends the program.
fn until_signal<R, E>(path: Path, work: fn() -> R fails E | io.Error) -> R fails E | io.Error {
  (outcome, received) = sockets.until_signal([:int, :term, :hup], 5s, work)
  signal = received else return outcome
  Signals.exit_with_signal(signal)
  fail io.error(path, :canceled)
}

// Returns false if there can't be a draft.
fn save_by_draft<E>(out: Destination, size: Size, fill: fn(edit Sink) fails E | io.Error) -> Bool
    fails E | io.Error | Protected {
  // The folder has to stay open for as long as the draft does.
  (_folder, draft) = open_draft(out.path) else return false

  // This only saves time. If there's no room, a write will say so.
  if size > sync_interval { _ = Disk.reserve(draft.handle, 0, size) }

  var sink = Sink { draft }
  {
    fill(edit sink)
    publish(sink, out)
  } catch failure {
    if sink.draft is some(file) { _ = Disk.unlink(file.handle) }
    fail failure
  }

  io.sync_parent(out.path)
  true
}

fn open_draft(path: Path) -> (OpenFile, io.File)? {
  if is_special(path) { return none }

  replaced = io.stat_no_follow(path) catch _ { return none }
  if replaced is some(stat) and stat.kind is not :file { return none }

  // The spelling won't do for the name, which may not be UTF-8.
  (name, spelling) = (try path.name(), path.display())
  if spelling.ends_with("/") or spelling.ends_with("/.") { return none }
  :ok(folder) = FileInfo.open_parent(path, :manage) else return none
  :ok(draft) = Disk.draft(folder, name.bytes, :writable, 0o666) else return none
  (folder, io.File.of(draft, spelling))
}

fn publish(sink: Sink, out: Destination) {
  claim before Disk.publish(_, _, _) { io.File.sync returned _ }
  claim if succeeds { Disk.publish returned :done }

  // A sync can take seconds, so the last check comes after it.
  claim before Disk.publish(_, _, _) {
    after io.File.sync returned _ { Destination.check(out) returned _ }
  }

  draft = sink.draft else panic("only a draft is published")
  draft.sync()
  out.check()
  if why_unwritable(out.path, io.stat_no_follow(out.path)) is some(reason) {
    fail draft.error(reason)
  }

  match Disk.publish(draft.handle, false, false) {
    :done => {}
    :failed(reason) => fail draft.error(reason)
    else => fail draft.error(:busy)
  }
}

pub fn Sink.put(edit self, bytes: [u8]) {
  proved require @size + bytes.size <= max_size
  claim if succeeds { @contents == old @contents + bytes }

  if not bytes.is_empty() { @append(@write(@size, bytes)) }
}

// Bytes that are in the draft, or are held here if there's none.
type Piece { at: Size, size: Size, held: List<u8>, bytes: ProofOnly<List<u8>> }
  claim @bytes.size == @size

fn Sink.write(self, at: Size, bytes: [u8]) -> Piece {
  claim if succeeds { result.at == at and result.bytes == bytes and @has(result) }
  claim before io.File.write_at(_, offset, written) { offset == at and written == bytes }
  claim if succeeds and @draft is not none { io.File.write_at returned _ }

  var held = List<u8>()
  if @draft is some(file) { file.write_at(at, bytes) } else { held.extend(bytes) }
  Piece { at, size: bytes.size, held, bytes: proof_only(bytes) }
}

spec fn Sink.has(self, piece: Piece) -> Bool { @draft is not none or piece.held == piece.bytes }

fn Sink.append(edit self, take piece: Piece) {
  // The pieces cover the file, with no gap and no overlap.
  proved require piece.at == @size and @has(piece)
  proved require @size + piece.size <= max_size
  claim never panics
  claim @contents == old @contents + piece.bytes

  @held.extend(piece.held)
  @size += piece.size
  @contents = proof_only(@contents + piece.bytes)
}

// One core at a time has the disk catch up once it's this many bytes behind, which leaves little
// for the last sync to wait for.
const sync_interval = 8 << 20

locked type Progress { count: Size, next: Size = 0, unsynced: Size = 0, is_syncing: Bool = false }

fn Progress.next_piece(edit self) -> Size? {
  if @next >= @count { return none }
  @next += 1
  @next - 1
}

fn Progress.stop(edit self) { @next = @count }

// Returns whether the caller should sync.
fn Progress.note_write(edit self, size: Size) -> Bool {
  @unsynced = min(@unsynced + size, sync_interval)
  if @is_syncing or @unsynced < sync_interval { return false }
  (@unsynced, @is_syncing) = (0, true)
  true
}

fn Progress.note_sync(edit self) { @is_syncing = false }

locked port Work = Progress { next_piece, stop, note_write, note_sync }

// What making a piece returned, and for proofs, the bytes that it left.
pub data Made<R> { outcome: R, bytes: ProofOnly<List<u8>> }

// Adds `size` bytes, in pieces of `piece_size` and a last one that may be shorter. `make` fills the
// piece with a given number. Each core has its own worker, which is as its last call left it.
//
// The last two are for proofs, which can't otherwise carry a fact to another core or back. They say
// what `make` expects of a piece's size, and what's then true of the piece.
pub inline fn Sink.put_pieces<W: Copy + Owned, R: Copy + Owned, E: Copy>(
  edit self,
  size: Size,
  piece_size: Size,
  new_worker: concurrent fn() -> W,
  make: concurrent fn(edit W, Size, edit [u8]) -> R fails E | io.Error,
  is_expected: concurrent fn(Size, Int) -> ProofOnly<Bool>,
  is_right: concurrent fn(Size, Made<R>) -> ProofOnly<Bool>,
) -> List<Made<R>> fails E | io.Error {
  require piece_size > 0
  proved require @size + size <= max_size
  proved require every number in 0..size.ceil_div(piece_size) {
    is_expected(number, min(piece_size, size - number * piece_size))
  }

  claim if succeeds {
    @size == old @size + size and result.size == size.ceil_div(piece_size)
  }

  claim if succeeds {
    @contents == old @contents + result.flat_map(made => made.bytes)
  }

  claim if succeeds {
    every number, made in result { is_right(number, made) }
  }

  count = size.ceil_div(piece_size)
  by_core = with Work = Progress { count } {
    cores.map(List.filled(min(cores.count(), count), ()), _ => {
      @make_pieces(size, piece_size, new_worker(), make, is_expected, is_right) catch failure {
        Work.stop()
        fail failure
      }
    })
  }

  prove every jobs in by_core {
    every job in jobs {
      @is_done(job, size, piece_size) and is_right(job.number, job.made)
    }
  }

  var done = List<Done<R>>()
  for jobs in take by_core {
    invariant every job in done {
      @is_done(job, size, piece_size) and is_right(job.number, job.made)
    }

    done.append(jobs)
  }

  put_in_order(edit done, count)
  @append_all(done, size, piece_size)
}

pub fn anything() -> ProofOnly<Bool> { proof_only(true) }

// One core's part of `put_pieces`.
inline fn Sink.make_pieces<W: Copy + Owned, R: Copy + Owned, E: Copy>(
  self,
  size: Size,
  piece_size: Size,
  take worker: W,
  make: fn(edit W, Size, edit [u8]) -> R fails E | io.Error,
  is_expected: fn(Size, Int) -> ProofOnly<Bool>,
  is_right: fn(Size, Made<R>) -> ProofOnly<Bool>,
) -> List<Done<R>> fails E | io.Error {
  require piece_size > 0
  proved require @size + size <= max_size
  proved require every number in 0..size.ceil_div(piece_size) {
    is_expected(number, min(piece_size, size - number * piece_size))
  }

  claim if succeeds {
    every job in result {
      @is_done(job, size, piece_size) and is_right(job.number, job.made)
    }
  }

  var buffer = List<u8>(), done = List<Done<R>>()
  while Work.next_piece() is some(number) and number < size.ceil_div(piece_size) {
    invariant every job in done {
      @is_done(job, size, piece_size) and is_right(job.number, job.made)
    }

    length = min(piece_size, size - number * piece_size)
    buffer.grow_to(length, 0)
    outcome = make(edit worker, number, edit buffer[..length])
    piece = @write_piece(@size + number * piece_size, buffer[..length])
    made = Made { outcome, bytes: piece.bytes }
    prove is_right(number, made)
    done.push(Done { number, piece, made })
  }

  done
}

fn Sink.append_all<R: Copy + Owned>(
  edit self,
  take done: List<Done<R>>,
  size: Size,
  piece_size: Size,
) -> List<Made<R>> {
  proved require @size + size <= max_size
  proved require piece_size > 0 and done.size == size.ceil_div(piece_size)
  proved require every i, job in done { job.number == i and @is_done(job, size, piece_size) }
  claim @size == old @size + size
  claim @contents == old @contents + result.flat_map(made => made.bytes)
  claim result.size == done.size and every i, made in result { identical(made, done[i].made) }

  var all = List<Made<R>>()
  for number, job in take done {
    invariant @size == old @size + min(number * piece_size, size)

    @append(job.piece)
    all.push(job.made)
  }

  all
}

data Done<R> { number: Size, piece: Piece, made: Made<R> }

spec fn Sink.is_done<R>(self, done: Done<R>, size: Int, piece_size: Int) -> Bool {
  @has(done.piece)
    and done.made.bytes == done.piece.bytes
    and done.piece.at == @size + done.number * piece_size
    and done.piece.size == min(piece_size, size - done.number * piece_size)
}

// No proof follows the numbers from core to core, so this checks that each was taken once.
fn put_in_order<R: Copy + Owned>(edit done: List<Done<R>>, count: Size) {
  claim done.size == count and every i, job in done { job.number == i }
  claim every job in done {
    any earlier in old done { identical(job, earlier) }
  }

  done.sort_by_int(job => job.number)
  if done.size != count or any i, job in done { job.number != i } {
    panic("the cores take each piece once")
  }
}

// Long work calls this between its steps, since only then can a signal have the draft removed.
pub fn Sink.stop_if_canceled(self) {
  if @draft is some(draft) and not tasks.yield_now() { fail draft.error(:canceled) }
}

fn Sink.write_piece(self, at: Size, bytes: [u8]) -> Piece {
  draft = @draft else return @write(at, bytes)
  @stop_if_canceled()
  piece = @write(at, bytes)
  if Work.note_write(bytes.size) {
    draft.sync()
    Work.note_sync()
  }

  piece
}
