// Saves a file whose pieces are made on all the cores, so that it's never all in memory. Each core
// writes the pieces that it made, while they're still in its cache.
//
// std's saves take their bytes in order from one core, so this goes through the same steps itself.
import cores
import io
import sockets
import system { OpenFile }
import tasks
import unix { FileInfo }

pub data Piece { at: Size = 0, bytes: List<u8> = [] }

pub fn Piece.resize(edit self, size: Size) {
  @bytes.truncate(size)
  @bytes.grow_to(size, 0)
}

// The pieces have to cover the file, and may be in any order.
pub fn join(take pieces: List<Piece>) -> List<u8> {
  pieces.sort_by(piece => piece.at)
  var whole = List<u8>()
  whole.reserve(pieces.sum(piece => piece.bytes.size))
  for piece in take pieces { whole.extend(piece.bytes) }
  whole
}

pub type Sink = draft(io.File) | memory(List<Piece>)

// What `fill` puts in the sink goes to a draft, which takes the file's place once it's durable, and
// only if `fill` succeeds. A pipe, a device or a link gets no draft, so its bytes are held back
// until then, and passed to `save_whole`. So are those of a file that can't be written, to learn
// why.
pub fn save<E>(
  path: Path,
  size: Size,
  fill: fn(edit Sink) fails E | io.Error,
  save_whole: fn([u8]) fails io.Error,
) fails E | io.Error {
  if until_signal(path, () => save_by_draft(path, size, fill)) { return }

  var sink = Sink.memory([])
  fill(edit sink)
  :memory(pieces) = take sink else return
  whole = join(pieces)

  // A link's file gets a draft from std. A pipe has none, and its write may be stuck.
  target = io.stat(path) catch _ { none }
  if target is some(stat) and stat.kind is not :file { return save_whole(whole) }
  until_signal(path, () => save_whole(whole))
}

// Has Ctrl-C make `work` fail, so that it removes its draft before the signal ends the program.
fn until_signal<R, E>(path: Path, work: fn() -> R fails E | io.Error) -> R fails E | io.Error {
  (outcome, received) = sockets.until_signal([:int, :term, :hup], 5s, work)
  signal = received else return outcome
  Signals.exit_with_signal(signal)
  fail io.error(path, :canceled)
}

// Returns false if there can't be a draft.
fn save_by_draft<E>(path: Path, size: Size, fill: fn(edit Sink) fails E | io.Error) -> Bool
    fails E | io.Error {
  // The folder has to stay open for as long as the draft does.
  (_folder, draft) = open_draft(path) else return false

  // This only saves time. If there's no room, a write will say so.
  if size > sync_interval { _ = Disk.reserve(draft.handle, 0, size) }

  var sink = Sink.draft(draft)
  {
    fill(edit sink)
    if sink is :draft(file) { publish(file) }
  } catch failure {
    if sink is :draft(file) { _ = Disk.unlink(file.handle) }
    fail failure
  }

  io.sync_parent(path)
  true
}

fn open_draft(path: Path) -> (OpenFile, io.File)? {
  // std knows these by their names, since one such as /dev/fd/1 may look like a file.
  spelling = path.display()
  is_special = ["/dev/", "/proc/", "/sys/"].any(folder => spelling.starts_with(folder))
  if is_special and not spelling.starts_with("/dev/shm/") { return none }

  replaced = io.stat_no_follow(path) catch _ { return none }
  if replaced is some(stat) and stat.kind is not :file { return none }

  // The spelling won't do for the name, which may not be UTF-8.
  name = try path.name()
  if spelling.ends_with("/") or spelling.ends_with("/.") { return none }
  :ok(folder) = FileInfo.open_parent(path, :manage) else return none
  :ok(draft) = Disk.draft(folder, name.bytes, :writable, 0o666) else return none
  (folder, io.File.of(draft, spelling))
}

fn publish(draft: io.File) {
  claim before Disk.publish(_, _, _) { io.File.sync returned _ }

  draft.sync()
  match Disk.publish(draft.handle, false, false) {
    :done => {}
    :failed(reason) => fail draft.error(reason)
    else => fail draft.error(:busy)
  }
}

pub fn Sink.put(edit self, at: Size, bytes: [u8]) {
  match edit self {
    :draft(file) => file.write_at(at, bytes)
    :memory(pieces) => pieces.push(Piece { at, bytes: copy bytes })
  }
}

// One core at a time has the disk catch up once it's this many bytes behind, which leaves little
// for the last sync to wait for.
const sync_interval = 8 << 20

locked type Progress { count: Size, next: Size = 0, unsynced: Size = 0, is_syncing: Bool = false }

fn Progress.next_piece(edit self) -> Size? {
  if @next >= @count { return none }
  @next += 1
  @next - 1
}

fn Progress.stop(edit self) { @next = @count }

// Returns whether the caller should sync.
fn Progress.note_write(edit self, size: Size) -> Bool {
  @unsynced += size
  if @is_syncing or @unsynced < sync_interval { return false }
  (@unsynced, @is_syncing) = (0, true)
  true
}

fn Progress.note_sync(edit self) { @is_syncing = false }

locked port Work = Progress { next_piece, stop, note_write, note_sync }

// Calls `make` for each number below `count`, and puts the piece that it leaves. Each core has its
// own worker and its own piece, which are as its last call left them. The results are in no order.
pub fn Sink.put_pieces<W: Copy + Owned, R: Copy + Owned, E: Copy>(
  edit self,
  count: Size,
  new_worker: concurrent fn() -> W,
  make: concurrent fn(edit W, Size, edit Piece) -> R fails E | io.Error,
) -> List<R> fails E | io.Error {
  outcomes = with Work = Progress { count } {
    cores.map(List.filled(min(cores.count(), count), ()), _ => {
      var worker = new_worker(), piece = Piece {}, held = List<Piece>(), results = List<R>()
      while Work.next_piece() is some(number) {
        {
          results.push(make(edit worker, number, edit piece))
          if self is :draft(file) { write_piece(file, piece) } else { held.push(piece) }
        } catch failure {
          Work.stop()
          fail failure
        }
      }

      (results, held)
    })
  }

  var all = List<R>()
  for (results, held) in take outcomes {
    all.append(results)
    if edit self is :memory(pieces) { pieces.append(held) }
  }

  all
}

fn write_piece(draft: io.File, piece: Piece) {
  if not tasks.yield_now() { fail draft.error(:canceled) }
  draft.write_at(piece.at, piece.bytes)
  if Work.note_write(piece.bytes.size) {
    draft.sync()
    Work.note_sync()
  }
}
