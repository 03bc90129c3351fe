// Replaces --out with a command's output, so that it's always the old file or the whole new one.
// sink.stet takes the output as it's made, and pieces.stet shares that work among the cores.
//
// std's saves take their bytes in order from one core, so this goes through the same steps itself.
part sink, pieces

import cores
import file_changes
import io
import sockets
import system { FsError, OpenFile, Stat }
import tasks
import unix { FileInfo }
import ./destination { Destination, Protected }

// What --out names, which decides how the output gets there.
type Target =
  // An ordinary file, or none yet. The output goes to a draft beside it as it's made, and the draft
  // is then renamed over it. If there can't be a draft, it's treated as a link is, to learn why.
  | file
  // The output is held in memory. Then std saves it by a draft beside the file that the link leads
  // to, so the link stays a link.
  | link
  // A pipe, a device or a standard stream, even by a link. The output is held in memory, and then
  // written straight to it. A folder counts as one too, and std refuses it.
  | stream
  // A name that can't be looked at. It's treated as a link is, to learn why.
  | unknown

fn target_at(path: Path) -> Target {
  // These are known by their names, since one such as /dev/fd/1 may look like a file.
  spelling = path.display()
  if ["/dev/", "/proc/", "/sys/"].any(folder => spelling.starts_with(folder))
      and not spelling.starts_with("/dev/shm/") {
    return :stream
  }

  named = io.stat_no_follow(path) catch _ { return :unknown }
  if is_file_or_missing(named) { return :file }

  // Standard output is a stream even if it's redirected to a file, and std follows no link to it.
  followed = io.stat(path) catch _ { none }
  if is_file_or_missing(followed) and Disk.save_target(path) is :other(_) { :link } else { :stream }
}

fn is_file_or_missing(found: Stat?) -> Bool { found is none or found?.kind == :file }

// What `fill` puts in the sink only reaches `out` if `fill` succeeds, and `out` still passes its
// check then.
pub fn save<E>(out: Destination, size: Size, fill: fn(edit Sink) fails E | io.Error)
    fails E | io.Error | Protected {
  if target_at(out.path) is :file and until_signal(out.path, () => save_by_draft(out, size, fill)) {
    return
  }

  var sink = Sink.in_memory()
  sink.held.reserve(size)
  fill(edit sink)
  save_whole(out, sink.held)
}

pub spec fn is_saved() -> Bool { Disk.publish returned :done or save_whole returned _ }

// Returns false if there can't be a draft.
fn save_by_draft<E>(out: Destination, size: Size, fill: fn(edit Sink) fails E | io.Error) -> Bool
    fails E | io.Error | Protected {
  // The folder has to stay open for as long as the draft does.
  (_folder, draft) = open_draft(out.path) else return false

  // This only saves time. If there's no room, a write will say so.
  if size > sync_interval { _ = Disk.reserve(draft.handle, 0, size) }

  var sink = Sink { draft }
  {
    fill(edit sink)
    publish(sink, out)
  } catch failure {
    if sink.draft is some(file) { _ = Disk.unlink(file.handle) }
    fail failure
  }

  io.sync_parent(out.path)
  true
}

fn open_draft(path: Path) -> (OpenFile, io.File)? {
  // The spelling won't do for the name, which may not be UTF-8.
  (name, spelling) = (try path.name(), path.display())
  if spelling.ends_with("/") or spelling.ends_with("/.") { return none }
  :ok(folder) = FileInfo.open_parent(path, :manage) else return none
  :ok(draft) = Disk.draft(folder, name.bytes, :writable, 0o666) else return none
  (folder, io.File.of(draft, spelling))
}

fn publish(sink: Sink, out: Destination) {
  claim before Disk.publish(_, _, _) { io.File.sync returned _ }
  claim if succeeds { Disk.publish returned :done }

  // A sync can take seconds, so the last check comes after it.
  claim before Disk.publish(_, _, _) {
    after io.File.sync returned _ { Destination.check(out) returned _ }
  }

  draft = sink.draft else panic("only a draft is published")
  draft.sync()
  check_before_rename(out, draft.name, follows_links: false)
  match Disk.publish(draft.handle, false, false) {
    :done => {}
    :failed(reason) => fail draft.error(reason)
    else => fail draft.error(:busy)
  }
}

// Saves output that was held in memory. --out may have changed since the work began.
fn save_whole(out: Destination, bytes: [u8]) {
  claim if succeeds {
    io.save_or_print returned _ or file_changes.save_by_writer returned _
  }

  claim before io.save_or_print(_, _) { Destination.check(out) returned _ }

  out.check()

  // A pipe has no draft to remove, and its write may be stuck.
  if target_at(out.path) is :stream { return io.save_or_print(out.path, add => add(bytes)) }

  // std syncs its draft after the last check, but then has nothing left to wait for.
  until_signal(out.path, () => file_changes.save_by_writer(out.path, (edit draft) => {
    draft.add(bytes)
    draft.sync()
    check_before_rename(out, draft.name, follows_links: true)
  }))
}

// The last look at --out, once a draft is durable. A draft is only opened for an ordinary file that
// may be written, but its rename would replace anything that has come in that file's place.
fn check_before_rename(out: Destination, name: Str, follows_links: Bool) {
  out.check()
  found = if follows_links { io.stat(out.path) } else { io.stat_no_follow(out.path) }
  if why_unwritable(out.path, found) is some(reason) { fail io.Error { path: name, reason } }
}

fn why_unwritable(path: Path, found: Stat?) -> FsError? {
  match (try found).kind {
    :file => if FileInfo.check_access(path, :write) is :failed(:denied) { :denied } else { none }
    :folder => :is_folder
    :link => :changed
    else => :not_file
  }
}

// Has Ctrl-C make `work` fail, so that it removes its draft before the signal ends the program.
fn until_signal<R, E>(path: Path, work: fn() -> R fails E | io.Error) -> R fails E | io.Error {
  (outcome, received) = sockets.until_signal([:int, :term, :hup], 5s, work)
  signal = received else return outcome
  Signals.exit_with_signal(signal)
  fail io.error(path, :canceled)
}
