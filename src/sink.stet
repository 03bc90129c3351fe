// Takes a command's output as it's made, and keeps it until output.stet puts it in its place.
part of output

// A file that's being made, in a draft or else in memory. It only grows at its end, so it has no
// gaps.
pub type Sink {
  draft: io.File?,
  pub readonly held: List<u8> = [],
  pub readonly size: Size = 0,
  pub readonly contents: ProofOnly<List<u8>> = proof_only([]),
}
  claim @contents.size == @size
  claim @draft is not none or @held == @contents

const max_size = 1 << 56

pub fn Sink.in_memory() -> Sink {
  claim result.size == 0

  Sink { draft: none }
}

pub fn Sink.put(edit self, bytes: [u8]) {
  proved require @size + bytes.size <= max_size
  claim if succeeds { @contents == old @contents + bytes }

  if not bytes.is_empty() { @append(@write(@size, bytes)) }
}

// Bytes that are in the draft, or are held here if there's none.
type Piece { at: Size, size: Size, held: List<u8>, bytes: ProofOnly<List<u8>> }
  claim @bytes.size == @size

fn Sink.write(self, at: Size, bytes: [u8]) -> Piece {
  claim if succeeds { result.at == at and result.bytes == bytes and @has(result) }
  claim before io.File.write_at(_, offset, written) { offset == at and written == bytes }
  claim if succeeds and @draft is not none { io.File.write_at returned _ }

  var held = List<u8>()
  if @draft is some(file) { file.write_at(at, bytes) } else { held.extend(bytes) }
  Piece { at, size: bytes.size, held, bytes: proof_only(bytes) }
}

spec fn Sink.has(self, piece: Piece) -> Bool { @draft is not none or piece.held == piece.bytes }

fn Sink.append(edit self, take piece: Piece) {
  // The pieces cover the file, with no gap and no overlap.
  proved require piece.at == @size and @has(piece)
  proved require @size + piece.size <= max_size
  claim never panics
  claim @contents == old @contents + piece.bytes

  @held.extend(piece.held)
  @size += piece.size
  @contents = proof_only(@contents + piece.bytes)
}

// Long work calls this between its steps, since only then can a signal have the draft removed.
pub fn Sink.stop_if_canceled(self) {
  if @draft is some(draft) and not tasks.yield_now() { fail draft.error(:canceled) }
}
