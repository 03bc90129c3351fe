import system { FakeDisk }

with Fs, Disk, FileInfo, FileControl = FakeDisk.new()

type Spoiled {}

// Fills each piece with its number, between a first byte and a last.
fn put_numbered(edit sink: Sink, size: Size, piece_size: Size, spoiled: Size? = none) {
  sink.put("<")
  pieces = sink.put_pieces(
    size,
    piece_size,
    () => (),
    (edit _, number, edit bytes) => {
      if number == spoiled { fail Spoiled {} }
      bytes.fill(u8(number))
      number
    },
    (_, _) => anything(),
    (_, _) => anything(),
  )

  expect pieces.map(made => made.outcome) == List.filled_by(size.ceil_div(piece_size), i => i)
  sink.put(">")
}

test "pieces land in order, in a draft or in memory, however the cores share them" {
  (size, has_draft) = (each(0, 1, 3, 20, 21), each(false, true))
  expected = concat(["<", List.filled_by(size, i => u8(i / 3)), ">"])
  simulate(only: [], () => {
    var sink = Sink { draft: if has_draft { io.open_to_write("draft") } else { none } }
    put_numbered(edit sink, size, 3)
    expect (if has_draft { io.read("draft") } else { sink.held }) == expected
  })
}

test "a piece that fails makes the whole call fail" {
  spoiled = each(0, 3, 6)
  simulate(only: [], () => {
    var sink = Sink.in_memory()
    expect put_numbered(edit sink, 20, 3, spoiled) fails Spoiled {}
  })
}
