// Reads the lines of one whole version of a file.
import io
import streams
import system
import xxh { Xxh64 }

const byte_order_mark = "\u{feff}"

// Passes each line to `handle` with its number, which starts at 1. The file may change meanwhile,
// so it's only if this call succeeds that the lines were all from one version.
pub fn each_line<E>(path: Path, handle: fn(Int, [u8]) fails E) {
  file = io.open(path)
  before = file.stat()
  if before.kind is not :file {
    _ = pass_lines(file, handle)
    return
  }

  // The size and the time can both stay the same, as after `cp -p`, so the bytes are compared too.
  has_same_bytes = (pass_lines(file, handle) == checksum_of(file)) catch failure {
    // A change can itself cause a failure, by tearing a line or by shortening the file.
    if file.stat() != before { fail file.error(:changed) }
    fail failure
  }

  if not has_same_bytes or file.stat() != before { fail file.error(:changed) }
}

// Returns the checksum of the bytes that were read.
fn pass_lines<E>(file: io.File, handle: fn(Int, [u8]) fails E) -> u64 {
  var reader = file.reader()
  var lines = streams.LineReader.new(system.no_limit)
  var checksum = Xxh64()
  var number = 0
  loop {
    has_line = lines.next(() => {
      chunk = try reader.next()
      checksum.add(chunk)
      chunk
    }) catch streams.LineTooLong(_) {
      panic("there's no limit")
    }

    if not has_line { return checksum.digest() }
    var text = lines.line()
    if number == 0 and text.strip_prefix(byte_order_mark) is some(rest) { text = rest }

    // A line may end with LF, CR LF or CR. The reader only knows the first two, so it would let a
    // comment that ends with CR run on over the lines after it.
    for line in text.split('\r') {
      number += 1
      handle(number, line)
    }
  }
}

fn checksum_of(file: io.File) -> u64 {
  var checksum = Xxh64()
  file.read_with(chunk => checksum.add(chunk))
  checksum.digest()
}
