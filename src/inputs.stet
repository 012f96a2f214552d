// Reads the files that the command line names, so that a run sees one whole version of each.
import cli
import file_details
import io
import streams
import system
import unix { Metadata }
import xxh { Xxh64 }

const byte_order_mark = "\u{feff}"
const dev_tty = (5, 0)  // These are its device numbers on Linux.

pub data NamedTwice { name: Text }

// What a name leads to. All of a file's names have the same one.
type Source = inode(disk: Int, number: Int) | device(numbers: (Int, Int))

// Two readers of a pipe or a terminal would each get some of its lines. This reads none of the
// files, so it never waits for their input.
pub fn refuse_repeated_streams(files: [cli.File]) {
  var seen = Set<Source>()
  for file in files {
    found = file_details.metadata(file.path(), follow: true) else continue
    source = source_of(found)
    if seen.has(source) and is_stream(file.path(), found) { fail NamedTwice { name: file.text() } }
    seen.add(source)
  }
}

fn source_of(found: Metadata) -> Source {
  if found.kind is not :char_device { return :inode(found.device, found.inode) }
  numbers = (found.major, found.minor)
  :device(if numbers == dev_tty { own_terminal() else numbers } else { numbers })
}

// Returns the device numbers of the terminal that /dev/tty stands for. See tty_nr in proc(5).
fn own_terminal() -> (Int, Int)? {
  status = io.read("/proc/self/stat") catch io.Error { reason: :missing, .. } { return none }
  after_name = try status.cut_last(')').1
  packed = try (try after_name.words().get(4)).to_int()
  ((packed >> 8) & 0xfff, (packed & 0xff) | ((packed >> 12) & 0xfff00))
}

fn is_stream(path: Path, found: Metadata) -> Bool {
  if found.kind is not :char_device { return found.kind is :pipe }

  // A terminal has no size to ask for, unlike a device such as /dev/null.
  _ = io.open(path).size() catch io.Error { reason: :invalid, .. } { return true }
  false
}

// A file may change while `handle` is getting its lines. So it's only if this call succeeds that
// they were all from one version.
pub fn each_line<E>(path: Path, handle: fn([u8]) fails E) {
  file = io.open(path)
  before = file.stat()
  if before.kind is not :file {
    _ = pass_lines(file, handle)
    return
  }

  // The size and the time can both stay the same, as after `cp -p`, so the bytes are compared too.
  has_same_bytes = (pass_lines(file, handle) == checksum_of(file)) catch failure {
    // A change can itself cause a failure, by tearing a line or by shortening the file.
    if file.stat() != before { fail file.error(:changed) }
    fail failure
  }

  if not has_same_bytes or file.stat() != before { fail file.error(:changed) }
}

// Returns the checksum of the bytes that were read.
fn pass_lines<E>(file: io.File, handle: fn([u8]) fails E) -> u64 {
  var reader = file.reader(), lines = streams.LineReader.new(system.no_limit), checksum = Xxh64()
  loop {
    has_line = lines.next(() => {
      chunk = try reader.next()
      checksum.add(chunk)
      chunk
    }) catch streams.LineTooLong(_) {
      panic("there's no limit")
    }

    if not has_line { return checksum.digest() }
    var text = lines.line()
    if lines.number == 1 and text.strip_prefix(byte_order_mark) is some(rest) { text = rest }

    // A line may end with LF, CR LF or CR. The reader only knows the first two, so it would let a
    // comment that ends with CR run on over the lines after it.
    for line in text.split('\r') { handle(line) }
  }
}

fn checksum_of(file: io.File) -> u64 {
  var checksum = Xxh64()
  file.read_with(chunk => checksum.add(chunk))
  checksum.digest()
}
