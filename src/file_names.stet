// Tells which of the names on the command line lead to one file.
import cli
import file_details
import io

const dev_tty = (5, 0)  // These are its device numbers on Linux.

pub data NamedTwice { name: Text }

// What a name leads to. All of a file's names have the same one.
pub type Source =
  | stored(disk: Int, inode: Int)
  | pipe(disk: Int, inode: Int)
  | device(numbers: (Int, Int))
  | missing(name: Text)

// Returns each file's source. It reads none of the files, so it never waits for their input.
pub fn identify(files: [cli.File]) -> List<Source> {
  claim if succeeds { result.size == files.size }

  // A name is only looked up once, or a mv between two looks would make two files of it.
  var by_name = Map<Text, Source>(), seen = Set<Source>(), sources = List<Source>()
  for file in files {
    source = by_name.get_or_insert_by(file.text(), () => look_up(file) else :missing(file.text()))

    // Two readers of a pipe or a terminal would each get some of its lines.
    if seen.has(source) and is_stream(file, source) { fail NamedTwice { name: file.text() } }
    seen.add(source)
    sources.push(source)
  }

  sources
}

// Returns, for each place in the list, the last place that has the same source.
pub fn last_places(sources: [Source]) -> List<Int> {
  claim result.size == sources.size
  claim every place, last in result { is_last_of(sources, sources[place], last) }

  var lasts = Map<Source, Int>()
  for place, source in sources {
    invariant every seen, last in lasts { is_last_of(sources[..place], seen, last) }

    lasts[source] = place
  }

  sources.map(source => lasts[source])
}

pub spec fn is_last_of(sources: [Source], source: Source, place: Int) -> Bool {
  0 <= place < sources.size
    and sources[place] == source
    and every later in place + 1..sources.size { sources[later] != source }
}

// Fails if two names of one file have come to lead to different files, as links can.
pub fn refuse_if_parted(file: cli.File, other: cli.File) {
  // The second look at `file` keeps a mv that both names followed from passing for that.
  source = look_up(file)
  if look_up(other) != source and look_up(file) == source { fail io.error(file.path(), :changed) }
}

fn look_up(file: cli.File) -> Source? {
  found = try file_details.metadata(file.path(), follow: true)
  numbers = (found.major, found.minor)
  match found.kind {
    :pipe => :pipe(found.device, found.inode)
    :char_device => :device(if numbers == dev_tty { own_terminal() else numbers } else { numbers })
    else => :stored(found.device, found.inode)
  }
}

// Returns the device numbers of the terminal that /dev/tty stands for. See tty_nr in proc(5).
fn own_terminal() -> (Int, Int)? {
  status = io.read("/proc/self/stat") catch io.Error { reason: :missing, .. } { return none }
  after_name = try status.cut_last(')').1
  packed = try (try after_name.words().get(4)).to_int()
  ((packed >> 8) & 0xfff, (packed & 0xff) | ((packed >> 12) & 0xfff00))
}

fn is_stream(file: cli.File, source: Source) -> Bool {
  if source is not :device(_) { return source is :pipe(_, _) }

  // A terminal has no size to ask for, unlike a device such as /dev/null.
  _ = io.open(file.path()).size() catch io.Error { reason: :invalid, .. } { return true }
  false
}
