// Tells which of the names on the command line lead to one file.
import cli
import file_details
import io

const dev_tty = Device { major: 5, minor: 0 }  // These are its numbers on Linux.

pub data NamedTwice { name: Text }
pub data Device { major: Int, minor: Int }

// What a name leads to. All of a file's names have the same one.
pub type Source =
  | stored(disk: Int, inode: Int)
  | pipe(disk: Int, inode: Int)
  | device(Device)
  | missing(name: Text)

// One name on the command line, and what it led to as the run started.
pub data NamedFile { file: cli.File, source: Source }

// Looks up all the names, and returns the networks'. The basins file's only matters if it's a pipe
// or a terminal that's named again. No file is read, so this never waits for input.
pub fn identify(basins: cli.File, networks: [cli.File]) -> List<NamedFile> {
  claim if succeeds { result.size == networks.size }
  claim if succeeds {
    every place, named in result { identical(named.file, networks[place]) }
  }

  var seen = Seen {}
  _ = seen.add(basins)
  networks.map(file => NamedFile { file, source: seen.add(file) })
}

data Seen { by_name: Map<Text, Source> = Map(), sources: Set<Source> = Set() }

fn Seen.add(edit self, file: cli.File) -> Source {
  // A name is only looked up once, or a mv between two looks would make two files of it.
  source = @by_name.get_or_insert_by(file.text(), () => look_up(file) else :missing(file.text()))

  // Two readers of a pipe or a terminal would each get some of its lines.
  is_new = @sources.add(source)
  if not is_new and is_stream(file, source) { fail NamedTwice { name: file.text() } }
  source
}

// Returns the last place of each file, in order. Two readings of a file could see two versions of
// it, and one is enough, since each of its lines outranks its own copy from an earlier place.
pub fn places_to_read(names: [NamedFile]) -> List<Int> {
  claim every place: Int { result.has(place) == is_last_place(names, place) }
  claim every named in names {
    any place in result { names[place].source == named.source }
  }

  last_places(names).values().sorted()
}

// Fails if two names of one file have come to lead to different files, as links can. Only one of
// those files has been read, so the other's lines would be lost.
pub fn refuse_if_parted(names: [NamedFile]) {
  lasts = last_places(names)
  for place, named in names {
    last = lasts[named.source]
    if last != place and have_parted(names[last].file, named.file) {
      fail io.error(names[last].file.path(), :changed)
    }
  }
}

fn have_parted(file: cli.File, other: cli.File) -> Bool {
  // The second look at `file` keeps a mv that both names followed from passing for a parting.
  source = look_up(file)
  look_up(other) != source and look_up(file) == source
}

fn last_places(names: [NamedFile]) -> Map<Source, Int> {
  claim every named in names { result.has(named.source) }
  claim every source, last in result { is_last_place(names, last) and names[last].source == source }

  var lasts = Map<Source, Int>()
  for place, named in names {
    invariant every source, last in lasts {
      is_last_place(names[..place], last) and names[last].source == source
    }

    lasts[named.source] = place
  }

  lasts
}

// Whether there's a name at this place, and no later one leads to the same file.
pub spec fn is_last_place(names: [NamedFile], place: Int) -> Bool {
  0 <= place < names.size
    and every later in place + 1..names.size { names[later].source != names[place].source }
}

fn look_up(file: cli.File) -> Source? {
  found = try file_details.metadata(file.path(), follow: true)
  device = Device { major: found.major, minor: found.minor }
  match found.kind {
    :pipe => :pipe(found.device, found.inode)
    :char_device => :device(if device == dev_tty { own_terminal() else device } else { device })
    else => :stored(found.device, found.inode)
  }
}

// Returns the terminal that /dev/tty stands for.
fn own_terminal() -> Device? {
  status = io.read("/proc/self/stat") catch io.Error { reason: :missing, .. } { return none }
  terminal_in(status)
}

// A process's status has its id, its name in parentheses, and then a row of fields. The name may
// itself have spaces and parentheses.
fn terminal_in(status: [u8]) -> Device? {
  after_name = try status.cut_last(')').1
  [_state, _parent, _group, _session, terminal, ..] = after_name.words().list() else return none
  unpack_device(try terminal.to_int())
}

// From the lowest bit up, Linux packs the minor number's low 8 bits, the major number's 12 bits,
// and then the minor number's other 12.
fn unpack_device(packed: Int) -> Device {
  minor_low = packed & 0xff
  major = (packed >> 8) & 0xfff
  minor_high = (packed >> 20) & 0xfff
  Device { major, minor: (minor_high << 8) | minor_low }
}

fn is_stream(file: cli.File, source: Source) -> Bool {
  if source is not :device(_) { return source is :pipe(_, _) }

  // A terminal has no size to ask for, unlike a device such as /dev/null.
  _ = io.open(file.path()).size() catch io.Error { reason: :invalid, .. } { return true }
  false
}
