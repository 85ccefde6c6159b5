// Looks at another process's open files through /proc. A descriptor can be closed at any moment,
// so each question about one returns none if it's gone.
import io
import ./backlog { Bytes }
import ./sample { Descriptor, FileId }

pub type Pid = Int where 1 <= it

pub type Access = read_only | read_write | unreadable
pub data FdInfo { position: Bytes, access: Access }
pub data FileState { id: FileId, size: Bytes }

// Linux reuses process ids, so it takes the start time too to name a process. Its files are seen
// through one of its threads, and the main one shows none once it has exited.
pub type Process { pid: Pid, started: Int, thread: Pid }

// Returns none if no such process is running.
pub fn Process.find(pid: Pid) -> Process? {
  main = try status_of(pid)
  thread = if main.is_exiting { try running_thread(pid) } else { pid }
  Process { pid, started: main.started, thread }
}

// Returns none once it has ended. It's only equal to this one if it's seen through the same thread.
pub fn Process.find_again(self) -> Process? {
  now = try Process.find(@pid)
  if now.started == @started { now } else { none }
}

fn status_of(thread: Pid) -> Status? {
  path: Path = "/proc/{thread}/stat"
  contents = io.read(path) catch e {
    // A thread that goes between the open and the read gives another error than :missing.
    if not io.exists(path) { return none }
    fail e
  }

  parse_status(contents) else fail io.error(path, :unsupported)
}

fn running_thread(pid: Pid) -> Pid? {
  folder: Path = "/proc/{pid}/task"
  names = io.list_names(folder) catch e {
    if not io.exists(folder) { return none }
    fail e
  }

  for name in names {
    thread = parse_pid(name) else fail io.error(folder, :unsupported)
    if status_of(thread) is some(status) and not status.is_exiting { return thread }
  }

  none
}

pub fn Process.descriptors(self) -> List<Descriptor> {
  folder: Path = "/proc/{@thread}/fd"
  io.list_names(folder).map(name => parse_descriptor(name) else fail io.error(folder, :unsupported))
}

// This link is the kernel's own, and leads to the open file even once that's renamed or deleted.
fn Process.link(self, descriptor: Descriptor) -> Path {
  path: Path = "/proc/{@thread}/fd/{descriptor}"
  path.any_links()
}

// Also returns none for a pipe, a socket or a device, which has no size to compare with.
pub fn Process.regular_file(self, descriptor: Descriptor) -> FileState? {
  stat = try io.stat(@link(descriptor))
  if stat.kind is not :file { return none }
  FileState { id: FileId { device: stat.device, inode: stat.inode }, size: stat.size }
}

// Also returns none for a file that has been deleted.
pub fn Process.file_name(self, descriptor: Descriptor) -> Text? {
  io.real_path(@link(descriptor)) catch io.Error { reason: :missing, .. } { none }
}

// Whether the file is under /sys or /proc, where its size says nothing of what's left to read. One
// in /sys may lose its name when its device is unplugged.
pub fn is_made_up(name: Text?, file: FileId) -> Bool {
  if name is some(path) {
    return path.starts_with("/sys/") or path.starts_with("/proc/")
  }

  // Unlike /sys itself, this folder is only there if that's mounted.
  mounted = io.stat("/sys/kernel") catch io.Error { reason: :denied, .. } { none }
  mounted?.device == file.device
}

pub fn Process.fd_info(self, descriptor: Descriptor) -> FdInfo? {
  path: Path = "/proc/{@thread}/fdinfo/{descriptor}"
  contents = io.read(path) catch io.Error { reason: :missing, .. } { return none }
  parse_fd_info(contents) else fail io.error(path, :unsupported)
}

fn parse_pid(name: Str) -> Pid? { Pid.of(try name.to_int()) }
fn parse_descriptor(name: Str) -> Descriptor? { Descriptor.of(try name.to_int()) }

data Status { started: Int, is_exiting: Bool }

// PF_EXITING is set before a thread's files are closed, and stays set while it's a zombie.
const exiting_flag = 0x4

// Reads /proc/PID/stat. Its second field is a name in parentheses, which may hold any bytes.
fn parse_status(contents: [u8]) -> Status? {
  fields = (try contents.cut_last(')').1).words().list()
  flags = try (try fields.get(6)).to_int()
  Status { started: try (try fields.get(19)).to_int(), is_exiting: (flags & exiting_flag) != 0 }
}

const access_mask = 0x3           // O_ACCMODE
const path_only_flag = 0x20_0000  // O_PATH

// Reads /proc/PID/fdinfo/FD.
fn parse_fd_info(contents: [u8]) -> FdInfo? {
  position = try Bytes.of(try (try field(contents, "pos:")).to_int())
  flags = try (try field(contents, "flags:")).parse_digits(8)
  access: Access = match flags & (access_mask | path_only_flag) {
    0 => :read_only
    2 => :read_write
    else => :unreadable
  }

  FdInfo { position, access }
}

fn field(contents: [u8], label: Str) -> [u8]? {
  for line in contents.split('\n') {
    if line.strip_prefix(label) is some(value) { return value.trim() }
  }

  none
}
