// Lays out process 42 on a fake disk, as Linux shows it in /proc.
import file_details
import io
import system

pub fn start_process() {
  io.make_folders("/proc/42/task/42")
  io.make_folders("/proc/42/fd")
  io.make_folders("/proc/42/fdinfo")
  io.make_folders("/data")
  set_status()
}

pub fn set_status(started: Int = 1000, flags: Int = 0x40_0000, thread: Int = 42) {
  io.save(
    "/proc/{thread}/stat",
    "{thread} (a) b) S 1 42 42 0 -1 {flags} 181 102 0 0 0 0 0 0 20 0 1 0 {started} 2990080 412\n",
  )
}

// Another thread, which has this file as descriptor 3.
pub fn start_thread(thread: Int, name: Str) {
  io.make_folders("/proc/42/task/{thread}")
  io.make_folders("/proc/{thread}/fd")
  io.make_folders("/proc/{thread}/fdinfo")
  set_status(started: 1000 + thread, thread: thread)
  file_details.make_symlink(data_file(name), "/proc/{thread}/fd/3")
  io.copy_file("/proc/42/fdinfo/3", "/proc/{thread}/fdinfo/3")
}

// A thread that's exiting shows no files. Then it's gone, unless it's the main one.
pub fn end_thread(thread: Int, is_gone: Bool) {
  set_status(flags: 0x40_0004, thread: thread)
  io.remove("/proc/{thread}/fd/3")
  if is_gone and thread != 42 {
    io.remove_tree("/proc/{thread}")
    io.remove("/proc/42/task/{thread}")
  }
}

fn data_file(name: Str) -> Path { system.any_path("/data/{name}") }

// Grows or truncates a file in /data, and keeps its inode.
pub fn set_size(name: Str, size: Int) { io.open_to_write(data_file(name)).resize(size) }

pub fn set_position(descriptor: Int, position: Int, flags: Str = "0100000") {
  io.save("/proc/42/fdinfo/{descriptor}", "pos:\t{position}\nflags:\t{flags}\nmnt_id:\t28\n")
}

pub fn open_as(descriptor: Int, name: Str, position: Int = 0, flags: Str = "0100000") {
  open_path(descriptor, data_file(name), position, flags)
}

pub fn open_path(descriptor: Int, path: Path, position: Int, flags: Str) {
  link = system.any_path("/proc/42/fd/{descriptor}")
  io.remove(link)
  file_details.make_symlink(path, link)
  set_position(descriptor, position, flags)
}

pub fn close(descriptor: Int) {
  io.remove("/proc/42/fd/{descriptor}")
  io.remove("/proc/42/fdinfo/{descriptor}")
}
