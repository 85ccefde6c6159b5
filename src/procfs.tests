import system { FakeDisk }
import ./fake_proc { open_as, set_size, set_status, start_process }

with Fs, Disk, FileInfo, FileControl = FakeDisk.new()

test parse_fd_info {
  "pos:\t12\nflags:\t02100000\nmnt_id:\t28\n" => FdInfo { position: 12, access: :read_only }
  "pos:\t0\nflags:\t0100002\n"                => FdInfo { position: 0, access: :read_write }
  "pos:\t0\nflags:\t0102001\n"                => FdInfo { position: 0, access: :unreadable }
  "pos:\t0\nflags:\t012000000\n"              => FdInfo { position: 0, access: :unreadable }
  "pos:\t0\n"                                 => none
}

test "an open file has a name, a size and a position, and a closed one has none" {
  start_process()
  set_size("camera", 30)
  open_as(3, "camera", position: 12)
  process = Process.find(42) else panic("it's running")

  expect process.descriptors() == [3]
  expect process.file_name(3) == "/data/camera"
  expect process.regular_file(3)?.size == 30 and process.fd_info(3)?.position == 12
  expect process.file_name(4) is none and process.regular_file(4) is none
  expect process.fd_info(4) is none
}

test "a process isn't running once it begins to exit, or its id has gone to another" {
  expect Process.find(42) is none
  start_process()
  process = Process.find(42) else panic("it's running")
  expect process.find_again() == process

  set_status(flags: 0x40_0004)
  expect process.find_again() is none
  set_status(started: 2000)
  expect process.find_again() is none
}
