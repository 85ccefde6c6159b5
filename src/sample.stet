// What one look at the collector shows.
import ./backlog { Bytes }

pub type Descriptor = Int where 0 <= it

// Identifies a file whatever its name, so that a replacement can be told from the original.
pub data FileId { device: Int, inode: Int }

// One open input. After a truncation, the position may be past the size.
pub data Reading { name: Text, file: FileId, position: Bytes, size: Bytes }

// The order of the readings means nothing.
pub data Sample {
  at: Duration,  // since the watch began
  readings: Map<Descriptor, Reading>,
  is_blurred: Bool = false,  // the files kept changing, so the readings aren't all from one moment
}

// Where the unread bytes end. A position past the end of the file leaves nothing unread.
pub fn Reading.end(self) -> Bytes { max(@position, @size) }

// Whether this can be a later view of the same stream of bytes. It can't if the file was replaced
// or truncated, or if the collector went back in it.
pub fn Reading.continues(self, earlier: Reading) -> Bool {
  @file == earlier.file and @size >= earlier.size and @position >= earlier.position
}

pub fn Reading.is_past_end(self) -> Bool { @position > @size }

// Whether all that has happened is that the collector has gone back in a file that was truncated.
pub fn Reading.is_late_rewind(self, earlier: Reading) -> Bool {
  earlier.is_past_end()
    and @file == earlier.file
    and @size >= earlier.size
    and @position < earlier.position
}
