// What one look at the collector shows.
import ./backlog { Bytes }

part proofs/pairing

pub type Descriptor = Int where 0 <= it

// Identifies a file whatever its name, so that a replacement can be told from the original.
pub data FileId { device: Int, inode: Int }

// One open input. After a truncation, the position may be past the size.
pub data Reading { name: Text, file: FileId, position: Bytes, size: Bytes }

// The order of the readings means nothing.
pub data Sample {
  at: Duration,  // since the watch began
  readings: Map<Descriptor, Reading>,
  is_blurred: Bool = false,  // the files kept changing, so the readings aren't all from one moment
}

// Where the unread bytes end. A position past the end of the file leaves nothing unread.
pub fn Reading.end(self) -> Bytes { max(@position, @size) }

// Whether this still has all the bytes that the file had, wherever the collector is in them.
pub fn Reading.has_bytes_of(self, earlier: Reading) -> Bool {
  @file == earlier.file and @size >= earlier.size
}

// Whether this can be a later view of the same stream of bytes. It can't if the file was replaced
// or truncated, or if the collector went back in it.
pub fn Reading.continues(self, earlier: Reading) -> Bool {
  @has_bytes_of(earlier) and @position >= earlier.position
}

pub fn Reading.is_past_end(self) -> Bool { @position > @size }

// Whether all that has happened is that the collector has gone back in a file that was truncated.
pub fn Reading.is_late_rewind(self, earlier: Reading) -> Bool {
  earlier.is_past_end() and @has_bytes_of(earlier) and @position < earlier.position
}

// Where an open history has got to.
pub data Bookmark { descriptor: Descriptor, latest: Reading }

pub fn Sample.continues(self, descriptor: Descriptor, earlier: Reading) -> Bool {
  @readings.get(descriptor) is some(now) and now.continues(earlier)
}

// The descriptor on which each history goes on in this sample, or none if it ends. The marks may
// be in any order. Only a trace that was made by other means can list a file twice, and then the
// lowest descriptors are paired first.
pub fn Sample.successors(self, marks: [Bookmark]) -> List<Descriptor?> {
  claim result.size == marks.size
  claim every i, mark in marks {
    match result[i] {
      some(next) => @continues(next, mark.latest)
      // A history only ends if nothing continues it, other than another's successor.
      none => @has_none_left(mark, result)
    }
  }

  // No two histories are joined.
  claim if marks.all_distinct(mark => mark.descriptor) {
    every i in 0..result.size, j in 0..i { result[i] is none or result[i] != result[j] }
  }

  // It's the pairing that doesn't depend on the order of the marks.
  claim if marks.all_distinct(mark => mark.descriptor) { @is_pairing(marks, result) }

  var found = marks.map(mark => {
    if @continues(mark.descriptor, mark.latest) { some(mark.descriptor) } else { none }
  })

  if not found.has(none) { return found }
  order = List.filled_by(marks.size, i => i).sorted_by(i => marks[i].descriptor)
  for done, at in order {
    invariant every i in order[..done] { found[i] is not none or @has_none_left(marks[i], found) }
    invariant if marks.all_distinct(mark => mark.descriptor) {
      every i in order[..done] { @is_paired(marks, found, i) }
    }

    invariant every i in order[done..] {
      if @keeps(marks[i]) { found[i] == marks[i].descriptor } else { found[i] is none }
    }

    if found[at] is none { found[at] = @lowest_left(marks[at], found) }
  }

  found
}

// Whether every descriptor that continues the history is taken.
pub spec fn Sample.has_none_left(self, mark: Bookmark, taken: [Descriptor?]) -> Bool {
  every descriptor, _ in @readings {
    not @continues(descriptor, mark.latest) or taken.has(descriptor)
  }
}

fn Sample.lowest_left(self, mark: Bookmark, taken: [Descriptor?]) -> Descriptor? {
  claim match result {
    some(next) => @continues(next, mark.latest) and not taken.has(next)
    none => @has_none_left(mark, taken)
  }

  @readings.keys().filter(next => @continues(next, mark.latest) and not taken.has(next)).min()
}

// Whether it shows the history just where it has got to, under any name.
pub spec fn Sample.shows(self, mark: Bookmark) -> Bool {
  @readings.get(mark.descriptor) is some(now)
    and now.file == mark.latest.file
    and now.position == mark.latest.position
    and now.size == mark.latest.size
}

// Whether there's one of these for each of its readings, and no other, in any order.
pub spec fn Sample.is_marked_by(self, marks: [Bookmark]) -> Bool {
  marks.all_distinct(mark => mark.descriptor)
    and (every mark in marks { @shows(mark) })
    and every descriptor, _ in @readings {
      any mark in marks { mark.descriptor == descriptor }
    }
}

spec fn Sample.keeps(self, mark: Bookmark) -> Bool { @continues(mark.descriptor, mark.latest) }

// Whether the history keeps its descriptor if it can, and else has the lowest that's left by those
// that keep theirs or had a lower one.
spec fn Sample.is_paired(self, marks: [Bookmark], found: [Descriptor?], i: Int) -> Bool {
  if @keeps(marks[i]) { return found[i] == marks[i].descriptor }
  (if found[i] is some(next) { @continues(next, marks[i].latest) }) and every next, _ in @readings {
    if @continues(next, marks[i].latest) and not (found[i] is some(lowest) and lowest <= next) {
      any j in 0..marks.size {
        found[j] == next and (@keeps(marks[j]) or marks[j].descriptor < marks[i].descriptor)
      }
    }
  }
}

// Whether that's so of every history, and no two have the same descriptor.
pub spec fn Sample.is_pairing(self, marks: [Bookmark], found: [Descriptor?]) -> Bool {
  found.size == marks.size
    and (every i in 0..found.size { @is_paired(marks, found, i) })
    and every i in 0..found.size, j in 0..i { found[i] is none or found[i] != found[j] }
}

// Whether each history that goes on is at the position that it had.
pub spec fn Sample.reads_none_of(self, marks: [Bookmark], found: [Descriptor?]) -> Bool {
  found.size == marks.size and every i, mark in marks {
    if found[i] is some(next) { @readings.get(next)?.position == mark.latest.position }
  }
}

// Whether no history is read between the two samples, in whatever order its inputs are followed.
pub spec fn Sample.is_idle_since(self, previous: Sample) -> Bool {
  opaque
  every marks: List<Bookmark>, found: List<Descriptor?> {
    if previous.is_marked_by(marks) and @is_pairing(marks, found) { @reads_none_of(marks, found) }
  }
}
