// Histories go on in the same way whatever order they're listed in. The survey and the analysis
// each have their own order, so this is why they agree on whether anything is read.
part of sample

pub proof fn Sample.one_order_shows_idle(
  self,
  previous: Sample,
  marks: [Bookmark],
  found: [Descriptor?],
) {
  require previous.is_marked_by(marks), @is_pairing(marks, found), @reads_none_of(marks, found)
  claim @is_idle_since(previous)

  prove every others: List<Bookmark>, theirs: List<Descriptor?> {
    if previous.is_marked_by(others) and @is_pairing(others, theirs) {
      @reads_none_of(others, theirs)
    }
  } by {
    prove every j in 0..others.size {
      any i in 0..marks.size {
        marks[i].descriptor == others[j].descriptor and found[i] == theirs[j]
      }
    } by {
      @pairings_agree(previous, marks, found, others, theirs, others[j].descriptor)
    }
  }
}

// By induction on the descriptor.
proof fn Sample.pairings_agree(
  self,
  previous: Sample,
  a: [Bookmark],
  found_a: [Descriptor?],
  b: [Bookmark],
  found_b: [Descriptor?],
  limit: Descriptor,
) {
  require previous.is_marked_by(a), @is_pairing(a, found_a)
  require previous.is_marked_by(b), @is_pairing(b, found_b)
  claim every i in 0..a.size, j in 0..b.size {
    if a[i].descriptor == b[j].descriptor <= limit { found_a[i] == found_b[j] }
  }

  if limit > 0 { @pairings_agree(previous, a, found_a, b, found_b, limit - 1) }
  prove every i in 0..a.size, j in 0..b.size {
    if a[i].descriptor == b[j].descriptor == limit { found_a[i] == found_b[j] }
  } by {
    @pairs_no_higher(previous, a, found_a, i, b, found_b, j)
    @pairs_no_higher(previous, b, found_b, j, a, found_a, i)
  }
}

// If they agree on the lower descriptors, whatever one gives this history is free in the other.
proof fn Sample.pairs_no_higher(
  self,
  previous: Sample,
  a: [Bookmark],
  found_a: [Descriptor?],
  i: Int,
  b: [Bookmark],
  found_b: [Descriptor?],
  j: Int,
) {
  require previous.is_marked_by(a), @is_pairing(a, found_a), 0 <= i < a.size
  require previous.is_marked_by(b), @is_pairing(b, found_b), 0 <= j < b.size
  require a[i].descriptor == b[j].descriptor
  require every k in 0..a.size, l in 0..b.size {
    if a[k].descriptor == b[l].descriptor < a[i].descriptor { found_a[k] == found_b[l] }
  }

  claim if found_b[j] is some(next) { found_a[i] is some(lowest) and lowest <= next }

  prove every k in 0..a.size {
    if @keeps(a[k]) or a[k].descriptor < a[i].descriptor {
      any l in 0..b.size {
        b[l].descriptor == a[k].descriptor and found_b[l] == found_a[k]
      }
    }
  }
}
