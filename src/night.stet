// A whole watch. The analysis can't begin until that's over, since it needs facts that the last
// sample may change. So this keeps the samples, and goes through them twice. The survey takes them
// from the journal too, and not as they come, so that it's proved to see what the analysis does.
import ./analysis { Analysis }
import ./fair { TurnSize }
import ./journal { Cursor, Journal }
import ./sample { Sample }
import ./survey { Survey }
import ./waits { Explanation, RowNumber, Top, Waits }

pub type Night { pub readonly samples: Size = 0, journal: Journal = Journal.new() }

pub fn Night.new() -> Night { Night {} }

// Each sample has to be later than the one before.
pub fn Night.add(edit self, sample: Sample) {
  @samples += 1
  @journal.add(sample)
}

// Whether nothing is read in the samples that follow the cursor's.
spec fn Night.is_idle_after(self, cursor: Cursor) -> Bool {
  decreases @journal.size() - cursor.at

  next = @journal.after(cursor) else return true
  cursor.at < next.at <= @journal.size()
    and next.sample().is_idle_since(cursor.sample())
    and @is_idle_after(next)
}

pub fn Night.survey(self) -> Survey {
  // So there's a size of turn whenever the replay needs one.
  claim result.largest_read is not none or @is_idle_after(Cursor.new())

  var found = Survey.new(), cursor = Cursor.new()
  while @journal.advance(edit cursor) {
    invariant found.is_at(cursor.sample())
    invariant if found.largest_read is none and @is_idle_after(cursor) {
      @is_idle_after(Cursor.new())
    }

    found.add(cursor.sample())
  }

  found
}

// Unless the user chose, a fair turn is the smallest read that left bytes behind, which is the best
// guess at the collector's buffer, or else the largest read.
pub fn Night.analysis(self, chosen_turn: TurnSize? = none) -> Analysis {
  facts = @survey()
  turn = chosen_turn else facts.smallest_full_read else facts.largest_read
  @analysis_with(turn, facts.unscored())
}

fn Night.analysis_with(self, turn: TurnSize?, take unscored: Set<Text>) -> Analysis {
  proved require turn is not none or @is_idle_after(Cursor.new())
  claim result.replay.turn == turn

  var analysis = Analysis.new(turn, unscored), cursor = Cursor.new()
  while @journal.advance(edit cursor) {
    invariant analysis.replay.turn == turn and analysis.is_at(cursor.sample())
    invariant turn is not none or (@is_idle_after(cursor) and analysis.is_in_step())

    analysis.add(cursor.sample())
  }

  analysis
}

// Choosing the size of turn that an analysis names gives the very same analysis.
pub proof fn named_turn_is_used(night: Night) {
  claim if night.analysis() returns inferred and inferred.replay.turn is some(turn) {
    identical(night.analysis(turn), inferred)
  }
}

// The names are those of the survey.
pub fn Night.waits(self, names: [Text], row: RowNumber, top: Top) -> Explanation {
  var found = Waits.new(names, row, top), cursor = Cursor.new()
  while @journal.advance(edit cursor) { found.add(cursor.sample()) }
  found.finish()
}
