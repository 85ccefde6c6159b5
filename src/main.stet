import cli
import error
import io
import sockets
import ./brief
import ./fair { TurnSize }
import ./night { Night }
import ./procfs { Pid, Process }
import ./report
import ./sample { Sample }
import ./sampler { Sampler }
import ./trace
import ./waits { Top }
import ./why

// Infers how a collector chooses among its open files, and shows which of them it leaves waiting.
type Command =
  | watch(pid: Pid, WatchOptions)  // sample a process, and then report on it
  | record(pid: Pid, SamplingOptions)  // sample a process, and print a trace
  | report(trace: cli.FileOrDash, TraceOptions)  // report on a trace, or with -, standard input
  | why(trace: cli.FileOrDash, input: Text, WhyOptions)  // explain one input's waits

type PositiveDuration = Duration where it > 0s, "has to be more than 0s"
type Pause = Duration where it >= 1ms, "has to be at least 1ms"

data SamplingOptions {
  interval: Pause = 10ms,       // the pause between samples, of at least 1ms
  duration: PositiveDuration?,  // when to stop (default: at Ctrl-C, or when the process ends)
  only: List<Text>,             // count just the files that match, such as '*.dat'
}

data WatchOptions { sampling: SamplingOptions, reporting: ReportOptions }

data ReportOptions {
  turn: TurnSize?,  // how much a fair turn reads, if not the size that's inferred
  brief: Bool,      // print one line in place of the report
}

data Part {
  from: Duration = 0s,  // leave out the samples before this time in the trace
  to: Duration?,        // leave out those after this time
} where from <= (to else from), "--from is later than --to"

data TraceOptions { part: Part, reporting: ReportOptions }

data WhyOptions {
  part: Part,
  top: Top = 10,  // how many of the longest waits to list
}

Command is cli.Cli

SamplingOptions is cli.Cli {
  interval as "--interval TIME", duration as "--for TIME", only as "--only PATTERN"
}

WatchOptions is cli.Cli
ReportOptions is cli.Cli { turn as "--turn BYTES" }
Part is cli.Cli { from as "--from TIME", to as "--to TIME" }
TraceOptions is cli.Cli
WhyOptions is cli.Cli { top as "--top N" }

// A sample goes by its time as that's printed, so that a printed time can be typed back.
fn Part.has_begun_at(self, at: Duration) -> Bool { @from <= at.ms() * 1ms }
fn Part.is_over_at(self, at: Duration) -> Bool { @to is some(to) and to < at.ms() * 1ms }

// Samples until the time is up, the process ends or a signal says to stop.
fn each_sample(pid: Pid, options: SamplingOptions, handle: fn(Sample) fails io.Error) {
  process = Process.find(pid) else fail error.other("no process {pid} is running")
  var sampler = Sampler.new(process, options.only), has_seen_input = false
  sockets.receive_signals([:int, :term, :hup], signals => {
    while sampler.sample() is some(sample) {
      handle(sample)
      if not sample.readings.is_empty() { has_seen_input = true }

      // A pause that's shortened to what's left puts the next sample at the limit, or past it.
      left = if options.duration is some(limit) { limit - sample.at } else { forever }
      if left <= 0s or pause(min(options.interval, left), signals) is :stopped { break }
    }
  })

  if not has_seen_input { fail error.other("process {pid} had no input files open") }
}

type PauseEnd = elapsed | stopped

// Only a signal makes it shorter. The wait for one goes by whole milliseconds, and can end early.
fn pause(length: Duration, signals: sockets.SignalQueue) -> PauseEnd {
  end = Clock.monotonic() + length
  if signals.next(wait: length) is not none { return :stopped }
  while Clock.monotonic() < end { _ = Timer.sleep(end - Clock.monotonic()) }
  :elapsed
}

fn record(pid: Pid, options: SamplingOptions) -> u8 {
  var encoder = trace.Encoder.new()
  each_sample(pid, options, sample => io.write_stdout(encoder.encode(sample)))
  0
}

fn watch(pid: Pid, options: WatchOptions) -> u8 {
  var night = Night.new()
  each_sample(pid, options.sampling, sample => night.add(sample)) catch io.Error(e) {
    print_report(night, options.reporting)  // A late failure shouldn't cost the whole night.
    fail e
  }

  print_report(night, options.reporting)
  0
}

fn print_report(night: Night, options: ReportOptions) {
  if night.samples == 0 { return }

  analysis = night.analysis(options.turn)
  io.write_stdout(if options.brief { brief.render(analysis) } else { report.render(analysis) })
}

// Passes `show` the part's samples, if it has any. A recorder that was killed may leave half a
// line, so what comes before damage is still shown.
fn show_trace(path: Path?, part: Part, show: fn(Night) -> u8 fails io.Error) -> u8 {
  var night = Night.new(), decoder = trace.Decoder.new(), line_number = 0
  io.reader_or_stdin(path).each_line(line => {
    line_number += 1
    decoder.decode(line)
    if part.is_over_at(decoder.sample.at) { fail PartIsOver {} }
    if part.has_begun_at(decoder.sample.at) { night.add(decoder.sample) }
  }) catch e {
    match e {
      PartIsOver(_) => {}
      io.Error(failure) => fail failure
      trace.Damage(damage) => {
        if night.samples > 0 { _ = show(night) }
        return io.report(1, "unserved: stopped at line {line_number} of the trace: {damage}")
      }
    }
  }

  if line_number == 0 { return io.report(1, "unserved: the trace has no samples") }
  if night.samples == 0 {
    return io.report(1, "unserved: that part of the trace has no samples")
  }

  show(night)
}

type PartIsOver {}

fn report_trace(path: Path?, options: TraceOptions) -> u8 {
  show_trace(path, options.part, night => {
    print_report(night, options.reporting)
    0
  })
}

fn explain_waits(path: Path?, input: Text, options: WhyOptions) -> u8 {
  show_trace(path, options.part, night => {
    names = night.survey().names()
    row = match why.rows_called(input, names) {
      [only] => only
      [] => return io.report(1, "unserved: no input is called {input}")
      else => return io.report(1, "unserved: several inputs are shown as {input}. Give its path")
    }

    explanation = night.waits(names, row, options.top)
    io.with_stdout(add => why.render(explanation, text => add(text)))
    0
  })
}

fn run(command: Command) -> u8 {
  match command {
    :watch(pid, options) => watch(pid, options)
    :record(pid, options) => record(pid, options)
    :report(file, options) => report_trace(file.path(), options)
    :why(file, input, options) => explain_waits(file.path(), input, options)
  }
}

fn main() -> u8 {
  command = cli.read<Command>("unserved") catch e { return cli.report(e) }
  run(command) catch e { io.report(1, "unserved: {e}") }
}
