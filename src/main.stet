import cli
import io
import ./analysis { Analysis }
import ./fair { TurnSize }
import ./report
import ./trace

// Infers how a collector chooses among its open files, and shows which of them it leaves waiting.
type Command =
  | report(trace: cli.FileOrDash, ReportOptions)  // report on a trace, or with -, standard input

data ReportOptions {
  turn: TurnSize?,  // how much a fair turn reads (default: the collector's smallest full read)
}

Command is cli.Cli
ReportOptions is cli.Cli { turn as "--turn BYTES" }

fn print_report(analysis: Analysis) {
  if analysis.samples > 0 { io.write_stdout(report.render(analysis)) }
}

// A recorder that was killed may leave half a line, so what comes before damage is still reported.
fn report_trace(path: Path?, options: ReportOptions) -> u8 {
  var analysis = Analysis.new(options.turn), decoder = trace.Decoder.new()
  io.reader_or_stdin(path).each_line(line => {
    decoder.decode(line)
    analysis.add(decoder.sample)
  }) catch trace.Damage(damage) {
    print_report(analysis)
    return io.report(1, "unserved: stopped at line {analysis.samples + 1} of the trace: {damage}")
  }

  if analysis.samples == 0 { return io.report(1, "unserved: the trace has no samples") }
  print_report(analysis)
  0
}

fn run(command: Command) -> u8 {
  match command {
    :report(file, options) => report_trace(file.path(), options)
  }
}

fn main() -> u8 {
  command = cli.read<Command>("unserved") catch e { return cli.report(e) }
  run(command) catch e { io.report(1, "unserved: {e}") }
}
