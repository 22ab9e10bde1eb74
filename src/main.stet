// histmerge [FILE...]
//
// Exits with 1 if a chart was left out or a message had none, with 2 for a wrong option
// or input that can't be read, and with 3 if output was lost.
import cli
import io
import system
import ./merge { Message }
import ./options { Options, read_settings }

// A stray byte in the chat around a chart is no reason to refuse the chart.
fn read_text(take reader: io.Reader) -> Text { reader.read_all().utf8_lossy() }

fn read_messages(files: [cli.FileOrDash]) -> List<Message> {
  if files.is_empty() {
    return [Message { source: none, text: read_text(io.stdin()) }]
  }

  files.map(file => Message {
    source: if files.size > 1 { file.text() } else { none },
    text: read_text(io.reader_or_stdin(file.path())),
  })
}

fn report_error(exit_code: u8, message: Str) -> u8 {
  io.report(exit_code, "histmerge: {system.unquoted_line(message)}")
}

fn main() -> u8 {
  given = cli.read<Options>("histmerge") catch e { return cli.report(e) }
  settings = read_settings(given) catch e { return cli.report(cli.invalid("histmerge", e.message)) }

  pasted = read_messages(given.files) catch e { return report_error(2, "{e}") }
  report = merge.merge(pasted, settings) catch e { return report_error(e.exit_code, e.message) }
  io.with_stdout(print => print(report.text)) catch e {
    return report_error(3, "the output is incomplete: {e.text()}")
  }

  if report.charts_left_out > 0 {
    return report_error(1, "left out {report.charts_left_out.with_noun("chart")}")
  }

  if report.messages_without_chart == 0 { return 0 }
  report_error(1, "found no chart in {report.messages_without_chart.with_noun("file")}")
}
