// Holds log lines until standard error is ready for them, so that logging never has to wait.
import exec
import queue
import system

pub shared port Backlog = queue.Queue<LogLine> { handle }

// It needs no limit, since each county logs only a few lines.
pub fn new() -> queue.Queue<LogLine> { queue.Queue<LogLine>.new(Size.largest()) }

fn lines(take request: queue.Request<LogLine>) -> queue.Response<LogLine> {
  Backlog.handle(request)
}

pub data Logger {}

pub Logger is Log {
  fn is_enabled(self, _level: system.LogLevel) -> Bool { true }
  fn line(self, line: LogLine) { _ = queue.try_put(lines, line) }
  fn record(self, record: system.LogRecord) { @line(record.text()) }
}

pub fn close() { queue.close(lines) }

// Writes each line as it comes, until the backlog is closed. Run this in a task of its own. It
// returns the lines instead if the system won't open standard error in a way that lets other tasks
// go on.
pub fn write_out() -> List<LogLine> {
  stream = Exec.standard_stream(:error)
  var held = List<LogLine>()
  while queue.pop(lines) is :ok(line) {
    match stream {
      // A log that can't be written doesn't stop the checks.
      :ok(connection) => { _ = Net.write(connection, line.unquoted() + "\n") }
      :failed(_) => held.push(line)
    }
  }

  held
}
