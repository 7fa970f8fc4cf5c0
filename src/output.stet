// Reports and problems. Their reader may be slow, stuck or gone, and no takedown may depend on it.
// So what a stream won't take at once is kept for later, and only `finish` waits.
import exec
import io
import net
import system { LogRecord }
import tasks
import ./backlog { Backlog }

const max_backlog_bytes = 4_000_000  // This is about 50,000 reports.

type Stream = reports | problems

pub shared port Outbox = Streams { send, flush, is_empty, give_up, has_lost, should_mention_loss }

pub type Streams { reports: Outlet, problems: Outlet, has_mentioned_loss: Bool = false }

// The connection can be written without waiting. A simulated machine has none to give.
type Outlet { connection: net.ConnId?, backlog: Backlog }

pub fn Streams.open() -> Streams {
  Streams { reports: Outlet.open(:output), problems: Outlet.open(:error) }
}

fn Outlet.open(stream: exec.Stream) -> Outlet {
  connection = if Exec.standard_stream(stream) is :ok(opened) { some(opened) } else { none }
  Outlet { connection, backlog: Backlog.new(max_backlog_bytes) }
}

fn Outlet.flush(edit self) {
  connection = @connection else return
  _ = @backlog.flush(bytes => write_some(connection, bytes))
}

fn write_some(connection: net.ConnId, bytes: [u8]) -> Int? {
  if Net.write_some(connection, bytes) is :sent(count) { count } else { none }
}

// Returns whether the line has been written, or none if the stream has no connection.
fn Streams.send(edit self, stream: Stream, line: Str) -> Bool? {
  edit outlet = if stream is :reports { @reports } else { @problems }
  connection = try outlet.connection
  outlet.backlog.send(line, bytes => write_some(connection, bytes))
}

fn Streams.flush(edit self) {
  @reports.flush()
  @problems.flush()
}

fn Streams.is_empty(self, stream: Stream) -> Bool {
  if stream is :reports { @reports.backlog.is_empty() } else { @problems.backlog.is_empty() }
}

fn Streams.give_up(edit self) { @reports.backlog.give_up() }
fn Streams.has_lost(self) -> Bool { @reports.backlog.has_lost }

fn Streams.should_mention_loss(edit self) -> Bool {
  @has_lost() and not replace(edit @has_mentioned_loss, true)
}

// Prints a line on standard output, now or later. Returns true if it has been written already.
pub fn print(line: Str) -> Bool {
  if Outbox.send(:reports, line) is some(is_written) { return is_written }
  tasks.limit_waits(100ms, () => io.write_stdout("{line}\n")) catch _ {
    Outbox.give_up()
    return false
  }

  true
}

// Returns false while earlier lines are waiting for the reader.
pub fn is_keeping_up() -> Bool { Outbox.is_empty(:reports) }

// Sends the log by way of the outbox. That includes std's line about a long wait for a lock.
pub data Problems {}

pub Problems is Log {
  fn line(self, line: LogLine) {
    if Outbox.send(:problems, line) is none { Log.line(line) }
  }

  fn record(self, record: LogRecord) { @line(record.text()) }
  forward is_enabled
}

// Writes as much as the streams will take now.
pub fn flush() {
  Outbox.flush()
  if Outbox.should_mention_loss() { Log.line("embargo: some reports couldn't be delivered") }
}

// Waits for the readers to catch up. Returns false if any report was lost.
pub fn finish(patience: Duration) -> Bool {
  began = Clock.monotonic()
  loop {
    flush()
    if Stream.all.all(stream => Outbox.is_empty(stream)) { break }
    if Clock.monotonic() - began >= patience or tasks.sleep(10ms) is not :woke {
      if not Outbox.is_empty(:reports) { Outbox.give_up() }
      flush()
      break
    }
  }

  not Outbox.has_lost()
}
