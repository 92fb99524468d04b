// A controller's log. It loses what a paused terminal or a full pipe has no room for, where std's
// would wait.
import net
import system { LogLevel, LogRecord }

pub data LossyLog { stream: net.ConnId }

pub LossyLog is Log {
  fn line(self, line: LogLine) { _ = Net.write_some(@stream, "{line}\n") }
  fn record(self, record: LogRecord) { @line(record.text()) }
  fn is_enabled(self, _level: LogLevel) -> Bool { true }
}
