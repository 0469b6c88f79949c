import cli
import io
import system
import ./frames

// Counts the PDUs in an SMPP session.
data Options { session: cli.File }

Options is cli.Cli { session as "SESSION" }

fn complain(exit_code: u8, message: Str) -> u8 {
  io.report(exit_code, "receipt-matcher: {system.unquoted_line(message)}")
}

fn main() -> u8 {
  options = cli.read<Options>("receipt-matcher") catch e { return cli.report(e) }
  bytes = io.read(options.session.path()) catch e { return complain(2, "{e}") }
  var offset = 0, count = 0
  while offset < bytes.size {
    frame = frames.first(bytes[offset..]) catch e { return complain(1, e.message) }
    offset += frame.size
    count += 1
  }

  Console.print("{count}")
  0
}
