import cli
import io
import system
import ./network { Conditions, Delay, Percent }
import ./session { Settings, Verdict }

// Simulates a wall of light panels that map themselves, and draws what they find.
data Options {
  file: cli.File?,          // the wall file, or else standard input
  loss: Percent = 0,        // the percentage of messages that are lost
  delay: Delay = 1,         // the most ticks that a message takes
  seed: Int = 1,            // chooses which messages are lost or late
  pixels: PanelPixels = 5,  // the pixels along a panel's edge
  ticks: Size = 100_000,    // how long to wait for the wall to settle
  repair: Bool,             // say which plugs to move, after each report
}

Options is cli.Cli { file as "FILE" }

// Far more than a terminal can show, while a panel's frame still fits in memory.
type PanelPixels = Int where 1 <= it <= 1024

table exit_code(verdict: Verdict) -> u8 {
  :sound     => 0
  :faulty    => 1
  :unsettled => 3
}

fn main() -> u8 {
  claim every session.run returned found { (result == 0) == (found == :sound) }

  options = cli.read<Options>("tiles") catch e { return cli.report(e) }
  input = io.reader_or_stdin(options.file?.path()).read_all() catch e {
    return io.report(2, "tiles: {e}")
  }

  text = input.utf8() else return io.report(2, "tiles: the wall file isn't UTF-8")

  conditions = Conditions { seed: options.seed, loss: options.loss, max_delay: options.delay }
  settings = Settings {
    conditions,
    resolution: options.pixels,
    max_ticks: options.ticks,
    wants_advice: options.repair,
  }

  verdict = session.run(text, settings, line => Console.print(line)) catch e {
    return io.report(2, "tiles: line {e.number}: {system.unquoted_line(e.reason)}")
  }

  exit_code(verdict)
}
