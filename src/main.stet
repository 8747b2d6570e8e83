import cli
import io
import system
import ./inputs { Invalid }
import ./job { Refused }

// Divides firmware among a board's memory chips.
data Options { command: Command }

Options is cli.Cli { command as "COMMAND" }

type Command =
  // show where the sections would go
  | plan(board: cli.File, firmware: cli.File, bad_blocks: cli.File)

table Exit  | code: u8 {
  success   | 0
  bad_input | 2
  refused   | 3
}

fn run(command: Command) -> Exit {
  match command {
    :plan(board, firmware, bad_blocks) => {
      job = inputs.load_job(board.path(), firmware.path(), bad_blocks.path())
      print_lines(job.plan_text())
    }
  }

  :success
}

fn print_lines(text: Str) { Console.print(text.trim_suffix("\n")) }

fn report(exit: Exit, message: Str) -> u8 {
  io.report(exit.code, "chipsplit: {system.unquoted_line(message)}")
}

fn main() -> u8 {
  options = cli.read<Options>("chipsplit") catch e { return cli.report(e) }
  exit = run(options.command) catch failure {
    return match failure {
      Invalid(e) => report(:bad_input, e.message)
      io.Error(e) => report(:bad_input, e.unquoted())
      Refused(e) => report(:refused, "refused: {e.message}")
    }
  }

  exit.code
}
