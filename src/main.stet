import cli
import error
import file_trees
import io
import system
import ./image
import ./inputs { Invalid }
import ./job { Job, Refused }

// Divides firmware among a board's memory chips.
data Options { command: Command }

Options is cli.Cli { command as "COMMAND" }

type Command =
  // show where the sections would go
  | plan(board: cli.File, firmware: cli.File, bad_blocks: cli.File)
  // write an image for each chip
  | split(board: cli.File, firmware: cli.File, bad_blocks: cli.File, Split)

data Split {
  out: cli.File,  // a new or empty folder for the images
}

Split is cli.Cli { out as "-o --out FOLDER" }

table Exit  | code: u8 {
  success   | 0
  bad_input | 2
  refused   | 3
  not_saved | 4
}

fn run(command: Command) -> Exit {
  match command {
    :plan(board, firmware, bad_blocks) => {
      job = inputs.load_job(board.path(), firmware.path(), bad_blocks.path())
      print_lines(job.plan_text())
    }
    :split(board, firmware, bad_blocks, options) => {
      job = inputs.load_job(board.path(), firmware.path(), bad_blocks.path())
      save_images(job, options.out.path())
      print_lines(job.plan_text())
    }
  }

  :success
}

// The folder appears whole or not at all, so that nobody programs a board from a mix of two jobs.
fn save_images(job: Job, folder: Path) {
  options = system.TreeOptions {
    max_total_bytes: Size.largest(),
    mode: 0o666,
    allow_empty_target: true,
  }

  file_trees.save_tree_with(folder, options, (edit tree) => {
    tree.add_file("plan.txt", add => add(job.plan_text()))
    for chip in job.board.chips {
      tree.add_file(chip.file_name(), add => image.render(job, chip, add))
    }
  })
}

fn print_lines(text: Str) { Console.print(text.trim_suffix("\n")) }

fn report(exit: Exit, message: Str) -> u8 {
  io.report(exit.code, "chipsplit: {system.unquoted_line(message)}")
}

fn main() -> u8 {
  options = cli.read<Options>("chipsplit") catch e { return cli.report(e) }
  exit = run(options.command) catch failure {
    return match failure {
      Invalid(e) => report(:bad_input, e.message)
      io.Error(e) => report(:bad_input, e.unquoted())
      Refused(e) => report(:refused, "refused: {e.message}")
      error.Error(e) => report(:not_saved, "{e.detail()}")
    }
  }

  exit.code
}
