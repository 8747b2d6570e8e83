import cli
import io
import system
import ./fault_report
import ./faults
import ./inputs
import ./invalid { Invalid }
import ./job { Job }
import ./plan_report
import ./readback
import ./readback_files
import ./refusals { Refused }
import ./saved_plan
import ./saving { NotSaved, save_images, save_joined, save_new_with, save_section }
import ./watch { Watch, has_found_no_change }

// Only these two write files. They're tested through crashes and races.
claim never uses files except [files.read, save_images, save_new_with]

// Divides firmware among a board's memory chips.
data Options { command: Command }

Options is cli.Cli { command as "COMMAND" }

type Command =
  // show where the sections would go
  | plan(board: cli.File, firmware: cli.File, bad_blocks: cli.File)
  // write an image for each chip
  | split(board: cli.File, firmware: cli.File, bad_blocks: cli.File, Split)
  // compare the chips' readbacks with the firmware, and locate any faults
  | verify(board: cli.File, firmware: cli.File, bad_blocks: cli.File, readbacks: cli.File, Verify)
  // recombine the chips' readbacks into what the board would see
  | join(board: cli.File, readbacks: cli.File, Join)
  // save what the board would read from the readbacks as one section
  | extract(
    board: cli.File,
    firmware: cli.File,
    bad_blocks: cli.File,
    readbacks: cli.File,
    name: Text,
    Extract,
  )

data Split {
  out: cli.File,  // a new or empty folder for the images
}

data Verify {
  limit: Size = 20,  // how many faults to list one by one
  plan: cli.File?,   // the plan.txt that split saved, which the inputs must still give
}

data Join {
  out: cli.File,  // a new file for the board's whole memory
}

data Extract {
  out: cli.File,    // a new file for the section
  plan: cli.File?,  // the plan.txt that split saved, which the inputs must still give
}

Split is cli.Cli { out as "-o --out FOLDER" }
Verify is cli.Cli { limit as "--limit N", plan as "--plan FILE" }
Join is cli.Cli { out as "-o --out FILE" }
Extract is cli.Cli { out as "-o --out FILE", plan as "--plan FILE" }

table Exit     | code: u8 {
  success      | 0
  faults_found | 1
  bad_input    | 2
  refused      | 3
  not_saved    | 4
  report_lost  | 101
}

type ReportLost { message: Text }

fn run(command: Command, edit watch: Watch) -> Exit {
  // Given a plan, it only verifies a job that has the same sections.
  claim before verify(job, _, _, _) {
    if command is :verify(_, _, _, _, options) and options.plan is some(file) {
      saved_plan.has_read_plan_of(job, file.path())
    }
  }

  // If it stops short of that, it doesn't pass, open a readback or print a report.
  claim if command is :verify(_, _, _, _, _) {
    verify called
      or (fails
        and readback_files.open never called
        and Console.print never called
        and io.write_stdout never called)
  }

  // Given a plan, extract only opens readbacks or saves once it has found the same sections there.
  claim before save_section(job, _, _, _, _) {
    if command is :extract(_, _, _, _, _, options) and options.plan is some(file) {
      saved_plan.has_read_plan_of(job, file.path())
    }
  }

  claim if command is :extract(_, _, _, _, _, _) {
    save_images never called
      and (save_section called
        or (fails and readback_files.open never called and save_new_with never called))
  }

  match command {
    :plan(board, firmware, bad_blocks) => {
      job = inputs.load_job(board.path(), firmware.path(), bad_blocks.path(), edit watch)
      watch.check_unchanged()
      print_lines(plan_report.text(job))
    }
    :split(board, firmware, bad_blocks, options) => {
      job = inputs.load_job(board.path(), firmware.path(), bad_blocks.path(), edit watch)
      save_images(job, options.out.path(), watch)
      print_lines(plan_report.text(job))
    }
    :verify(board, firmware, bad_blocks, readbacks, options) => {
      job = inputs.load_job(board.path(), firmware.path(), bad_blocks.path(), edit watch)
      if options.plan is some(file) { saved_plan.check(file.path(), job) }
      return verify(job, readbacks.path(), options.limit, edit watch)
    }
    :join(board, readbacks, options) => {
      save_joined(inputs.load_board(board.path()), readbacks.path(), options.out.path(), edit watch)
    }
    :extract(board, firmware, bad_blocks, readbacks, name, options) => {
      job = inputs.load_job(board.path(), firmware.path(), bad_blocks.path(), edit watch)
      if options.plan is some(file) { saved_plan.check(file.path(), job) }
      save_section(job, name, readbacks.path(), options.out.path(), edit watch)
    }
  }

  :success
}

fn verify(job: Job, folder: Path, limit: Size, edit watch: Watch) -> Exit {
  claim before io.write_stdout(_) { has_found_no_change() }

  // It only gives a verdict once the whole report has been written.
  claim if succeeds {
    any fault_report.text(_, _) returned text { io.write_stdout(text.bytes) returned _ }
  }

  // It passes just if every chip holds its image, apart from bad blocks and reserved bytes.
  claim every contents: List<List<u8>> {
    if succeeds and readback.came_from(contents) {
      (result is :success)
        == every chip in 0..job.board.chips.size { not faults.has_fault(job, contents, chip) }
    }
  }

  readbacks = readback_files.open(folder, job.board, edit watch)
  findings = faults.find(job, limit, readbacks)
  text = fault_report.text(findings, job)
  watch.check_unchanged()
  io.write_stdout(text) catch e { fail ReportLost { message: e.unquoted() } }
  if findings.count() == 0 { :success } else { :faults_found }
}

fn print_lines(text: Str) { Console.print(text.trim_suffix("\n")) }

fn report(exit: Exit, message: Str) -> u8 {
  io.report(exit.code, "chipsplit: {system.unquoted_line(message)}")
}

fn main() -> u8 {
  options = cli.read<Options>("chipsplit") catch e { return cli.report(e) }
  var watch = Watch()
  exit = run(options.command, edit watch) catch failure {
    // A file that was half written can explain any failure before the answer, even a refusal.
    if failure is not ReportLost(_) {
      watch.check_unchanged() catch e { return report(:bad_input, e.message) }
    }

    return match failure {
      Invalid(e) => report(:bad_input, e.message)
      io.Error(e) => report(:bad_input, e.unquoted())
      Refused(e) => report(:refused, "refused: {e.message}")
      NotSaved(e) => report(:not_saved, "can't save {e.message}")
      ReportLost(e) => report(:report_lost, "couldn't write the report to {e.message}")
    }
  }

  exit.code
}
