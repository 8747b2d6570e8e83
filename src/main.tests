// What the tests in end_to_end/ share. They run the real main on a simulated machine.
import server/scenarios { CommandResult, read_file_bytes, run_command, write_file }
import ./end_to_end/samples { Sample }

pub const split_command = "split board fw bad --out out"
pub const extract_command = "extract board fw bad out kernel --out flat"
pub const verify_with_plan = "verify board fw bad out --plan out/plan.txt"

pub fn with_files(files: [(Str, [u8])], scene: fn()) {
  scenarios.run(main, autostart: false, files: files, scene)
}

// The job's inputs are called board, fw and bad.
pub fn with_inputs(job: Sample, scene: fn()) {
  var files: List<(Str, [u8])> = [("board", job.board), ("bad", job.bad_blocks)]
  for (path, text) in job.files { files.push((path, text)) }
  with_files(files, scene)
}

// The job has also been split into a folder called out.
pub fn with_images(job: Sample, scene: fn()) {
  with_inputs(job, () => {
    expect run_command(split_command) == CommandResult { stdout: job.plan }
    scene()
  })
}

pub fn failure(exit_code: Int, message: Str) -> CommandResult {
  CommandResult { exit_code, stderr: "chipsplit: {message}\n" }
}

pub fn different_plan(details: Str) -> CommandResult {
  failure(2, "out/plan.txt: the inputs give a different plan: {details}")
}

// A dot stands for an erased byte, and a star for a fill of 0xa5.
pub fn bytes_of(picture: Str) -> List<u8> {
  picture.bytes.map(c => if c == '.' { 0xff } else if c == '*' { 0xa5 } else { c })
}

pub fn flip_bits(file: Str, offset: Int, bits: u8) {
  var bytes = read_file_bytes(file) else panic("split wrote the file")
  bytes[offset] ^= bits
  write_file(file, bytes)
}
