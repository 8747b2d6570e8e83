// Describes faults for the person who has to find them on the bench.
import ./addresses { hex }
import ./faults { Fault, Findings, Tally }
import ./job { Job }
import ./span { Span }
import ./wiring { has_bit }

pub fn text(findings: Findings, job: Job) -> Text {
  var report = ""
  for fault in findings.first_faults { report.add("{describe_fault(fault, job)}\n") }
  unlisted = findings.count() - findings.first_faults.size
  if unlisted > 0 {
    report.add("({unlisted.with_noun("fault", "faults")} not listed)\n")
  }

  for i, tally in findings.by_chip { report.add("{job.board.chips[i].name}: {summarize(tally)}") }
  report
}

fn describe_fault(fault: Fault, job: Job) -> Text {
  board = job.board
  page = fault.offset / board.page.size
  place = "block {page / board.pages_per_block} page {page % board.pages_per_block} "
    + "byte {fault.offset % board.page.size} (offset {hex(fault.offset)})"

  var pins = List<Text>()
  for pin in 0..8 {
    if has_bit(fault.written ^ fault.found, pin) { pins.push("D{pin}") }
  }

  change = "wrote 0x{fault.written.hex(2)}, read 0x{fault.found.hex(2)} ({pins.join(" ")})"
  "{board.chips[fault.chip].name} {place}: {change}, {describe_address(fault.address, job)}"
}

fn describe_address(address: Size, job: Job) -> Text {
  if job.piece_with(Span { start: address, end: address + 1 }) is some((i, piece)) {
    "{job.sections[i].name}+0x{piece.offset_of(address).hex(1)} at address {hex(address)}"
  } else {
    "blank address {hex(address)}"
  }
}

fn summarize(tally: Tally) -> Text {
  if tally.bytes == 0 { return "ok\n" }

  runs = tally.blocks.map(run => if run.size() == 1 {
    "{run.start}"
  } else {
    "{run.start}-{run.end - 1}"
  })

  noun = if tally.blocks.sum(run => run.size()) == 1 { "block" } else { "blocks" }
  var summary = "{tally.bytes.with_noun("wrong byte", "wrong bytes")} in {noun} {runs.join(" ")}\n"
  for pin in 0..8 {
    (high, low) = (tally.read_high[pin], tally.read_low[pin])
    if high + low > 0 {
      summary.add("  D{pin}: {high.with_commas()} read high, {low.with_commas()} read low\n")
    }
  }

  summary
}
