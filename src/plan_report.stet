// Describes a job's plan, as plan and split print it and as plan.txt has it.
import ./addresses { hex }
import ./bad_blocks { BadBlock }
import ./job { Job }
import ./partition { count_good }
import ./planner { Position }
import ./section { Section }
import ./span { Span }

// Lists the sections' pieces in order of address, and then the partitions.
pub fn text(job: Job) -> Text {
  width = job.sections.map(section => section.name.size).max() else 0
  var lines = "", partitions = ""
  for i in List.filled_by(job.spans.size, i => i).sorted_by(i => job.spans[i].start) {
    section = job.sections[i]
    for piece in job.pieces[i] {
      span = piece.span
      lines.add("{hex(span.start)}-{hex(span.end - 1)}  {kind_of(section.position)}  ")
      lines.add("{section.name.pad_end(width)}  {span.size().with_noun("byte", "bytes")}\n")
    }

    if section.position is :partition(_) {
      partitions.add(partition_line(section, job.spans[i], job.bad_blocks))
    }
  }

  lines.add(partitions)
  used = job.sections.sum(section => section.bytes.size)
  usable = job.board.capacity() - job.bad_blocks.size * job.board.block_capacity()
  bad = job.bad_blocks.size.with_noun("bad block", "bad blocks")
  lines + "{used.with_commas()} of {usable.with_commas()} usable bytes are taken, with {bad}\n"
}

table kind_of(position: Position) -> Str {
  :fixed(_)     => "fixed "
  :movable(_)   => "placed"
  :partition(_) => "piece "
}

fn partition_line(section: Section, span: Span, bad: [BadBlock]) -> Text {
  good = count_good(span, bad)
  skipped = (span.size() - good).with_noun("byte", "bytes")
  left = (good - section.bytes.size).with_noun("byte", "bytes")
  "partition {section.name} at {hex(span.start)}: {skipped} skipped, {left} left\n"
}
