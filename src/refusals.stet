// Says why a job is refused.
import ./addresses { hex }
import ./bad_blocks { BadBlock }
import ./board { Board }
import ./packing
import ./partition { count_good }
import ./planner { Refusal }
import ./section { Section }
import ./section_list { Entry }

pub data Refused { message: Text }

pub fn explain(refusal: Refusal, board: Board, sections: [Section]) -> Text {
  match refusal {
    :past_end(i) => {
      last = hex(board.capacity() - 1)
      "{immovable_name(sections[i])} goes past the board's last address, {last}"
    }
    :on_bad_block(i, block) => {
      chip = board.chips[block.chip]
      "fixed section {sections[i].name} lands in bad block {block.number} of {chip.name}"
    }
    :overlap(i, other) if sections[i].position is :partition(_) =>
      "{immovable_name(sections[i])} and {immovable_name(sections[other])} overlap"
    :overlap(i, other) => "fixed sections {sections[other].name} and {sections[i].name} overlap"
    :too_few_good(i, good, needed) => explain_shortage(sections[i].name, good, needed)
    :no_room(i) => "there's no room for section {sections[i].name}"
    :no_arrangement => "there's room for each section, but not for all of them together"
    :too_many_to_search => {
      "the sections don't fit largest first, and other orders are only tried for up to "
        + "{packing.max_items} movable ones: give some of them fixed addresses"
    }
  }
}

// For a section whose file is too large to load. `size_of_file` is only called for a partition's.
pub fn explain_too_large<E>(
  entry: Entry,
  capacity: Size,
  bad: [BadBlock],
  size_of_file: fn() -> Int? fails E,
) -> Text {
  message = "section {entry.name} is larger than the whole board"
  if entry.position is :partition(partition)
      and partition.is_within(capacity)
      and size_of_file() is some(size)
      and size.checked_add(partition.spare) is some(needed) {
    return "{message}: {explain_shortage(entry.name, count_good(partition.span(), bad), needed)}"
  }

  message
}

fn immovable_name(section: Section) -> Text {
  kind = if section.position is :partition(_) { "partition" } else { "fixed section" }
  "{kind} {section.name}"
}

fn explain_shortage(name: Str, good: Int, needed: Int) -> Text {
  "partition {name} has {good.with_noun("good byte")}, but needs {needed.with_noun("good byte")}"
}
