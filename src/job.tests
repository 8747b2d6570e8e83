// These take generated jobs from their text to images and back, and judge them by the model.
import sim
import ./board_file
import ./faults { Fault }
import ./helpers { noise }
import ./image
import ./model { Model, any_model }
import ./partition { Partition }
import ./plan_report
import ./readback { Source }
import ./saved_plan

data InMemory { chips: [List<u8>] }

InMemory is Source {
  fn fetch(self, chip: Size, offset: Size, edit bytes: [u8]) {
    bytes.copy_from(@chips[chip][offset..offset + bytes.size])
  }
}

fn make_job(model: Model, take sections: List<Section>) -> Job {
  board = board_file.parse(model.board_text)
  Job(board, bad_blocks.parse(model.bad_blocks_text, board), sections)
}

fn any_partition(model: Model) -> Partition {
  start = Sim.below(model.cells.size)
  Partition { start, size: 1 + Sim.below(model.cells.size - start), spare: Sim.below(3) }
}

// Tries up to two partitions and four other sections, and keeps those that fit.
fn any_job(model: Model) -> Job {
  var sections = List<Section>()
  for i in 0..Sim.below(3) {
    partition = any_partition(model)
    bytes = noise(partition.size - Sim.below(partition.size), u32(4 + i))
    sections.push(Section { name: "p{i}", position: :partition(partition), bytes })
    _ = make_job(model, sections) catch Refused(_) { sections.truncate(sections.size - 1) }
  }

  for i in 0..4 {
    position: planner.Position = if Sim.below(3) == 2 {
      :fixed(Sim.below(model.cells.size))
    } else {
      :movable(1 + Sim.below(8))
    }

    bytes = noise(1 + Sim.below(model.cells.size.ceil_div(2)), u32(i))
    sections.push(Section { name: "s{i}", position, bytes })
    _ = make_job(model, sections) catch Refused(_) { sections.truncate(sections.size - 1) }
  }

  make_job(model, sections)
}

fn any_window_size() -> Int { sim.one_of([1, 100, 700, 1 << 20]) }

fn images_of(job: Job) -> List<List<u8>> {
  List.filled_by(job.board.chips.size, chip => image.whole(job, chip, any_window_size()))
}

// Where the model expects each byte of a section.
fn addresses_of(job: Job, i: Int, model: Model) -> List<Int> {
  size = job.sections[i].bytes.size
  match job.sections[i].position {
    :fixed(address) => List.filled_by(size, at => address + at)
    :movable(_) => List.filled_by(size, at => job.spans[i].start + at)
    :partition(partition) => model.good_addresses(partition.start, partition.size)[..size]
  }
}

test "the board reads back every section and the fill, and all else stays erased" (_run: u32) {
  model = any_model()
  job = any_job(model)
  var images = images_of(job), is_unused = List.filled(model.cells.size, true)
  for i, section in job.sections {
    for at, address in addresses_of(job, i, model) {
      expect model.is_usable(address) and model.read(images, address) == section.bytes[at]
      cell = model.cells[address]
      images[cell.chip][cell.offset] = 0xff
      is_unused[address] = false
    }

    :partition(own) = section.position else continue
    is_unused[own.start..own.start + own.size].fill(false)
  }

  for address, cell in model.cells {
    if is_unused[address] and model.is_usable(address) {
      expect model.read(images, address) == model.fill
      images[cell.chip][cell.offset] = 0xff
    }
  }

  expect images == List.filled(model.chips.size, List.filled(model.image_size, u8(0xff)))
}

test "a fill doesn't change the plan, and verify passes its images" (_run: u32) {
  model = any_model()
  job = any_job(model)
  without_fill = Model { ..model, board_text: model.board_text.replace("fill", "# fill") }
  expect plan_report.text(make_job(without_fill, job.sections)) == plan_report.text(job)

  images = images_of(job)
  findings = faults.find(job, 1, InMemory { chips: images }, any_window_size())

  expect findings.count() == 0
}

test "a new bad block that moves no section gets no chip blamed" (_run: u32) {
  var model = any_model()
  job = any_job(model)
  images = images_of(job)
  for _ in 0..4 {
    model.bad_blocks_text.add("U{Sim.below(model.chips.size)} {Sim.below(job.board.blocks)}\n")
    later = make_job(model, job.sections) catch Refused(_) { return }
    if later.pieces != job.pieces { return }

    findings = faults.find(later, 1, InMemory { chips: images }, any_window_size())

    expect findings.first_faults == []
  }
}

test "join reads any readbacks as the board would, bad blocks and all" (_run: u32) {
  model = any_model()
  readbacks = List.filled_by(model.chips.size, chip => noise(model.image_size, u32(chip)))
  var memory = List<u8>()
  readback.join(
    board_file.parse(model.board_text),
    InMemory { chips: readbacks },
    any_window_size(),
    piece => memory.extend(piece),
  )

  expect memory == List.filled_by(model.cells.size, address => model.read(readbacks, address))
}

test "extract reads any readbacks at a section's addresses, in order" (_run: u32) {
  model = any_model()
  job = any_job(model)
  readbacks = List.filled_by(model.chips.size, chip => noise(model.image_size, u32(chip)))
  for i in 0..job.sections.size {
    var extracted = List<u8>()
    readback.extract(
      job,
      i,
      InMemory { chips: readbacks },
      any_window_size(),
      bytes => extracted.extend(bytes),
    )

    expect extracted == addresses_of(job, i, model).map(address => model.read(readbacks, address))
  }
}

test "a fixed section is refused exactly when one of its addresses is unusable" (_run: u32) {
  model = any_model()
  for _ in 0..8 {
    address = Sim.below(model.cells.size + 2)
    size = 1 + Sim.below(sim.one_of([3, 300]))
    section = Section { name: "s", position: :fixed(address), bytes: List.filled(size, u8(0)) }
    if List.filled_by(size, at => address + at).all(each => model.is_usable(each)) {
      expect make_job(model, [section]).spans == [Span { start: address, end: address + size }]
    } else {
      expect make_job(model, [section]) fails Refused { .. }
    }
  }
}

test "a partition is refused exactly when it has too few good addresses" (_run: u32) {
  model = any_model()
  partition = any_partition(model)
  room = model.good_addresses(partition.start, partition.size).size - partition.spare
  var section = Section { name: "s", position: :partition(partition), bytes: noise(max(room, 1)) }
  if room > 0 {
    expect make_job(model, [section]).spans == [partition.span()]
    section.bytes.push(0)
  }

  expect make_job(model, [section]) fails Refused { .. }
}

test "a partition has all of its own section, and none of another" (_run: u32) {
  model = any_model()
  job = any_job(model)
  for owner, section in job.sections {
    :partition(partition) = section.position else continue
    for i in 0..job.sections.size {
      expect addresses_of(job, i, model).all(each => partition.span().has(each) == (i == owner))
    }
  }
}

test "every damaged byte that matters is found, and nothing else is" (_run: u32) {
  model = any_model()
  job = any_job(model)
  images = images_of(job)
  var readbacks = copy images
  for _ in 0..Sim.below(30) {
    readbacks[Sim.below(images.size)][Sim.below(model.image_size)] ^= u8(Sim.below(256))
  }

  var expected = List<Fault>()
  for address, cell in model.cells {
    written = images[cell.chip][cell.offset]
    found = readbacks[cell.chip][cell.offset]
    if written != found and model.is_usable(address) {
      expected.push(Fault { address, chip: cell.chip, offset: cell.offset, written, found })
    }
  }

  findings = faults.find(job, 30, InMemory { chips: readbacks }, any_window_size())

  expect findings.first_faults == expected
  for chip, tally in findings.by_chip {
    own = expected.filter(fault => fault.chip == chip)
    expect tally.bytes == own.size
    expect tally.blocks.flat_map(run => List.filled_by(run.size(), i => run.start + i))
      == Set.of(own.map(fault => fault.offset / model.block_size)).keys()
    for pin in 0..8 {
      mask = u8(1) << pin
      expect tally.read_high[pin] == own.count(fault => fault.found & mask > fault.written & mask)
      expect tally.read_low[pin] == own.count(fault => fault.found & mask < fault.written & mask)
    }
  }
}

// Returns the job after one change to its inputs, which may or may not move a section.
fn any_change_to(job: Job, model: Model) -> Job {
  var changed_model = copy model, sections = copy job.sections
  if sections.is_empty() { return any_job(model) }

  i = Sim.below(sections.size)
  match Sim.below(7) {
    0 => changed_model.bad_blocks_text.add("U0 {Sim.below(job.board.blocks)}\n")
    1 => sections.reverse()
    2 => sections.truncate(i)
    3 => sections[i].name = sim.one_of(["0x10", "bytes", "-"])
    4 => sections[i].bytes = noise(sections[i].bytes.size + Sim.below(2), 99)
    5 => sections[i].position = :movable(1 + Sim.below(8))
    else => sections[i].position = :fixed(job.spans[i].start + Sim.below(2))
  }

  make_job(changed_model, sections) catch Refused(_) { any_job(model) }
}

fn places_in(job: Job) -> Map<Text, (List<Piece>, Bool, Bool)> {
  var places = Map<Text, (List<Piece>, Bool, Bool)>()
  for i, section in job.sections {
    position = section.position
    places[section.name] = (job.pieces[i], position is :fixed(_), position is :movable(_))
  }

  places
}

test "a job's plan is accepted by just the jobs with the same sections in place" (_run: u32) {
  model = any_model()
  job = any_job(model)
  saved = plan_report.text(job)
  expect saved_plan.first_difference(saved, plan_report.text(make_job(model, job.sections))) is none

  later = any_change_to(job, model)
  is_accepted = saved_plan.first_difference(saved, plan_report.text(later)) is none
  expect is_accepted == (places_in(later) == places_in(job))
}
