# Notes

## Open questions
None.

## Rules that must always hold
1. Reading the images through the board's wiring gives back the firmware exactly. For a partition, reading from its start and leaving out the skipped addresses gives the section's file and then only 0xff.
2. No firmware lands in a bad block or in a reserved byte.
3. A section with a fixed address is never moved. If that address is unusable, the job is refused.
4. All of every section is placed, and never on top of another. No byte of a partition's section lies outside it, and no other section's byte lies inside it.
5. A fill never moves a section or changes one of its bytes.
6. A job that's refused or interrupted leaves no partial or mixed set of images.
7. A readback that differs from its image, outside bad blocks and reserved bytes, never passes, and the fault is blamed on the right chip, byte and pin.
8. Given the inputs that split had, the plan that it saved is accepted and verify passes its images, whatever the fill. A newly listed bad block that moves no section never makes verify blame a chip that it passed before.
9. Given a plan whose sections aren't where the inputs put them, verify neither passes nor blames any chip, and extract saves nothing.
10. verify exits with 0 or 1 only if its whole report was written.
11. No images, plan or verdict come from firmware whose files were seen to change during the run.
12. No sections.txt, section's file or readback is ever read through a link that leads out of its folder.

## Other rules

### Inputs
- Names of chips and sections are made of letters, digits, `_` and `-`, and are unique. Two chips' names can't differ only in case.
- An empty section, and a firmware with no sections, are input errors.
- A section's file has to be inside the firmware's folder, and its name can't have a space or a `#`. A `#` that touches the name is an input error, and not a comment. Two sections may share a file.
- A chip's bad blocks may be repeated, in any order and on several lines, which add up.
- sections.txt may be a named pipe, or a link to one in its folder, and then what's written to it isn't a change.
- A link that leads out of its folder is named as such even if it leads to nothing, and whatever the command's other arguments are.
- If a folder is given as a relative path through a link, such as `current`, a link in it may point to `$PWD/current/FILE`. Any other absolute link has to begin with the folder's real path, or with the absolute path that it was given as.

### Planning
- The same inputs always give the same plan, and movable sections of one size are placed in the order listed.
- If placing the largest first leaves a section out, and there are too many to search, the message says that the search wasn't made.
- A fixed section may use another chip's good bytes that lie among a bad block's, which a movable one can't. So a job can be told that there's no room though a fixed address there would work.

### Which error is reported
- An empty path or `-` is a wrong command line, which exits with 2 before any job is planned or refused.
- A file that's larger than the whole board is refused as it's read, before the planner's checks. If it's for a partition that's on the board, the message gives the good bytes.
- A refusal gives one reason. The planner checks the partitions before the other sections, in the order listed: each for the board's end, then for overlaps, and then for its good bytes. So a fixed section in a partition's bad block is reported as an overlap.
- A refused job exits with 3 before the file of `--plan` is read. A plan that can't be read stops the command as one that differs does.
- extract looks for NAME, whose case matters, before it opens a readback or looks at its output.
- A changed readback or file of the firmware is reported in place of any other error, even a refusal. If several have changed, the first that was opened is named.

### Outputs
- split's `--out` can't be `.` or a link.
- On a disk that has neither an exclusive rename nor hard links, join and extract can only look just before they rename. So there they could replace a file that another program makes at that moment.
- If the name of split's output has more than 238 bytes, its hidden folder is named by a hash. A message may then give it only as `.partial-tree-…`, and the last look at the firmware comes before the images are synced.

### Memory
- A bank's smallest run of whole pages and whole interleaves has to fit in memory, about three times over for verify. If it doesn't, the program stops with exit code 102, or the system kills it. That run is large if the interleave is huge, or doesn't line up with the pages: verify takes 6 GiB for eight 256 MiB chips with an interleave of `256M`. Chips that simply follow each other can each be given a bank, which avoids that.
