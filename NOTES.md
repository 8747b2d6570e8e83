# Notes

## Open questions
None.

## Rules that must always hold
1. Reading the images through the board's wiring gives back the firmware exactly.
2. No firmware lands in a bad block or in a reserved byte.
3. A section with a fixed address is never moved. If that address is unusable, the job is refused.
4. All of every section is placed, and never on top of another.
5. A job that's refused or interrupted leaves no partial or mixed set of images.
6. A readback that differs from its image, outside bad blocks and reserved bytes, never passes, and the fault is blamed on the right chip, byte and pin.
7. Given a plan whose sections aren't where the inputs put them, verify neither passes nor blames any chip.
8. The plan that split saves is always accepted with the inputs that made it.
9. Reading a partition through the wiring from its start, leaving out the skipped addresses, gives exactly the section's file and then only 0xff.
10. No byte of a partition's section lies outside it, and no other section's byte lies inside it.
11. A fill never moves a section or changes one of its bytes.
12. verify passes the images that split made from the same inputs, whatever the fill.
13. Given a plan whose sections aren't where the inputs put them, extract saves nothing.
14. No images, plan or verdict come from firmware whose files were seen to change during the run.
15. A newly listed bad block that moves no section never makes verify blame a chip that it passed before.
16. verify exits with 0 or 1 only if its whole report was written.
17. No sections.txt, section's file or readback is ever read through a link that leads out of its folder.

## Other rules
- Every chip has eight data pins, and a board's chips are all alike.
- Reserved bytes have no addresses, as with a NAND chip's spare area, so a section flows around them.
- A bad block keeps its addresses. A fixed or movable section is one unbroken run of usable ones, and only a partition's section skips.
- A refusal gives one reason. The planner checks the partitions before the other sections, in the order listed: each for the board's end, then for overlaps, and then for its good bytes. So a fixed section in a partition's bad block is reported as an overlap.
- A file that's larger than the whole board is refused as it's read, before any of those checks. If it's for a partition that's on the board, the message gives the good bytes.
- Movable sections are placed largest first, with ties in the order listed, each at the lowest address that suits it. The same inputs always give the same plan, which verify relies on.
- If that leaves one out, every arrangement is searched, for up to 22 movable sections. With more, the job is refused even if it would fit, and the message says that the search wasn't made.
- A movable section stays out of the whole range from a bad block's first address to its last, even where another chip's good bytes lie within it. A fixed section may use those bytes, so a job can be told that there's no room though a fixed address there would work.
- An empty section, and a firmware with no sections, are input errors.
- A section's file has to be inside the firmware's folder, and its name can't have a space or a `#`. A `#` that touches the name is an input error, and not a comment. Two sections may share a file.
- Names of chips and sections are made of letters, digits, `_` and `-`, and are unique. Two chips' names can't differ only in case.
- A chip's bad blocks may be repeated, in any order and on several lines, which add up.
- extract plans again from its inputs. Without `--plan` it needs the bad blocks and the files' sizes that split had, or it reads other addresses without noticing. It checks any plan, and then NAME, whose case matters, before it opens a readback or looks at its output.
- verify plans again from its inputs. Without `--plan` it reads no plan.txt, so it can blame sound chips if the inputs have changed since split.
- With `--plan FILE`, the lines of FILE whose first word begins with `0x` have to be the section lines that plan would print: as many, in the same order, and word for word. If they aren't, or FILE can't be read, verify or extract opens no readback, gives no report or file, and exits with 2. A refused job exits with 3 before FILE is read.
- An empty path or `-` is a wrong command line, for `--plan` as for any other input. That exits with 2 before any job is planned or refused.
- split replaces an empty folder and doesn't fill it, so that the images appear all at once. The folder loses its group and its access list, and `--out` can't be `.` or a link.
- No command replaces a file, even one that another program makes while it runs. On a disk that has neither an exclusive rename nor hard links, join and extract can only look just before they rename.
- A changed readback or file of the firmware is reported in place of any other error, even a refusal. If several have changed, the first that was opened is named.
- If the reader of its pipe has gone, as after `| head`, verify counts its report as lost, and exits with 101. plan and split end quietly then, with 141.
- sections.txt may be a named pipe, or a link to one in its folder, and then what's written to it isn't a change.
- If the name of split's output has more than 238 bytes, its hidden folder is named by a hash. A message may then give it only as `.partial-tree-…`, and the last look at the firmware comes before the images are synced.
- Whether a link leads out of its folder doesn't depend on the command's other arguments. It's named as such even if it leads to nothing.
- If a folder is given as a relative path through a link, such as `current`, a link in it may point to `$PWD/current/FILE`. Any other absolute link has to begin with the folder's real path, or with the absolute path that it was given as.
- A bank's smallest run of whole pages and whole interleaves has to fit in memory, about three times over for verify. If it doesn't, the program stops with exit code 102, or the system kills it. That run is large if the interleave is huge, or doesn't line up with the pages: verify takes 6 GiB for eight 256 MiB chips with an interleave of `256M`. Chips that simply follow each other can each be given a bank, which avoids that.
