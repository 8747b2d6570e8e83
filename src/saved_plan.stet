// Compares the plan that split saved with the one that the inputs give now.
import io
import ./invalid { Invalid }
import ./job { Job }
import ./lines { Mistake }
import ./plan_report

// A section line from each plan, with one space between its words. It's none if that plan has run
// out of them.
pub data Difference { saved: Text?, current: Text? }

// Fails unless the saved plan has the sections where this job puts them.
pub fn check(path: Path, job: Job) {
  claim succeeds == has_read_plan_of(job, path)

  if first_difference(io.read_text(path), plan_report.text(job)) is some(difference) {
    fail Invalid(path, Mistake { message: difference.message() })
  }
}

// The file has been read, and its section lines were those of this job's plan.
pub spec fn has_read_plan_of(job: Job, path: Path) -> Bool {
  any io.read_text(from, _) returned text {
    from == path and have_same_sections(text, plan_report.text(job))
  }
}

pub fn first_difference(saved: Str, current: Str) -> Difference? {
  claim (result is none) == have_same_sections(saved, current)

  saved_lines = section_lines(saved)
  current_lines = section_lines(current)
  for i in 0..max(saved_lines.size, current_lines.size) {
    if saved_lines.get(i) != current_lines.get(i) {
      return Difference {
        saved: saved_lines.get(i)?.join(" "),
        current: current_lines.get(i)?.join(" "),
      }
    }
  }

  none
}

// The plans have as many section lines, in the same order, and word for word.
spec fn have_same_sections(a: Str, b: Str) -> Bool { section_words(a) == section_words(b) }

spec fn section_words(plan: Str) -> [List<Str>] {
  lines.split(plan)
    .filter(line => line.words.first() is some(word) and word.starts_with("0x"))
    .map(line => line.words)
}

fn section_lines(plan: Str) -> List<List<Str>> {
  lines.split(plan).filter(line => line.words[0].starts_with("0x")).map(line => line.words)
}

fn Difference.message(self) -> Text {
  "the inputs give a different plan: it has {shown(@saved)} where they give {shown(@current)}"
}

fn shown(line: Text?) -> Text {
  if line is some(words) { "\"{words}\"" } else { "no section" }
}
