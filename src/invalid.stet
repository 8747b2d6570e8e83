import ./lines { Mistake }

// An input that can't be used. The message names the file.
pub data Invalid { message: Text }

// Puts the file's name, and any line's number, before the mistake.
pub fn Invalid.new(path: Path, mistake: Mistake) -> Invalid {
  line = if mistake.line is some(number) { ":{number}" } else { "" }
  Invalid { message: "{path.display()}{line}: {mistake.message}" }
}
