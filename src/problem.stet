// Why a lease is rejected, and where.
import scan

// `at` is a byte offset in the lease's text.
pub data Problem { at: Size, message: Text }

pub fn Problem.new(at: Size, message: Str) -> Problem { Problem { at, message } }

// Gives the line and column before the message, as in "3:7: expected a date".
pub fn Problem.located(self, source: Str) -> Text {
  position = scan.position(source, @at)
  "{position.line}:{position.column}: {@message}"
}
