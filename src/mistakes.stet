// Why the planners' file or an old page is refused.

pub data Mistake { line_number: Int, message: Text }

// `at` is the line's position, which counts from 0.
pub fn mistake(at: Int, message: Str) -> Mistake { Mistake { line_number: at + 1, message } }
