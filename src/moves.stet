// A move is one way to read a job's paths. The user gives some by --map, and others are guessed.
import ./file_paths { is_absolute, normalize }

// Says how to turn a job's path into a source path: remove `from` at its start, and add `to`. Each
// is empty or ends in a slash.
pub data Move { from: Text, to: Text }

pub fn Move.between(from: Str, to: Str) -> Move {
  Move { from: as_prefix(from), to: as_prefix(to) }
}

fn as_prefix(folder: Str) -> Text {
  path = normalize(folder)
  if path.is_empty() or path == "/" { path } else { "{path}/" }
}

// `path` has been normalized.
pub fn Move.apply(self, path: Str) -> Text? {
  claim (result is not none)
    == (path.starts_with(@from) and not (@from.is_empty() and is_absolute(path)))
  claim if result is some(moved) and @to.is_empty() { path == @from + moved }

  if @from.is_empty() and is_absolute(path) { return none }
  rest = try path.strip_prefix(@from)
  if @to.is_empty() { rest } else { normalize("{@to}{rest}") }
}
