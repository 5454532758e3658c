// A move is one way to read a job's paths. The user gives some by --map, and others are guessed.
import ./file_paths { NormalPath, is_absolute, normalize }

// Says how to turn a job's path into a source path: remove `from` at its start, and add `to`. Each
// is empty or ends in a slash.
pub data Move { from: Text, to: Text }

pub fn Move.between(from: Str, to: Str) -> Move {
  Move { from: as_prefix(from), to: as_prefix(to) }
}

fn as_prefix(folder: Str) -> Text {
  path = normalize(folder)
  if path.is_empty() or path == "/" { path } else { "{path}/" }
}

pub fn Move.apply(self, path: NormalPath) -> Text? {
  claim (result is not none)
    == (path.text.starts_with(@from) and not (@from.is_empty() and is_absolute(path.text)))
  claim if result is some(moved) and @to.is_empty() { path.text == @from + moved }

  if @from.is_empty() and is_absolute(path.text) { return none }
  rest = try path.text.strip_prefix(@from)

  // A path's leading .. may cancel the folder that's added.
  if @to.is_empty() { rest } else { normalize("{@to}{rest}") }
}
