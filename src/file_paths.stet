// Works on the text of a path. Nothing here looks at the disk.

// A job's path, once it has been normalized. Two spellings of one path are then equal.
pub type NormalPath { pub readonly text: Text }

pub fn NormalPath.new(spelled: Str) -> NormalPath { NormalPath { text: normalize(spelled) } }

// Uses forward slashes, and simplifies the path.
pub fn normalize(path: Str) -> Text { simplify(path.replace("\\", "/")) }

// Removes each spare slash, each . and each .. that it can.
pub fn simplify(path: Str) -> Text {
  var names = List<Str>()
  for name in path.split('/') {
    if name == ".." and names.last() is some(parent) and parent != ".." {
      _ = names.pop()
    } else if name != "" and name != "." {
      names.push(name)
    }
  }

  if path.starts_with("/") { "/{names.join("/")}" } else { names.join("/") }
}

// This is also true of C:/a and file:/a.
pub fn is_absolute(path: Str) -> Bool { path.starts_with("/") or path.cut('/').0.ends_with(":") }

// Returns the number of .. names at the start of a simplified path, and the rest of it.
pub fn split_climb(path: Str) -> (Int, Str) {
  var levels = 0, rest = path
  while rest.strip_prefix("../") is some(below) {
    levels += 1
    rest = below
  }

  (levels, rest)
}

// Returns each position at which one of the path's names starts.
pub fn name_starts(path: Str) -> List<Int> {
  claim every at: Int {
    result.has(at) == (at == 0 or (0 < at <= path.size and path[at - 1] == '/'))
  }

  claim every j in 0..result.size {
    every i in 0..j { result[i] < result[j] }
  }

  var starts: List<Int> = [0]
  for at, byte in path.bytes {
    if byte == '/' { starts.push(at + 1) }
  }

  starts
}
