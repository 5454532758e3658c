// The patterns that options take. They're written as in a .gitignore file.
import glob
import ./file_paths

pub type Pattern { written: Text, git: glob.GitPattern }

pub Pattern is Shown {
  fn text(self) -> Text { @written }
}

pub Pattern is FromText {
  misfit = "must be a pattern as in .gitignore, such as tests/ or *.h"

  fn read(text: Str) -> Pattern? {
    // Git has no . or .., but a shell's completion and variables add them. Paths have been
    // simplified, so a pattern has to be too, while keeping the slashes that mean something to Git.
    simplified = file_paths.simplify(text)
    names = simplified.trim_prefix("/")
    if names.is_empty() or text.starts_with("!") { return none }

    anchor = if text.trim_suffix("/").has('/') { "/" } else { "" }
    folders_only = if text.ends_with("/") { "/" } else { "" }
    Pattern { written: text, git: try glob.GitPattern.parse("{anchor}{names}{folders_only}") }
  }
}

// A pattern that matches a folder matches all that's in it.
pub fn Pattern.matches(self, path: Str) -> Bool {
  names = path.trim_prefix("/")  // Git's paths have no root.
  @git.matches(names, false)
    or file_paths.name_starts(names).any(at => at > 0 and @git.matches(names[..at - 1], true))
}

expect Pattern.read(each("test", "test/", "*.c", "src/**/a.c", "./src"))?.matches("src/test/a.c")
  == true

expect Pattern.read(each("/test", "./test", "a.c/", "tes"))?.matches("src/test/a.c") == false
expect Pattern.read(each("", ".", "./", "!a.c", "!src/a.c")) is none
