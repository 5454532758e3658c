// The patterns that options take. They're written as in a .gitignore file.
import glob
import ./locate

pub type Pattern { written: Text, git: glob.GitPattern }

pub Pattern is Shown {
  fn text(self) -> Text { @written }
}

pub Pattern is FromText {
  misfit = "must be a pattern as in .gitignore, such as tests/ or *.h"

  fn read(text: Str) -> Pattern? {
    // Git has no ./, but a shell's completion adds it.
    anchored = if text.starts_with("./") { text[1..] } else { text }
    Pattern { written: text, git: try glob.GitPattern.parse(anchored) }
  }
}

// A pattern that matches a folder matches all that's in it.
pub fn Pattern.matches(self, path: Str) -> Bool {
  @git.matches(path, false)
    or locate.name_starts(path).any(at => at > 1 and @git.matches(path[..at - 1], true))
}

expect Pattern.read(each("test", "test/", "*.c", "src/**/a.c", "./src"))?.matches("src/test/a.c")
  == true

expect Pattern.read(each("/test", "./test", "a.c/", "tes"))?.matches("src/test/a.c") == false
expect Pattern.read("") is none
