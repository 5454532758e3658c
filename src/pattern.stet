// The patterns that options take. They're written as in a .gitignore file.
import glob
import ./locate

pub type Pattern { git: glob.GitPattern }

pub fn Pattern.parse(text: Str) -> Pattern? {
  // Git has no ./, but a shell's completion adds it.
  anchored = if text.starts_with("./") { text[1..] } else { text }
  Pattern { git: try glob.GitPattern.parse(anchored) }
}

// A pattern that matches a folder matches all that's in it.
pub fn Pattern.matches(self, path: Str) -> Bool {
  @git.matches(path, false)
    or locate.name_starts(path).any(at => at > 1 and @git.matches(path[..at - 1], true))
}

expect Pattern.parse(each("test", "test/", "*.c", "src/**/a.c", "./src"))?.matches("src/test/a.c")
  == true

expect Pattern.parse(each("/test", "./test", "a.c/", "tes"))?.matches("src/test/a.c") == false
expect Pattern.parse("") is none
