// Reads the source folder.
import glob
import io
import ./languages
import ./pattern { Pattern }
import ./source { Source }

pub type SourceFolder { folder: io.Folder, pub readonly paths: List<Text> }

// Lists the folder's files, apart from links, hidden folders and what a .gitignore file ignores.
pub fn SourceFolder.open(path: Path) -> SourceFolder {
  folder = io.Folder.open_to_read(path)
  var ignored = glob.GitignoreTree.new()
  read_gitignore(folder, "", edit ignored)
  entries = folder.walk(enter: below => {
    if file_name(below).starts_with(".") or ignored.ignores(below, true) { return false }
    read_gitignore(folder, below, edit ignored)
    true
  })

  files =
    entries.filter(entry => entry.stat.kind is :file and not ignored.ignores(entry.name, false))
  SourceFolder { folder, paths: files.map(file => file.name) }
}

fn file_name(path: Str) -> Str { path.cut_last('/').1 else path }

fn read_gitignore(folder: io.Folder, below: Str, edit ignored: glob.GitignoreTree) {
  path = if below.is_empty() { ".gitignore" } else { "{below}/.gitignore" }
  if folder.stat(path)?.kind is some(:file) {
    ignored.add(below, glob.parse_gitignore(folder.read(path).utf8_lossy()))
  }
}

pub fn SourceFolder.read(self, path: Str) -> Source { Source(path, @folder.read(path)) }

// Says whether anything is at this simplified path, even if it isn't listed in `paths`.
pub fn SourceFolder.has(self, path: Str) -> Bool {
  if path.cut('/').0 is "" | ".." { return false }
  @folder.exists(path) catch io.Error { reason: :link, .. } { false }
}

// The user's changes to which files count.
pub data Selection { include: List<Pattern> = [], exclude: List<Pattern> = [] }

pub fn Selection.excludes(self, path: Str) -> Bool { @exclude.any(each => each.matches(path)) }

pub fn Selection.counts(self, path: Str) -> Bool {
  is_source = languages.syntax_of(path) is not none or @include.any(each => each.matches(path))
  is_source and not @excludes(path)
}
