// Reads the source folder.
import glob
import io
import ./file_paths { NormalPath, name_starts }
import ./languages
import ./pattern { Pattern }
import ./source { Source }

pub type SourceFolder {
  folder: io.Folder,
  pub readonly paths: List<Text>,
  skipped: Set<Text>,  // the hidden folders, and the ignored folders and files
}

// Lists the folder's files, apart from links, hidden folders and what a .gitignore file ignores.
pub fn SourceFolder.open(path: Path) -> SourceFolder {
  folder = io.Folder.open_to_read(path)
  var ignored = glob.GitignoreTree.new(), skipped = Set<Text>()
  read_gitignore(folder, "", edit ignored)
  entries = folder.walk(enter: below => {
    if file_name(below).starts_with(".") or ignored.ignores(below, true) {
      skipped.add(below)
      return false
    }

    read_gitignore(folder, below, edit ignored)
    true
  })

  var paths = List<Text>()
  for entry in entries {
    if entry.stat.kind is not :file { continue }
    if ignored.ignores(entry.name, false) {
      skipped.add(entry.name)
    } else {
      paths.push(entry.name)
    }
  }

  SourceFolder { folder, paths, skipped }
}

fn file_name(path: Str) -> Str { path.cut_last('/').1 else path }

fn read_gitignore(folder: io.Folder, below: Str, edit ignored: glob.GitignoreTree) {
  path = if below.is_empty() { ".gitignore" } else { "{below}/.gitignore" }
  if folder.stat(path)?.kind is some(:file) {
    ignored.add(below, glob.parse_gitignore(folder.read(path).utf8_lossy()))
  }
}

pub fn SourceFolder.read(self, path: Str) -> Source { Source(path, @folder.read(path)) }

// Says whether anything is at this simplified path, even if it isn't listed in `paths`.
pub fn SourceFolder.has(self, path: Str) -> Bool {
  if path.cut('/').0 is "" | ".." { return false }
  @folder.exists(path) catch io.Error { reason: :link, .. } { false }
}

// Returns the hidden and ignored files that a job's paths end in. It looks for just those, since a
// folder such as node_modules is too large to list.
pub fn SourceFolder.find_unlisted(self, job_paths: Set<NormalPath>) -> Set<Text> {
  var found = Set<Text>()
  for path in job_paths {
    for at in name_starts(path.text) {
      ending = path.text[at..]
      if @is_skipped(ending) and @may_have_file(ending) { found.add(ending) }
    }
  }

  found
}

fn SourceFolder.is_skipped(self, path: Str) -> Bool {
  @skipped.has(path) or name_starts(path)[1..].any(at => @skipped.has(path[..at - 1]))
}

// A skipped folder needn't be readable, and then it may have any file.
fn SourceFolder.may_have_file(self, path: Str) -> Bool {
  found = @folder.stat(path) catch e {
    if e.reason is :link | :invalid { return false }
    if e.reason is :denied { return true }
    fail e
  }

  found?.kind is some(:file)
}

// The user's changes to which files count.
pub data Selection { include: List<Pattern> = [], exclude: List<Pattern> = [] }

pub fn Selection.excludes(self, path: Str) -> Bool { @exclude.any(each => each.matches(path)) }

pub fn Selection.counts(self, path: Str) -> Bool {
  is_source = languages.syntax_of(path) is not none or @include.any(each => each.matches(path))
  is_source and not @excludes(path)
}
