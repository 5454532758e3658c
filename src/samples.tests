// Helpers that the tests of several modules share.
import ./lcov { Record }
import ./merged_file { MergedFile }
import ./source { Source }

// Returns a record of this file, whose lines are separated by spaces in `body`.
pub fn record_text(path: Str, body: Str) -> Text {
  "SF:{path}\n{body.replace(" ", "\n")}\nend_of_record\n"
}

pub fn record_of(body: Str) -> Record { lcov.parse(record_text("a.c", body))[0] }

// Returns a file with these lines, into which each job's suite and record have been merged.
pub fn merged(path: Str, lines: [Str], jobs: [(Str, Str)]) -> MergedFile {
  var file = MergedFile(Source(path, lines.join("\n")))
  for (suite, body) in jobs {
    expect file.add(record_of(body), suite, :assume_current) is none
  }

  file
}
