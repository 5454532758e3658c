// Merges whole jobs into the project's source files, and keeps track of what it leaves out.
part merge_laws, merge_terms

import ./coverage { Point, Reach, is_merged, is_reached, is_reached_by_another, mentions, reaches }
import ./job { Job }
import ./lcov { Record }
import ./locate { Locator, Place }
import ./merged_file { MergedFile, Pile, has_foreign_version, pile_of }
import ./omissions { Omission, Reason }
import ./revision { Unstamped }
import ./source { Source }

// A record that `file` holds, and how it's listed if that file turns out to be disputed.
data HeldRecord { file: Text, omission: Omission }

// Add each job, and then call `finish`.
pub type Merge {
  pub readonly files: Map<Text, MergedFile>,
  pub readonly jobs_by_suite: Map<Text, Set<Text>> = Map(),
  pub readonly omissions: Set<Omission> = Set(),
  locator: Locator,
  excluded: Set<Text>,
  unstamped: Unstamped,
  held: List<HeldRecord> = [],
}
  claim every path, file in @files { file.source.path == path }

// `locator` knows every file in the source folder. Of those, `sources` count, and the user has
// excluded `excluded`.
pub fn Merge.new(
  take locator: Locator,
  take sources: List<Source>,
  take excluded: Set<Text>,
  unstamped: Unstamped,
) -> Merge {
  // Every source file is there from the start, and so is reported even if no job loads it.
  claim every source in old sources { result.files.has(source.path) }
  claim every _, file in result.files { (old sources).has(file.source) and not file.is_loaded() }
  claim every _, file in result.files { not file.held.has_any and file.foreign_versions.is_empty() }

  // The claims below judge each record by these, so they have to be what the user asked for.
  claim identical(result.locator, old locator) and identical(result.excluded, old excluded)
  claim result.unstamped == unstamped

  var files = Map<Text, MergedFile>()
  for source in take sources { files.put(source.path, MergedFile(source)) }
  Merge { files, locator, excluded, unstamped }
}

pub fn Merge.add(edit self, job: Job) {
  claim @has_setup_of(old self)

  // Each file gains all that its own records say, and nothing from any other record.
  claim if job.places(old @locator) returns places {
    @has_merged(old self, job, job.records, places)
      and @has_noted_versions(old self, job.records, places)
  }

  // No record goes missing without being listed, and nothing drops off the list.
  claim if job.places(old @locator) returns places {
    every record in job.records {
      if (old self).leaves_out(record, places.get(record.path)) {
        @lists(job, record, would_miss(places.get(record.path)))
      }
    }
  }

  claim @keeps_lists_of(old self)

  // A record that's held is remembered, so that `finish` can list it.
  claim if job.places(old @locator) returns places {
    every record in job.records { @remembers(old self, job, record, places.get(record.path)) }
  }

  places = job.places(@locator)
  if job.own_omission(places) is some(omission) { @omissions.add(omission) }

  for done, record in job.records {
    invariant @has_setup_of(old self)
    invariant @keeps_lists_of(old self)
    invariant every each in job.records[..done] {
      @remembers(old self, job, each, places.get(each.path))
    }

    invariant every each in job.records[..done] {
      if (old self).leaves_out(each, places.get(each.path)) {
        @lists(job, each, would_miss(places.get(each.path)))
      }
    }

    invariant @has_merged(old self, job, job.records[..done], places)
    invariant @has_noted_versions(old self, job.records[..done], places)

    spec before = self
    @add_record(job, record, places[record.path])
    proof added_record_extends_merge(old self, before, self, job, done, places)
  }
}

fn Merge.add_record(edit self, job: Job, record: Record, place: Place) {
  claim @has_setup_of(old self)
  claim @has_added(old self, job, record, place)
  claim @remembers(old self, job, record, place)
  claim every path: Text {
    every version: Text {
      @has_version(path, version)
        == ((old self).has_version(path, version)
          or ((old self).takes(record, place, path) and has_foreign_version(record, version)))
    }
  }

  // Just a record that's left out is listed.
  claim @keeps_lists_of(old self)
  claim if (old self).leaves_out(record, place) {
    @lists(job, record, would_miss(place))
  } else {
    @omissions == old @omissions
  }

  @jobs_by_suite.get_or_insert(job.suite_of(record), Set()).add(job.name)
  left_out_for = if place is :file(path) {
    @add_to_file(path, job, record)
  } else {
    Reason.of_place(place)
  }

  if left_out_for is some(reason) { @omissions.add(job.omission_of(record, reason)) }
}

fn Merge.add_to_file(edit self, path: Str, job: Job, record: Record) -> Reason? {
  if @excluded.has(path) { return none }
  edit file = @files.get(path) else return :not_source
  if file.add(record, job.suite_of(record), @unstamped) is some(refusal) {
    return Reason.of_refusal(refusal)
  }

  if revision.has_only_foreign_versions(record) {
    @held.push(HeldRecord { file: path, omission: job.omission_of(record, :other_revision) })
  }

  none
}

// Merges or lists each record that was held until every job was in.
pub fn Merge.finish(edit self) {
  claim every path: Text { @has_finished(old self, path) }

  // The list gains just the records that are dropped.
  claim every omission: Omission {
    @omissions.has(omission)
      == ((old @omissions).has(omission) or any held in old @held {
        held.omission == omission
          and (old @files).get(held.file) is some(file)
          and file.has_two_versions()
      })
  }

  for held in @held {
    if @files[held.file].is_disputed() { @omissions.add(held.omission) }
  }

  @held.clear()
  for _, edit file in @files { file.finish() }
}
