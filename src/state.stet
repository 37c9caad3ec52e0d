// The stored data.
import server/saved_state { Tx }
import server/store
import ./access
import ./changes { Changes }
import ./chart { Chart }
import ./directory { Baseline, Directory }
import ./holds { Impact, Percent }
import ./person { Department, Person, PersonId }
import ./promises
import ./report_slices
import ./rules
import ./snapshot { Snapshot }
import ./threshold { Threshold }

pub data Former { person: Person, left_at: Moment }

pub data PeopleIndexes {
  department: store.Index<Text>,
  manager: store.Index<Text>,          // The top person is under "".
  provisional: store.Index<PersonId>,  // Only those with a provisional manager, by their own id.
  assigned: store.Index<PersonId>,     // The same for those with an assigned one.
}

pub PeopleIndexes is store.Indexes<PersonId, Person> {
  fn add_keys(edit self, id: PersonId, person: Person) {
    @department.add(person.listing.department)
    @manager.add(person.manager else "")
    if person.is_provisional() { @provisional.add(id) }
    if person.is_assigned { @assigned.add(id) }
  }
}

pub type People = store.Table<PersonId, Person, store.InMemory, PeopleIndexes>

pub type State {
  pub version: Int = 0,                // The number of commits so far.
  pub latest_snapshot: Text? = none,   // The id of the one that was last committed.
  pub people: People = store.Table(),  // Those who are active, by id.
  pub former: store.Table<PersonId, Former> = store.Table(),

  // Who was active, and in which department, just after the latest commit that had a second
  // approval, or else the first commit. Data from before there were baselines has no rows here
  // until its next commit. Its baseline is the active people until then, so nothing can have added
  // up.
  pub baseline: store.Table<PersonId, Department> = store.Table(),

  pub thresholds: store.Table<Text, Threshold> = store.Table(),  // By department.
  pub snapshots: store.Table<Text, Snapshot> = store.Table(),

  // A snapshot's chart, impacts and report are large, so they're kept apart, under its id. Only a
  // pending one has a chart and impacts. Its report, in `changes`, is also kept once it's
  // committed.
  pub charts: store.Table<Text, Chart> = store.Table(),
  pub impacts: store.Table<Text, Map<Text, Impact>> = store.Table(),
  pub changes: store.Table<Text, Changes> = store.Table(),

  // `changes` only has slice 0 of a long report, and the other slices are here, under their
  // numbers. Data from before there were slices has the whole of each report in `changes`.
  pub more_changes: store.Table<(Text, Int), Changes> = store.Table(),
}

pub State is store.Tables

pub const database = saved_state.Database<State>.new()

pub spec fn State.has_active(self, people: Map<PersonId, Person>) -> Bool {
  every id: PersonId { people.get(id) == @people.row(id) }
}

pub fn State.active(self) -> Map<PersonId, Person> {
  claim @has_active(result)

  @people.all().to_map()
}

pub spec fn State.is_top(self, id: PersonId) -> Bool {
  @people.row(id) is some(person) and person.manager is none
}

pub fn State.top(self) -> PersonId? {
  claim match result {
    some(id) => @is_top(id)
    none => every id: PersonId { not @is_top(id) }
  }

  @people.all_with_key(it => it.manager, "").keys().first()
}

pub spec fn State.has_baseline(self, baseline: Baseline) -> Bool {
  every id: PersonId { baseline.get(id) == @baseline.row(id) }
}

pub spec fn State.has_directory(self, directory: Directory) -> Bool {
  @has_active(directory.active)
    and @has_baseline(directory.baseline)
    and every id: PersonId { directory.former.get(id) == @former.row(id)?.person }
}

pub fn State.directory(self) -> Directory {
  claim @has_directory(result)

  var directory = Directory { active: @active(), baseline: @baseline.all().to_map() }
  for row in @former.all() {
    invariant every id: PersonId {
      directory.former.get(id)
        == if _rest.rows_left().has(id) { none } else { @former.row(id)?.person }
    }

    directory.former[row.key()] = row.value().person
  }

  directory
}

pub fn State.threshold_percents(self) -> Map<Text, Percent> {
  claim every department: Text {
    result.get(department) == @thresholds.row(department)?.percent
  }

  var percents = Map<Text, Percent>()
  for department, threshold in @thresholds.all().to_map() {
    percents[department] = threshold.percent
  }

  percents
}

// Whether a snapshot's rows are just the slices of `whole`.
pub spec fn State.has_report(self, id: Text, whole: Changes) -> Bool {
  @changes.row(id) is some(first)
    and report_slices.are_slices(first, whole, 0, 1)
    and every number: Int {
      if @more_changes.row((id, number)) is some(slice) {
        report_slices.are_slices(slice, whole, number, number + 1)
      } else {
        number < 1 or report_slices.fits_in(whole, number)
      }
    }
}

// A snapshot's whole report, or none if it wasn't kept.
pub fn State.report(self, id: Str) -> Changes? {
  claim every whole: Changes {
    if @has_report(id, whole) { result == whole }
  }

  var found = try @changes.get(id), number = 1
  while @more_changes.get((id, number)) is some(slice) {
    invariant number >= 1 and every whole: Changes {
      if @has_report(id, whole) { report_slices.are_slices(found, whole, 0, number) }
    }

    report_slices.append(edit found, slice)
    number += 1
  }

  found
}

pub fn State.insert_report(edit self, id: Str, whole: Changes) {
  claim if every number: Int { (old self).more_changes.row((id, number)) is none } {
    @has_report(id, whole)
  }

  claim every other: Text { other == id or promises.keeps_report(old self, self, other) }

  @changes.insert(id, report_slices.cut(whole, 0))
  for number in 1..report_slices.count(whole) {
    @more_changes.insert((id, number), report_slices.cut(whole, number))
  }
}

pub fn State.remove_report(edit self, id: Str) {
  @changes.remove(id)
  _ = @more_changes.remove_range(:under(id))
}

pub State is saved_state.Stored {
  fn rules(before: State, after: State, edit tx: Tx) {
    administrators = access.administrators()
    rules.guard(before, after, administrators, edit tx)

    // These are proved of every route. The `if` leaves out the tests that break a rule on purpose.
    if not tx.skips_proof {
      spec was_valid = promises.is_valid(before)
      proved require if was_valid { promises.has_single_chains(after.people) }
      proved require if was_valid { promises.keeps_leavers(before, after) }
      proof promises.chains_still_end(before, after)
      proved require if was_valid { promises.is_valid(after) }
      proved require if was_valid { promises.changes_directory_only_by_commit(before, after) }
      proved require if was_valid {
        every id: Text { promises.keeps_snapshot(before, after, id) }
      }

      // These two suppose less than `was_valid`, so that they hold of older data too.
      spec had_no_stray_slice = promises.slices_have_snapshots(before)
      proved require if had_no_stray_slice { promises.slices_have_snapshots(after) }
      proved require if had_no_stray_slice {
        every id: Text { promises.adds_true_snapshot(before, after, id) }
      }

      proof promises.file_still_wins(before, after)
      proved require if was_valid and promises.file_wins(before) { promises.file_wins(after) }
      proved require promises.commits_only_if_allowed(before, after, administrators)
      proved require promises.moves_baseline_only_if_seconded(before, after, administrators)
      proof promises.holds_prevent_harm(before, after, administrators)
      proved require if was_valid { promises.does_no_harm_alone(before, after, administrators) }
      proved require every id: Text { promises.forges_nothing(before, after, id, tx.user_id) }
      proved require every department: Text {
        promises.raises_only_if_seconded(
          before.thresholds.row(department),
          after.thresholds.row(department),
          tx.user_id,
          administrators,
        )
      }
    }
  }
}
