// An uploaded staff list or a request's assignments, from its comparison with the directory until
// it's committed or dropped.
import json { Json }
import server/saved_state { Tx }
import ./assignments { Entry }
import ./changes { Changes }
import ./chart { Chart }
import ./directory { Directory }
import ./holds { Impact }
import ./person { PersonId }
import ./repair
import ./staff_list { StaffList }

// Who did something, and when.
pub data Act is Json { by: Text, at: Moment }

pub fn Act.new(tx: Tx) -> Act { Act { by: tx.user_id, at: tx.now } }

// A pending snapshot is superseded when another is committed, since it was compared with a
// directory that's now out of date.
pub type Status = pending | committed(Act) | discarded(Act) | superseded

pub type Kind = list | assignments

// Whether a snapshot of this kind may take the directory to this chart.
pub spec fn Kind.allows(self, chart: Chart, directory: Directory) -> Bool {
  match self {
    :list =>
      repair.has_right_managers(chart, directory) and repair.has_right_assignments(chart, directory)
    :assignments => assignments.changes_only_lines(chart, directory)
  }
}

pub data Snapshot {
  kind: Kind = :list,
  uploaded: Act,
  base_version: Int,
  counts: Counts,
  approvals: List<Act> = [],
  status: Status = :pending,
}

// An approval only counts for as long as whoever gave it is an administrator.
pub fn Snapshot.has_second_approval(self, administrators: [Text]) -> Bool {
  @approvals.any(approval => approval.by != @uploaded.by and administrators.has(approval.by))
}

pub data Counts is Json {
  people: Int,
  hires: Int,
  rehires: Int,
  departures: Int,
  moves: Int,
  updates: Int,
  provisional: Int,
  assigned: Int = 0,
  unassigned: Int = 0,
}

// What a snapshot would do to one version of the directory. Its fields can't be changed or mixed
// with another plan's.
pub type Plan {
  pub readonly kind: Kind,
  pub readonly base_version: Int,
  pub readonly directory: Directory,
  pub readonly chart: Chart,
  pub readonly report: Changes,
  pub readonly impacts: Map<Text, Impact>,
}
  claim @kind.allows(@chart, @directory)
  claim @report.describe(@directory, @chart, @kind)
  claim holds.are_impacts(@impacts, @directory.active, @directory.baseline, @chart)

pub fn Plan.new(list: StaffList, take directory: Directory, base_version: Int) -> Plan {
  claim if succeeds {
    every id: PersonId { result.chart.people.get(id)?.listing == list.get(id) }
  }

  chart = repair.chart_for(list, directory)
  Plan.of_chart(:list, chart, directory, base_version)
}

pub fn Plan.of_assignments(entries: [Entry], take directory: Directory, base_version: Int) -> Plan {
  claim if succeeds {
    result.kind is :assignments
      and assignments.follows_entries(result.chart, result.directory, entries)
  }

  chart = assignments.chart_for(entries, directory)
  Plan.of_chart(:assignments, chart, directory, base_version)
}

fn Plan.of_chart(
  kind: Kind,
  take chart: Chart,
  take directory: Directory,
  base_version: Int,
) -> Plan {
  proved require kind.allows(chart, directory)

  Plan {
    kind,
    base_version,
    report: changes.between(directory, chart, kind),
    impacts: holds.impacts(directory.active, directory.baseline, chart),
    chart,
    directory,
  }
}

pub spec fn Counts.are_of(self, chart: Chart, report: Changes) -> Bool {
  @people == chart.people.size
    and @hires == report.hires.size
    and @rehires == report.rehires.size
    and @departures == report.departures.size
    and @moves == report.moves.size
    and @updates == report.updates.size
    and @provisional == report.provisional.size
    and @assigned == report.assigned.size
    and @unassigned == report.unassigned.size
}

pub fn Plan.counts(self) -> Counts {
  claim result.are_of(@chart, @report)

  Counts {
    people: @chart.people.size,
    hires: @report.hires.size,
    rehires: @report.rehires.size,
    departures: @report.departures.size,
    moves: @report.moves.size,
    updates: @report.updates.size,
    provisional: @report.provisional.size,
    assigned: @report.assigned.size,
    unassigned: @report.unassigned.size,
  }
}
