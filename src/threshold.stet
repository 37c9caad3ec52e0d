// A department's threshold. Raising one takes two administrators, or else an uploader could raise
// it first and then commit any departures alone.
import ./holds { Percent }
import ./snapshot { Act }

pub data Threshold { percent: Percent = holds.default_threshold, raise: Raise? = none }

// A higher threshold that one administrator has asked for.
pub data Raise { percent: Percent, requested: Act }

// Returns the threshold once an administrator has asked for `percent`. This replaces any earlier
// request for a raise.
pub fn Threshold.after_request(
  self,
  percent: Percent,
  act: Act,
  administrators: [Text],
) -> Threshold {
  claim if percent <= @percent { result.percent == percent }
  claim if result.percent > @percent {
    @raise is some(raise)
      and raise.percent == result.percent
      and raise.requested.by != act.by
      and administrators.has(raise.requested.by)
  }

  claim if @raise is some(raise)
      and raise.percent == percent
      and raise.requested.by != act.by
      and administrators.has(raise.requested.by) {
    result.percent == percent
  }

  claim if result.percent != percent { result.percent == @percent and result.raise is not none }
  claim if result.raise is some(raise) { raise.requested == act and raise.percent == percent }

  is_seconded = @raise is some(raise)
    and raise.percent == percent
    and raise.requested.by != act.by
    and administrators.has(raise.requested.by)

  if percent <= @percent or is_seconded { return Threshold { percent } }
  Threshold { percent: @percent, raise: Raise { percent, requested: act } }
}
