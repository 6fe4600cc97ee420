// Tells the splashes from the drips that made them.
import ./drips { Drip, Time, in_seconds }

// How long after a drip its splashes can come, in seconds.
pub type Reach = F64 where 0.0 < it <= 10.0, "must be a number of seconds above 0 and at most 10"

spec fn as_noted(drips: [Drip]) -> [(Time, F64)] { drips.map(drip => (drip.time, drip.strength)) }

// Returns the drips in order of time, and stronger first at one time, with the splashes marked.
pub fn mark(drips: [Drip], reach: Reach) -> List<Drip> {
  // No drip is lost, repeated, moved or made weaker.
  claim is_permutation(as_noted(result), as_noted(drips))

  var marked = drips.sorted_by(drip => (drip.time, -drip.strength)), source: Drip? = none
  for edit drip in marked {
    // Comparing in seconds leaves a reach such as 1.001 exact, where scaling it up would not.
    drip.is_splash = source is some(latest)
      and in_seconds(drip.time - latest.time) <= reach
      and drip.strength <= latest.strength
    if not drip.is_splash { source = drip }
  }

  marked
}

pub fn leave_out(drips: [Drip]) -> List<Drip> { drips.filter(drip => not drip.is_splash) }
