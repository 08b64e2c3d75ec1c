// All that a stage is judged on.
import ./evidence
import ./period { Method, Period }
import ./plan { Stage, Standard }

// `since` is when the stage began, as it is throughout the rules. `periods` are in order, and may
// include some that the stage doesn't count.
pub data Trial { periods: [Period], since: Moment, stage: Stage, standard: Standard }

// Whether a method has had its whole minimum of counted successes, from this position on.
pub spec fn Trial.has_minimum_from(self, start: Int, method: Method) -> Bool {
  evidence.waited(@periods[start..], @since, method) >= @stage.minimum(method)
}
