// How long the arm has to hold a pose, whether that's for a job or for a puzzle's bells.
import ./joint { step_seconds }

const hold_seconds = 1.5

// What one step adds to the progress of a pose.
pub fn gain(is_held: Bool) -> F64 {
  if is_held { step_seconds / hold_seconds } else { -2.0 * step_seconds / hold_seconds }
}
