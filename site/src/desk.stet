// The page's state: the rollout that's open, and what time it is.
import ./rules/practice { Practice }
import ./rules/rollout { Rollout }
import ./rules/status

pub var example = Practice()

pub live rollout = @example.rollout
pub live now = @example.now
pub live stage = status.of(@rollout, @now)

pub fn change<E>(make_change: pure fn(edit Rollout) fails E) fails E {
  make_change(edit @example.rollout)
}

pub fn skip_ahead(hours: Int) { @example.skip(hours) }

pub fn break_phones(is_broken: Bool) { @example.breaks_phones = is_broken }
