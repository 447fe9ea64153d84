// Draws the calls and the questions that the model's tests try.

import random
import ./plain { Edit, Question }

// No period that's drawn has a bound past its test's horizon. Generated calls fit the short one.
pub const short_horizon = 10
pub const long_horizon = 300

pub const small_key_count = 3

// Stet generates these. With so few keys and times, writes often overlap, touch and tie.
pub type Small = Int where 0 <= it <= 5
pub type Length = Int where 1 <= it <= 4
pub type Delay = Int where -1 <= it <= 2
pub data SmallEdit { is_other_key: Bool, value: Small?, start: Small, length: Length? }
pub type Batch = List<SmallEdit> where it.size <= 10
pub type Offset = Int where -3 <= it <= 3
pub type SmallKey = Int where 0 <= it < small_key_count
pub type SmallKeys = List<SmallKey> where it.size <= 10
pub type Call = single(SmallEdit) | batch(Batch) | close(Offset) | take_back(SmallKeys)

// `delay` moves the clock before the call, and can move it back, so that some writes are late.
pub data TimedCall { call: Call, delay: Delay }

pub fn edit_of(small: SmallEdit) -> Edit {
  SmallEdit { value, start, .. } = small
  Edit {
    key: Int(small.is_other_key),
    value,
    start,
    end: small.length.map(length => start + length),
  }
}

// Returns a write of `value`, or now and then a withdrawal. Its period is rarely open-ended, since
// that hides so much of the past.
pub fn random_edit(
  edit rng: random.Rng,
  key: Int,
  value: Int,
  horizon: Int = short_horizon,
  longest: Int = 4,
) -> Edit {
  start = rng.below(horizon - longest)
  end: Int? = if rng.below(400) == 0 { none } else { start + 1 + rng.below(longest) }
  Edit { key, value: if rng.below(6) == 0 { none } else { value }, start, end }
}

// Returns the same report's question over all time, from some time on, and between two times.
pub fn random_questions(
  edit rng: random.Rng,
  since: Int?,
  known_at: Int?,
  horizon: Int,
) -> List<Question> {
  start = rng.below(horizon) - 1
  end = start + 1 + rng.below(horizon - start)
  periods: List<(Int, Int?)?> = [none, some((start, none)), some((start, some(end)))]
  periods.map(within => Question { since, known_at, within })
}
