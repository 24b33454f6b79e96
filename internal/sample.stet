// What a user gets back for a request.

import json { Json }
import ./relation { Pair }
import ./request { Count }

// The exact fraction weight / total, which isn't reduced. `total` is the weight of all the
// candidates that were left for this draw, so it leaves out the request's kept items and earlier
// draws. A kept item's chance is 1/1.
pub data Chance is Json { weight: Int, total: Int }

pub fn Chance.to_float(self) -> F64 { F64(@weight) / F64(@total) }

Chance is Shown {
  fn text(self) -> Text { "{@weight}/{@total}" }
}

pub data Draw is Json { pair: Pair, chance: Chance }

// The answer to one request. The draws begin with its kept items, and the rest are in the order
// that they were made. `shortfall` is how many more were asked for than there were to give.
pub data Sample is Json { member: Int, draws: List<Draw>, shortfall: Count }

// A user can't print a package's record that holds a list, unless it has this line.
Sample is Shown {
  fn text(self) -> Text {
    "Sample \{ member: {@member}, shortfall: {@shortfall}, draws: {@draws} }"
  }
}
