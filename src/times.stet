// Lengths of time, as people write them and as the queue shows them.

const day = 24h

// How long each attempt of a job may run.
pub type Limit = Duration where 1s <= it <= day * 365

table Unit | length: Duration | letter: Str {
  seconds  | 1s               | "s"
  minutes  | 1m               | "m"
  hours    | 1h               | "h"
  days     | day              | "d"
}

// Reads a limit such as 90m. A bare number is refused, since it could be meant in any unit.
pub fn parse(text: Str) -> Limit? {
  for unit in Unit.all {
    digits = text.strip_suffix(unit.letter) else continue
    count = try Int.of(try digits.to_u64())
    return Limit.of(unit.length * count)  // A product that's too large stays too large.
  }

  none
}

// Writes hours, minutes and seconds, as in 1:30:00. It rounds down.
pub fn format(time: Duration) -> Text {
  require time >= 0s

  seconds = time.seconds()
  "{seconds / 3600}:{(seconds / 60 % 60).zero_pad(2)}:{(seconds % 60).zero_pad(2)}"
}
