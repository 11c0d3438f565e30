type Amount = Int where 0 <= it <= 150
type Event = log(padding: Amount) | read(bytes: Amount)

const room = 200

// The reader takes up to `bytes`, a few at a time.
fn Backlog.read_into(edit self, edit output: List<u8>, bytes: Size) {
  end = output.size + bytes
  @drain(offered => {
    piece = offered.first_items(min(end - output.size, 7))
    output.extend(piece)
    piece.size
  })
}

test "each line comes out whole and in order, or is counted where it's missing" (
  events: List<Event>,
) {
  var backlog = Backlog.new(room), logged = List<Text>(), output = List<u8>()
  for event in events {
    match event {
      :log(padding) => {
        logged.push("{logged.size}{".".repeat(padding)}")
        backlog.add(logged[logged.size - 1])
      }
      :read(bytes) => backlog.read_into(edit output, bytes)
    }

    expect backlog.lines.map(line => line.size).sum() - backlog.taken == backlog.bytes <= room
  }

  backlog.read_into(edit output, 2 * room)
  var next = 0
  for line in output.utf8_lossy().lines() {
    if line.strip_prefix("warn: log lines were dropped count=") is some(count) {
      next += count.to_int() else panic("it's a number")
    } else {
      expect line == logged[next]
      next += 1
    }
  }

  expect next == logged.size
}

test "a line is only dropped if it doesn't fit, and none is once the limit is lifted" {
  var backlog = Backlog.new(50), output = List<u8>()
  for line in ["a".repeat(47), "b", "c", "d"] { backlog.add(line) }
  backlog.lift_limit()
  backlog.add("e")
  backlog.read_into(edit output, 1000)
  expect output.utf8_lossy() == "{"a".repeat(47)}\nb\nwarn: log lines were dropped count=2\ne\n"
}
