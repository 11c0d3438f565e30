// The lines that the log's reader hasn't yet taken. Those that don't fit are dropped and counted.

pub type Backlog {
  max_bytes: Size?,
  lines: Deque<Text> = Deque(),
  taken: Size = 0,  // This much of the first line has gone.
  pub readonly bytes: Size = 0,
  dropped: Size = 0,  // since the last of `lines`
}
  claim @bytes <= (@max_bytes else @bytes)

pub fn Backlog.new(max_bytes: Size) -> Backlog { Backlog { max_bytes } }

pub fn Backlog.add(edit self, line: Str) {
  if not @hold("{@notice()}{line}\n") { @dropped += 1 }
}

fn Backlog.notice(self) -> Text {
  if @dropped == 0 { "" } else { "warn: log lines were dropped count={@dropped}\n" }
}

// `text` begins with the notice, if one is owed. Returns false if there's no room for it.
fn Backlog.hold(edit self, take text: Text) -> Bool {
  if @max_bytes is some(most) and text.size > most - @bytes { return false }

  @bytes += text.size
  @lines.push_back(text)
  @dropped = 0
  true
}

pub fn Backlog.lift_limit(edit self) { @max_bytes = none }

// Offers `write` the oldest bytes, until none are left or it takes none. It says how many it took.
pub fn Backlog.drain(edit self, write: fn([u8]) -> Size) {
  loop {
    if @lines.is_empty() and @dropped > 0 { _ = @hold(@notice()) }
    if @lines.is_empty() { return }

    count = write(@lines[0].bytes[@taken..])
    if count == 0 { return }

    @taken += count
    @bytes -= count
    if @taken == @lines[0].size {
      _ = @lines.pop_front()
      @taken = 0
    }
  }
}
