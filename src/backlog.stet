// Lines that a stream hasn't taken yet, oldest first.
pub type Backlog {
  max_bytes: Size,
  lines: Deque<List<u8>> = Deque(),
  bytes: Int = 0,
  pub readonly has_lost: Bool = false,
}

pub fn Backlog.new(max_bytes: Size) -> Backlog { Backlog { max_bytes } }

pub fn Backlog.is_empty(self) -> Bool { @lines.is_empty() }

// Returns true if the stream has taken the whole line already. `write` returns how many bytes the
// stream took, or none if it's closed or broken.
pub fn Backlog.send(edit self, line: Str, write: fn([u8]) -> Int?) -> Bool {
  _ = @flush(write)
  if @bytes + line.size >= @max_bytes {
    @has_lost = true
    return false
  }

  @lines.push_back(concat([line, "\n"]))
  @bytes += line.size + 1
  @flush(write)
}

// Returns true if the stream took all that was waiting. Each line is a write of its own, so that a
// pipe that's shared with another stream gets it in one piece.
pub fn Backlog.flush(edit self, write: fn([u8]) -> Int?) -> Bool {
  while @lines.first() is some(line) {
    size = line.size
    taken = write(line) else {
      @give_up()
      return false
    }

    @bytes -= taken
    if taken < size {
      @lines[0].remove_range(0, taken)
      return false
    }

    _ = @lines.pop_front()
  }

  true
}

pub fn Backlog.give_up(edit self) {
  @lines = Deque()
  @bytes = 0
  @has_lost = true
}
