data Pipe { room: Int = 0, received: List<u8> = [] }

fn Pipe.write(edit self, bytes: [u8]) -> Int? {
  taken = min(@room, bytes.size)
  @received.extend(bytes[..taken])
  @room -= taken
  taken
}

type Room = Int where 0 <= it <= 20

test "a slow reader gets every line, whole and in order" (reads: List<Room>) {
  var backlog = Backlog.new(1_000_000), pipe = Pipe {}, sent = ""
  for number, room in reads {
    pipe.room += room
    sent += "line {number}\n"
    is_delivered = backlog.send("line {number}", bytes => pipe.write(bytes))
    expect is_delivered == (pipe.received == sent.bytes)
  }

  pipe.room = sent.size
  expect backlog.flush(bytes => pipe.write(bytes))
  expect pipe.received == sent.bytes and backlog.is_empty() and not backlog.has_lost
}

test "a full backlog loses new lines, until there's room again" {
  var backlog = Backlog.new(8), pipe = Pipe {}
  for line in ["one", "two", "six"] { expect not backlog.send(line, bytes => pipe.write(bytes)) }
  expect backlog.has_lost
  pipe.room = 100
  expect backlog.send("seven", bytes => pipe.write(bytes))
  expect pipe.received == "one\ntwo\nseven\n".bytes
}

test "nothing is kept for a closed stream" {
  var backlog = Backlog.new(100)
  expect not backlog.send("one", _ => 0) and not backlog.send("two", _ => none)
  expect backlog.is_empty() and backlog.has_lost
}
