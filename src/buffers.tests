// A buffer of 100 bytes, with a frame of 60 that's due at 50.
fn holding_a_frame() -> Buffer {
  var buffer = Buffer.new(100)
  buffer.receive(60, due: 50, start: 0, end: 10)
  buffer.complete_frame(50)
  buffer
}

test "a buffer can be exactly full, and no more" {
  var buffer = holding_a_frame()
  buffer.receive(40, due: 90, start: 10, end: 20)
  expect buffer.level == 100
  expect buffer.receive(1, due: 90, start: 20, end: 30) fails :overflow(1)
}

test "a frame makes room at its due time, and no sooner" {
  var buffer = holding_a_frame()
  expect buffer.receive(100, due: 90, start: 49, end: 59) fails :overflow(60)
  buffer.receive(100, due: 90, start: 50, end: 60)
  expect buffer.level == 100
}

test "a packet can end at its frame's due time, and no later" {
  var buffer = Buffer.new(100)
  buffer.receive(1, due: 50, start: 40, end: 50)
  expect buffer.receive(0, due: 50, start: 41, end: 51) fails :late
}
