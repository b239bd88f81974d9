import ./packing
import ./samples { data_of, packed_by_hand, sealed, track, woven }

test "the format, worked by hand" {
  all = [track("hi", 200, [(200, 0), (2, 2)]), track("z", 7, [(0, 4_294_968)])]
  bytes = data_of(all, 0)
  expect woven(all) == sealed([
    ['W', 'E', 'A', 'V', 1, 2, 0, 0x16, 0xf3, 0, 0, 0, 0, 0, 0, 0, 0, 5],
    [0, 0, 0, 200, 0, 0, 0, 0, 0, 0, 0, 2, 2, 'h', 'i'],
    [0, 0, 0, 7, 0, 0, 0, 0, 0, 0, 0, 1, 1, 'z'],
    concat([[0, 0, 0, 0, 200, 0, 0, 0, 0, 0, 0], bytes[..173]]),
    concat([[0], bytes[173..200]]),
    concat([[0, 0, 0, 0, 2, 0, 0, 0, 0, 0x07, 0xd0], bytes[200..]]),
    [1, 0, 0, 0, 0, 0, 1, 0, 0, 0x02, 0xc0],
  ])
}

test "a packed track, worked by hand" {
  all = [packing.pack(track("a", 145, [(3, 0), (0, 1), (137, 2), (5, 3), (2, 4)]))]
  expect woven(all) == packed_by_hand()
}

test "padding has nothing left over from an earlier block" {
  all = [track("a", 400, [(400, 3000), (400, 4000)])]
  stream = woven(all)
  expect stream.size == 3003 * 188
  for slot in 5..3000 {
    expect stream[slot * 188] == 255
    expect stream[slot * 188 + 1..slot * 188 + 184].all(byte => byte == 0)
  }
}

// The number is from the program as it was before it could pack. It covers every byte.
test "unpacked tracks give the stream that they always did" {
  all = [
    track("a", 900, List.filled_by(400, n => (u32(n * 37 % 600), n * 10))),
    track("b", 99, List.filled_by(500, n => (u32(n % 40), n * 8))),
  ]

  stream = woven(all)
  expect stream.be32(stream.size - 4) == 877_717_630
}
