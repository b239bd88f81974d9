import ./samples { Sample, SmallRate, stream_of, tracks_of }

test "a stream is as large as its plan says" (samples: List<Sample>, rate: SmallRate) {
  all = tracks_of(samples)
  plan = plans.plan(all, rate, none) catch _ { return }
  expect of_stream(all, plan) == stream_of(all, plan).size
}
