import ./samples { Sample, SmallRate, some_packed, stream_of }

expect ["1", "2068", "2.068k", "1.5M", "100G", "1000000000G"].map(parse_limit)
  == [1, 2068, 2068, 1_500_000, 100_000_000_000, 1_000_000_000_000_000_000]

test "a limit has to be a whole number, written like a rate" {
  malformed = each("", "G", "-1", "+1", "1.5", "2.0685k", "1K", "1T", "1GB", "1e9", "2,068", " 1")
  expect parse_limit(malformed) is none
}

test "a limit has to be from 1 to 1000000000G" {
  text = each("0", "0G", "1000000000.000000001G", "1000000000000000001", "18446744074G")
  expect parse_limit(text) is none
}

test "a stream is as large as its plan says" (samples: List<Sample>, rate: SmallRate) {
  all = some_packed(samples, each(false, true))
  plan = plans.plan(all, rate, none) catch _ { return }
  expect of_stream(all, plan) == stream_of(all, plan).size
}
