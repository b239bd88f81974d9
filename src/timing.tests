import ./samples { slot_each_ms }

expect [999, 1000, 1001].map(time => slots_ended(time, slot_each_ms)) == [0, 1, 1]
expect [999, 1000, 1001].map(time => slots_begun(time, slot_each_ms)) == [1, 1, 2]
expect [-1001, -1000, -1, 0].map(time => slots_ended(time, slot_each_ms)) == [-2, -1, -1, 0]
expect slots_ended(-3_600_000_000, 4294967295) == -10_280_506_824
expect slots_ended((1 << 48) - 1, 4294967295) == 803_807_060_726_828
expect slots_within(300_000_000h, 4294967295) == Size.largest()
expect seconds(25, slot_each_ms) == "0.025000"
expect seconds(1, 3_000_000) == "0.000502"

expect ["64000", "64k", "1.5M", "4.294967295G"].map(parse_rate)
  == [64_000, 64_000, 1_500_000, 4294967295]

expect ["", "0", "k", "1.5", "0.0001k", "1m", "1MB", "-1", "5G"].all(
  text => parse_rate(text) is none
)
