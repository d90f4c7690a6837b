expect duration("0s") == 0s and duration("250ms") == 250ms and duration("1.5s") == 1.5s
expect duration(each("", "5", "-1s", "soon", "99999999999999999999h")) fails Mistake { .. }
expect period("0s") fails Mistake { message: "expected a time above zero, but found '0s'" }
expect duration_range("20ms") == (20ms, 20ms) and duration_range("20ms..1s") == (20ms, 1s)
expect duration_range(each("2s..1s", "1s..", "..1s")) fails Mistake { .. }

expect count("12") == 12
expect count(each("", "-1", "1.5", "99999999999999999999")) fails Mistake { .. }
expect percent("0%") == 0 and percent("100%") == 100
expect percent(each("50", "101%", "-1%", "%")) fails Mistake { .. }
expect weight("0.25") == 0.25 and weight("1000000") == 1_000_000
expect weight(each("-1", "0.001", "1000000.01", "x")) fails Mistake { .. }

fn names(word: Str) -> List<Text> {
  var found = List<Text>()
  each_name(word, one => found.push(one))
  found
}

expect names("ann,n9..n11,0..1") == ["ann", "n9", "n10", "n11", "0", "1"]

expect names(
  each("", "a,", "a.b", "é", "a..b", "n3..n1", "a1..b2", "n01..n03", "n1..é2")
) fails Mistake { .. }
