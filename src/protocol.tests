import ./client

// Whether the sample request is still read, once part of it is replaced.
fn accepts(part: Str, replacement: Str) -> Bool {
  expect client.solve("q").contains(part)
  _ = parse(client.solve("q").replace(part, replacement)) catch _ { return false }
  true
}

test "each field is accepted up to its limit, and no further" {
  for (part, field, lowest, too_low, highest, too_high) in [
    (`"hours":8`, `"hours":`, "0", "-0.01", "1000000", "1000000.01"),
    (`"accounts":3`, `"accounts":`, "0", "-1", "1000000", "1000001"),
    (`["d"]`, `["d"],"travel":`, "[1]", "[0]", "[10000]", "[10001]"),
    (`"solve"`, `"solve","max_trip":`, "0", "-1", "1000000000", "1000000001"),
    (`"home":"a"`, `"home":"a","max_trip":`, "0", "-1", "1000000000", "1000000001"),
    (`"solve"`, `"solve","seconds":`, "1", "0", "3600", "3601"),
    (`"solve"`, `"solve","tolerance_percent":`, "0", "-0.01", "100", "100.01"),
  ] {
    expect accepts(part, field + lowest) and accepts(part, field + highest)
    expect not accepts(part, field + too_low) and not accepts(part, field + too_high)
  }

  expect accepts(`moved":5`, `moved":0`) and not accepts(`moved":5`, `moved":-1`)
}

test "hours are refused, and not rounded, past two decimal places" {
  expect accepts("10.5", "10.55") and not accepts("10.5", "10.555")
}

test "an id has 1 to 64 bytes" {
  expect accepts("ann", "x") and accepts("ann", "é".repeat(32))
  expect not accepts("ann", "") and not accepts("ann", "é".repeat(32) + "x")
}

test "a scenario's optional fields have their defaults" {
  :solve(request) = parse(client.solve("q")) else panic("it's a solve")
  expect request.tolerance_percent == 1 and request.seconds == 30 and request.seed == 0
  expect request.districts[3].accounts == 1
}

test "a refusal names its call, even if another field isn't UTF-8" {
  latin_1: List<u8> = [0xe9]
  line = concat([`{"type":"pin","district":"`, latin_1, `","call":"q"}`])
  expect parse(line) fails Refusal { call: some("q"), code: :bad_request, .. }
}
