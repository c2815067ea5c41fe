import ./client

// Whether the sample request is still read, once part of it is replaced.
fn accepts(part: Str, replacement: Str) -> Bool {
  expect client.solve("q").contains(part)
  _ = parse(client.solve("q").replace(part, replacement)) catch _ { return false }
  true
}

test "each field is accepted up to its limit, and no further" {
  for (part, field, lowest, too_low, highest, too_high) in [
    (`"hours":8`, `"hours":`, "0", "-0.01", "1000000", "1000000.01"),
    (`"accounts":3`, `"accounts":`, "0", "-1", "1000000", "1000001"),
    (`["d"]`, `["d"],"travel":`, "[1]", "[0]", "[10000]", "[10001]"),
    (`"solve"`, `"solve","max_trip":`, "0", "-1", "1000000000", "1000000001"),
    (`"home":"a"`, `"home":"a","max_trip":`, "0", "-1", "1000000000", "1000000001"),
    (`"solve"`, `"solve","seconds":`, "1", "0", "3600", "3601"),
    (`"solve"`, `"solve","tolerance_percent":`, "0", "-0.01", "100", "100.01"),
  ] {
    expect accepts(part, field + lowest) and accepts(part, field + highest)
    expect not accepts(part, field + too_low) and not accepts(part, field + too_high)
  }

  expect accepts(`moved":5`, `moved":0`) and not accepts(`moved":5`, `moved":-1`)
}

// Returns why the line is refused, if it is.
fn complaint(line: Str) -> Text? {
  _ = parse(line) catch e { return e.message }
  none
}

// Each number in these requests is a 7, so that the test below finds them all.
const requests_with_every_number: List<Text> = [
  [
    `{"type":"solve","call":"q","max_accounts_moved":7,"max_trip":7,"tolerance_percent":7,`,
    `"seconds":7,"seed":7,"representatives":[{"id":"ann","home":"a","max_trip":7}],`,
    `"districts":[{"id":"a","neighbors":["b"],"travel":[7],"hours":7,"accounts":7,"owner":"ann"}]}`,
  ].join(""),
  `{"type":"limit","call":"q","representative":"ann","max_trip":7}`,
  `{"type":"restore","call":"q","proposal":7}`,
]

test "a refusal that names a range names the one that's accepted, whatever number is sent" {
  request = requests_with_every_number[each(0..requests_with_every_number.size)]
  at = each(0..request.size)
  if request[at] != '7' { return }

  for bits in 0..63 {
    for number in [1 << bits, -(1 << bits)] {
      message = complaint(with_number(request, at, number)) else continue
      (low, high) = named_range(message) else continue
      expect not (low <= number <= high)
      for edge in [low - 1, low, high, high + 1] {
        expect (complaint(with_number(request, at, edge)) is none) == (low <= edge <= high)
      }
    }
  }
}

fn with_number(request: Str, at: Size, number: Int) -> Text {
  "{request[..at]}{number}{request[at + 1..]}"
}

fn named_range(message: Str) -> (Int, Int)? {
  [.., low, "to", high] = message.words().list() else return none
  (try low.to_int(), try high.to_int())
}

test "hours are refused, and not rounded, past two decimal places" {
  expect accepts("10.5", "10.55") and not accepts("10.5", "10.555")
}

test "an id has 1 to 64 bytes" {
  expect accepts("ann", "x") and accepts("ann", "é".repeat(32))
  expect not accepts("ann", "") and not accepts("ann", "é".repeat(32) + "x")
}

test "a scenario's optional fields have their defaults" {
  :solve(request) = parse(client.solve("q")) else panic("it's a solve")
  expect request.tolerance_percent == 1 and request.seconds == 30 and request.seed == 0
  expect request.districts[3].accounts == 1
}

test "a refusal names its call, even if another field isn't UTF-8" {
  latin_1: List<u8> = [0xe9]
  line = concat([`{"type":"pin","district":"`, latin_1, `","call":"q"}`])
  expect parse(line) fails Refusal { call: some("q"), code: :bad_request, .. }
}
