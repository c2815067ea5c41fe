import ./client
import ./samples

// Whether a valid request is still read, once one of its fields is set to this JSON.
fn accepts(path: Str, value: Str) -> Bool {
  complaint(client.with_field(client.solve(samples.row_of_four()), path, value)) is none
}

test "each field is accepted up to its limit, and no further" {
  for (path, lowest, too_low, highest, too_high) in [
    ("districts/2/hours", "0", "-0.01", "1000000", "1000000.01"),
    ("districts/2/accounts", "0", "-1", "1000000", "1000001"),
    ("districts/2/travel", "[1]", "[0]", "[10000]", "[10001]"),
    ("max_trip", "0", "-1", "1000000000", "1000000001"),
    ("representatives/0/max_trip", "0", "-1", "1000000000", "1000000001"),
    ("seconds", "1", "0", "3600", "3601"),
    ("tolerance_percent", "0", "-0.01", "100", "100.01"),
  ] {
    expect accepts(path, lowest) and accepts(path, highest)
    expect not accepts(path, too_low) and not accepts(path, too_high)
  }

  expect accepts("max_accounts_moved", "0") and not accepts("max_accounts_moved", "-1")
}

// Returns why the line is refused, if it is.
fn complaint(line: Str) -> Text? {
  _ = parse(line) catch e { return e.message }
  none
}

// Each number in these requests is a 7, so that the test below finds them all.
const requests_with_every_number: List<Text> = [
  [
    `{"type":"solve","call":"q","max_accounts_moved":7,"max_trip":7,"tolerance_percent":7,`,
    `"seconds":7,"seed":7,"representatives":[{"id":"ann","home":"a","max_trip":7}],`,
    `"districts":[{"id":"a","neighbors":["b"],"travel":[7],"hours":7,"accounts":7,"owner":"ann"}]}`,
  ].join(""),
  `{"type":"limit","call":"q","representative":"ann","max_trip":7}`,
  `{"type":"restore","call":"q","proposal":7}`,
]

test "a refusal that names a range names the one that's accepted, whatever number is sent" {
  request = requests_with_every_number[each(0..requests_with_every_number.size)]
  at = each(0..request.size)
  if request[at] != '7' { return }

  for bits in 0..63 {
    for number in [1 << bits, -(1 << bits)] {
      message = complaint(with_number(request, at, number)) else continue
      (low, high) = named_range(message) else continue
      expect not (low <= number <= high)
      for edge in [low - 1, low, high, high + 1] {
        expect (complaint(with_number(request, at, edge)) is none) == (low <= edge <= high)
      }
    }
  }
}

fn with_number(request: Str, at: Size, number: Int) -> Text {
  "{request[..at]}{number}{request[at + 1..]}"
}

fn named_range(message: Str) -> (Int, Int)? {
  [.., low, "to", high] = message.words().list() else return none
  (try low.to_int(), try high.to_int())
}

test "hours are refused, and not rounded, past two decimal places" {
  expect accepts("districts/1/hours", "10.55") and not accepts("districts/1/hours", "10.555")
}

test "an id has 1 to 64 bytes" {
  path = each("representatives/0/id", "districts/0/owner")
  longest = "é".repeat(32)
  expect accepts(path, `"x"`) and accepts(path, json.quote(longest))
  expect not accepts(path, `""`) and not accepts(path, json.quote(longest + "x"))
}

test "a scenario's optional fields have their defaults" {
  line = `{"type":"solve","call":"q","max_accounts_moved":5,`
    + `"representatives":[{"id":"ann","home":"a"}],`
    + `"districts":[{"id":"a","neighbors":[],"hours":10,"owner":"ann"}]}`
  :solve(request) = parse(line) else panic("it's a solve")
  expect request.tolerance_percent == 1 and request.seconds == 30 and request.seed == 0
  expect request.districts[0].accounts == 1
}

test "a refusal names its call, even if another field isn't UTF-8" {
  latin_1: List<u8> = [0xe9]
  line = concat([`{"type":"pin","district":"`, latin_1, `","call":"q"}`])
  expect parse(line) fails Refusal { call: some("q"), code: :bad_request, .. }
}
