test "a fragment's catches are put in order" {
  catches: List<Catch> = [
    Catch { species: "COD", kilograms: 0 },
    Catch { species: "HAD", kilograms: 99_999_999 },
  ]
  expect parse_transmission("FRAGMENT t-1 1000 19/20 HAD=99999999 COD=0") == Transmission {
    trip: "t-1",
    message: :fragment(Fragment { haul: 1000, part: 19, part_count: 20, catches }),
  }
}

test "a fragment that's garbled or out of range is refused" {
  rest = each(
    "t1 1",
    "t/1 1 1/1",
    "t1 0 1/1",
    "t1 1001 1/1",
    "t1 +1 1/1",
    "t1 1 1",
    "t1 1 0/1",
    "t1 1 2/1",
    "t1 1 1/21",
    "t1 1 1/1 COD",
    "t1 1 1/1 COD=",
    "t1 1 1/1 cod=1",
    "t1 1 1/1 CODS=1",
    "t1 1 1/1 COD=-1",
    "t1 1 1/1 COD=1.5",
    "t1 1 1/1 COD=100000000",
    "t1 1 1/1 COD=18446744073709551617",
    "t1 1 1/1 COD=1 HAD=1 COD=1",
  )
  expect parse_transmission("FRAGMENT {rest}") is none
}

// Returns that many catches, each of a different species.
fn many_catches(count: u8) -> Text {
  List.filled_by(count, i => "A{Char(u8('A' + i / 26))}{Char(u8('A' + i % 26))}=99999999").join(" ")
}

expect parse_transmission("FRAGMENT t1 1 1/1 {many_catches(20)}") is not none
expect parse_transmission("FRAGMENT t1 1 1/1 {many_catches(21)}") is none
expect parse_transmission("DECLARE t1 1000 {many_catches(200)}") is not none
expect parse_transmission("DECLARE t1 1000 {many_catches(201)}") is none
expect parse_transmission("DECLARE t1 0") is none
expect parse_transmission("DECLARE t1 1001") is none
expect "DECLARE {"t".repeat(64)} 1000 {many_catches(200)}".size <= max_line_size

expect parse_transmission("CORRECT t1 100/100 HAUL 1000 {many_catches(200)}") is not none
expect parse_transmission("CORRECT t1 1/1 HAUL 1 {many_catches(201)}") is none
expect parse_transmission("CORRECT t1 100/100 DECLARATION 1000 {many_catches(200)}") is not none
expect parse_transmission("CORRECT t1 1/1 DECLARATION 1 {many_catches(201)}") is none
expect parse_transmission("CORRECT t1 1/1{each("", " HAUL", " STRIKE", " STRIKE 0", " 1")}") is none
expect "CORRECT {"t".repeat(64)} 100/100 DECLARATION 1000 {many_catches(200)}".size <= max_line_size
