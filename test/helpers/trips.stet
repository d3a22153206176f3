// Spells out catches, and has the four large trips that several scripts send.
import server/listener
import ./clients { expect_line, store }

// The codes are numbered in order, so 0 is AAA and 1 is AAB.
fn species(number: Int) -> Text {
  "{letter(number / 676)}{letter(number / 26)}{letter(number)}"
}

fn letter(number: Int) -> Char { Char(u8('A' + number % 26)) }

// Returns that many catches of the same weight, each after a space.
pub fn catches(first_species: Int, count: Size, kilograms: Int) -> Text {
  List.filled_by(count, i => " {species(first_species + i)}={kilograms}").join("")
}

// ## The largest trip
// It has 1,000 hauls of 20 parts, each with 20 of the 200 species that are landed.

fn catches_of_part(part: Int) -> Text { catches(part % 10 * 20, 20, 49_999) }
fn landing() -> Text { catches(0, 200, 2000 * 49_999) }

pub fn send_largest_trip(edit vessel: listener.Connection, trip: Str = "large") {
  store(edit vessel, ["DECLARE {trip} 1000{landing()}"])
  for haul in [1000] + List.filled_by(999, i => i + 1) {
    store(
      edit vessel,
      List.filled_by(20, i => "FRAGMENT {trip} {haul} {20 - i}/20{catches_of_part(20 - i)}"),
    )
  }
}

pub fn expect_largest_trip(edit desk: listener.Connection, request: Str) {
  desk.send("{request}\n")
  expect_line(edit desk, "OK 1002")
  expect_line(edit desk, "aurora large released ann")
  whole_haul = List.filled_by(20, i => catches_of_part(i + 1)).join("")
  for haul in 1..=1000 { expect_line(edit desk, "haul {haul}{whole_haul}") }
  expect_line(edit desk, "landed{landing()}")
}

// ## The most corrections
// A trip of the largest hauls, whose first 100 are each corrected with all 200 species.

fn corrected_haul() -> Text { catches(0, 200, 2 * 49_999) }

// The corrections go first, so that every fragment is checked against them.
pub fn send_corrected_trip(edit vessel: listener.Connection, haul_count: Int) {
  store(
    edit vessel,
    List.filled_by(100, i => "CORRECT mended {i + 1}/100 HAUL {i + 1}{corrected_haul()}"),
  )
  store(edit vessel, ["DECLARE mended {haul_count}{catches(0, 200, haul_count * 2 * 49_999)}"])
  for haul in reverse 1..=haul_count {
    store(
      edit vessel,
      List.filled_by(20, i => "FRAGMENT mended {haul} {i + 1}/20{catches_of_part(i + 1)}"),
    )
  }
}

pub fn expect_corrected_trip(edit desk: listener.Connection, request: Str, haul_count: Int) {
  desk.send("{request}\n")
  expect_line(edit desk, "OK {haul_count + 2102}")
  expect_line(edit desk, "aurora mended released ann corrections 100")
  corrected = corrected_haul()
  parts = List.filled_by(20, i => catches_of_part(i + 1))
  for haul in 1..=100 { expect_line(edit desk, "haul {haul}{corrected}") }
  for haul in 101..=haul_count { expect_line(edit desk, "haul {haul}{parts.join("")}") }
  expect_line(edit desk, "landed{catches(0, 200, haul_count * 2 * 49_999)}")
  for haul in 1..=100 {
    for index, part in parts {
      expect_line(edit desk, "replaced fragment {haul} {index + 1}/20{part}")
    }
  }

  for haul in 1..=100 {
    expect_line(edit desk, "correction {haul}/100 haul {haul}{corrected}")
  }
}

// ## The most gaps
// It has 1,000 hauls that lack all but one of their parts.

pub fn send_gappy_trip(edit vessel: listener.Connection, trip: Str) {
  store(edit vessel, List.filled_by(1000, i => "FRAGMENT {trip} {i + 1} 1/20"))
}

pub fn gaps() -> Text {
  parts = List.filled_by(19, i => "{i + 2}").join(",")
  List.filled_by(1000, i => "{i + 1}:{parts} ").join("") + "declaration"
}

// ## The most mismatches
// It has caught 17,560 species, which is nearly every code there is, and has landed none.

const mismatched_haul_count = 878

pub fn send_mismatched_trip(edit vessel: listener.Connection, trip: Str) {
  lines = List.filled_by(mismatched_haul_count, index => {
    "FRAGMENT {trip} {index + 1} 1/1{catches(index * 20, 20, 99_999_999)}"
  })

  store(edit vessel, lines + ["DECLARE {trip} {mismatched_haul_count}"])
}

pub fn mismatches() -> Text {
  List.filled_by(mismatched_haul_count * 20, i => " {species(i)}=99999999/0").join("")
}
