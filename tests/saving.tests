import derivations { Natural }
import json

test "a number can be saved as JSON, and kept in a Set" {
  number = Natural.from_words([0, 1])
  expect json.encode(number) == `"18446744073709551616"`
  expect json.decode<Natural>(json.encode(number)) == number
  expect Set.of([number, Natural(1), number]).size == 2
}

test "a saved number that's damaged is refused, and not read as another" {
  expect json.try_decode<Natural>(each(`""`, `"-1"`, `"12x"`, `"1e30"`, `"1 2"`, "null")) is none
}
