// A link to an evening is the page's own address and the evening's number, and nothing more.
import ./game { Evening }

pub const parameter = "evening"

// An address without its query or its fragment.
pub fn plain_address(address: Str) -> Str {
  claim address.starts_with(result) and not result.has('?') and not result.has('#')
  claim result.size == address.size or address[result.size] is '?' | '#'

  address.cut('#').0.cut('?').0
}

pub fn link_to(evening: Evening, address: Str) -> Text {
  claim result == "{plain_address(address)}?evening={evening}"

  "{plain_address(address)}?{parameter}={evening}"
}

pub fn evening_named(number: Str) -> Evening? { Evening.of(try number.bytes.parse_digits(10)) }

// Each evening's number names that evening, and no other whole number names any.
pub proof fn a_number_names_its_own_evening(number: Int) {
  claim evening_named("{number}") == if 1 <= number <= 9999 { some(number) } else { none }
}
