// Airlines' codes, and the references by which people name notices.

// A code is part of a file's name, so it has to be short and plain.
pub type Airline = Text where 1 <= it.size <= 32 and it.bytes.all(c => c is 'A'..='Z' | '0'..='9')

pub fn parse(typed: Str) -> Airline? { Airline.of(typed.upper_ascii()) }

// Each airline's notices are numbered from 1, so that it can tell if it has missed one.
pub data Reference { airline: Airline, number: Int }

pub Reference is Shown {
  fn text(self) -> Text { "{@airline}-{@number.zero_pad(4)}" }
}

pub fn Reference.parse(typed: Str) -> Reference? {
  (code, some(digits)) = typed.cut('-') else return none
  Reference { airline: try parse(code), number: try Int.of(try digits.to_u64()) }
}

test "a reference is an airline's code and a number" {
  expect "{Reference { airline: "NW", number: 12 }}" == "NW-0012"
  expect Reference.parse(each("NW-0012", "nw-12")) == Reference { airline: "NW", number: 12 }
  expect Reference.parse(each("12", "-12", "NW-", "NW--1", "NW-1x", "../x-1")) is none
}

test "a notice's printed number names just that notice" (number: u32) {
  reference = Reference { airline: each("NW", "7"), number }
  expect Reference.parse("{reference}") == reference
}
