import ./helpers { ratio }
import ./printed { expect_number }

expect parse("30%") == Figure { value: ratio(3, 10), form: :share }
expect parse("1/3") == Figure { value: ratio(1, 3), form: :share }
expect parse(".25") == Figure { value: ratio(1, 4), form: :bare }
expect parse("+1,250.5") == Figure { value: ratio(2501, 2), form: :bare }
expect parse("1.5M") == Figure { value: whole(1_500_000), form: :amount }
expect parse("30 %") == parse("30%") and parse("$ 5") == parse("$5")
expect parse("2B")?.value == whole(2_000_000_000)

test "a minus sign may be on either side of a currency sign" {
  expect parse(each("-€20k", "€-20k", "−€20,000"))
    == Figure { value: whole(-20_000), form: :amount, currency: "€" }
}

test "what isn't one whole figure is refused" {
  expect parse(each("", "-", "$", "k", "%", ".", "5.", "1.2.3", "--5", "$30%", "1/0", "1/", "3O%"))
    is none
  expect parse(each("1,5", "0,300", ",300", "1234,567", "1.000,50", "1 000", "1e3", "5€")) is none
}

expect exact_amount(ratio(-2_469_135, 2), "$") == "-$1,234,567.50"
expect exact_amount(ratio(1, 1024), "") == "0.0009765625"
expect rounded_amount(whole(0), "$") == "$0"
expect rounded_amount(ratio(200_000, 3), "$") == "~$66,666.67"
expect rounded_amount(ratio(-1, 3_000_000), "") == "~-0.0000003333"
expect rounded_amount(ratio(999_999, 1000), "") == "~1,000"
expect exact_probability(ratio(1, 8)) == "12.5%"
expect exact_probability(ratio(2, 3)) == "2/3"
expect rounded_percent(ratio(2, 3)) == "~66.67"

test "an exact amount reads back as itself" (units: Int, places: u8) {
  value = whole(units).div(of_integer(power_of_ten(places))) else panic("a power isn't 0")
  expect parse(exact_amount(value, "£"))?.value == value
}

test "an exact probability reads back as itself" (part: u32, rest: u32) {
  value = ratio(part, Int(part) + rest + 1)
  expect parse(exact_probability(value)) == Figure { value, form: :share }
}

// A point never groups thousands.
expect parse("€50.000")?.value == whole(50)

test "any amount is printed exactly, or else marked and rounded to the nearest" (
  top: Int,
  bottom: u64,
) {
  value = whole(top).div(of_integer(big.Nat.from_u64(bottom).to_integer())) else return
  expect_number(rounded_amount(value, "$"), value, "$")
}
