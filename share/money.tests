test "an amount is read to the cent" {
  (typed, cents, shown) = each(
    ("0.01", 1, "0.01"),
    ("75", 7500, "75.00"),
    ("1,200.5", 120_050, "1,200.50"),
    ("1,000,000.00", 100_000_000, "1,000,000.00"),
    (" 1200.05 ", 120_005, "1,200.05"),
    (".5", 50, "0.50"),
  )
  expect parse(typed) == cents and text(cents) == shown
}

expect parse(each("0", "0.00", "1000000.01", "99999999999999999999")) is none
expect parse(each("-5", "+5", "$5", "5€", "1e3", "1 200", "٥", "5.-1")) is none
expect parse(each("", " ", ".", ",", "1.005", "1.000", "1.2.", "1.,5", "1.é")) is none

expect parse(each("12,50", "0,500", ",500", "500,", "1,0000", "1000,000", "1,00,000", "1,,000"))
  is none

test "an amount reads back as it's shown, with or without its commas" (cents: Amount) {
  expect parse(text(cents)) == cents
  expect parse(text(cents).replace(",", "")) == cents
}
