import ./examples { period, span }

expect period("2023-12").plus(1) == period("2024-01")
expect period("2024-Q1").plus(-1) == period("2023-Q4")
expect period("9999").plus(1) is none
expect Period.read(each("", "24", "0999", "2024-", "2024-7", "2024-00", "2024-13", "+202")) is none
expect Period.read(each("2024-Q0", "2024-Q5", "2024-Q01", "2024-q1", "2024-01-01")) is none

expect "{span("2023-Q4", "2024-Q2").periods()}" == "[2023-Q4, 2024-Q1, 2024-Q2]"
expect Frequency.monthly.all_time() == span("1000-01", "9999-12")

test "every period reads back from its text, and sorts as its text does" {
  var previous = ""
  for next in each(Frequency.all).all_time().periods() {
    text = "{next}"
    expect period(text) == next and previous < text
    previous = text
  }
}
