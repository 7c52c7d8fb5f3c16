const not_an_amount = "Type an amount such as 1,250.50."
const too_large_or_small = "It must be from 0 to 99,999,999.99."

fn read_salary(typed: Str) -> Text {
  "{read_figure(typed, :salary, 100) catch refusal { return refusal.message }}"
}

test "an amount can be typed in the usual ways" {
  expect read_salary(each("1250.5", " 1,250.50 ", "$1250.50", "001250.5")) == "1250.50"
  expect read_salary(".5") == "0.50" and read_salary("7.") == "7.00"
}

test "a sign adjusts the current figure" {
  expect read_salary("+ $50") == "150.00" and read_salary("-100") == "0.00"
  expect read_salary("") == "100.00"
}

test "a slip is refused, and never rounded or guessed at" {
  expect read_salary(each("12,50", ",500", "1.005", "1.2.3", "1e3", "+", ".", "--5", "1 000", "٣"))
    == not_an_amount
}

test "a comma after a leading zero is a slip" {
  expect read_salary(each("0,500", "+0,250", "01,000")) == not_an_amount
}

test "a figure has to be in its line's range" {
  expect read_salary(each("-100.01", "+99,999,999", "100000000", "99999999999999999999999"))
    == too_large_or_small
  expect read_figure("+1", :children, 2) == 3
  expect read_figure(each("1.5", "100"), :children, 2) fails Refusal { .. }
}

test "whatever the form shows can be typed back in" (amount: Amount) {
  expect read_figure(money.format(amount), :salary, 0) == amount
}

test "commas are accepted only where the form itself would write them" {
  var typed = ""
  for _ in 0..each(1..=7) { typed += each("0", "7", ",") }
  figure = read_figure(typed, :salary, 0) catch _ { return }
  expect not typed.has(',') or money.format(figure) == "{typed}.00"
}

test "any text is read or refused" (typed: Text, current: Amount) {
  expect Line.salary.accepts(read_figure(typed, :salary, current) catch _ { return })
}
