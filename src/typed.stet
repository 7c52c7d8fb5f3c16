// Reads a figure as the officer types it.
import ./lines { Line }
import ./money { Amount, Money }

pub data Refusal { message: Text }

// Returns the line's new figure. "+50" and "-50" adjust the current one, and a blank keeps it.
pub fn read_figure(typed: Str, line: Line, current: Money) -> Amount {
  text = typed.trim()
  figure = if text.is_empty() {
    current
  } else if text.strip_prefix("+") is some(added) {
    current + read_amount(added, line)
  } else if text.strip_prefix("-") is some(removed) {
    current - read_amount(removed, line)
  } else {
    read_amount(text, line)
  }

  if not line.accepts(figure) { fail out_of_range(line) }
  figure
}

fn read_amount(text: Str, line: Line) -> Amount {
  (dollars, cents) = text.trim().trim_prefix("$").cut('.')
  fraction = cents else ""
  digits = dollars.replace(",", "")
  if not (is_digits(digits + fraction) and fraction.size <= 2 and has_usual_commas(dollars)) {
    fail Refusal { message: "Type an amount such as 1,250.50." }
  }

  amount = Money.read("0{digits}.{fraction.pad_end(2, '0')}") else fail out_of_range(line)
  Amount.of(amount) else fail out_of_range(line)
}

fn is_digits(text: Str) -> Bool {
  not text.is_empty() and text.bytes.all(byte => byte.is_digit())
}

// Otherwise "12,50", a slip for 12.50, would be read as 1,250, and "0,500" as 500.
fn has_usual_commas(dollars: Str) -> Bool {
  (first, some(rest)) = dollars.cut(',') else return true
  1 <= first.size <= 3
    and not first.starts_with("0")
    and rest.split(',').all(group => group.size == 3)
}

fn out_of_range(line: Line) -> Refusal { Refusal { message: "It must be {line.range_text()}." } }
