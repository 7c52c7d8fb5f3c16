// Which keys answer a question, and what stray words can do by opening one.
import ../fixtures { interest_sample }
import ../keyboard {
  backspace, ctrl_c, ctrl_y, down, end, escape, left, page_down, pasted_y, quit, right, yes,
}
import ./counter { Counter, expect_title, has_question }

test "at every question, any character but y only closes it, and a y after that is too late" {
  var counter = Counter(interest_sample())
  _ = counter.press("5000\tSecond job\rp")
  counter.app.clear_notice()
  before = counter.app
  opener = each("r", "R", quit, ctrl_c)

  // A terminal sends the same for Esc and a quick letter as for Alt and that letter.
  var answers: List<Text> = [escape, escape + "x", escape + "y", "ā", "ý", "円", "🙂"]
  for code in 32..127 { answers.push("{Char(u8(code))}") }
  for answer in answers.filter(answer => answer != "y") {
    expect has_question(counter.press(opener))
    expect not has_question(counter.press(answer)) and counter.app == before
    _ = counter.press(yes)
    expect counter.app == before and not counter.session.has_quit()
  }
}

test "at every question, a key that isn't a character leaves it open" {
  var counter = Counter()
  asking = counter.press("5000\r" + each("r", "R", quit, ctrl_c))
  expect has_question(asking)
  for key in ["\r", "\t", backspace, ctrl_y, down, left, right, end, page_down, pasted_y] {
    expect counter.press(key) == asking
  }
}

test "a digit that answers a question doesn't reach the box under it" {
  var counter = Counter()
  box = counter.press_at(2023, :salary, "5000\r12")
  expect counter.press(ctrl_c + "3") == box
  expect counter.app.mode is :correcting(draft) and draft.figure == "12"
}

test "a reason that's typed after its box has closed loses no correction" {
  var counter = Counter()
  expect_title(counter.press_at(2023, :salary, "5000\r"), "$1,181.00 more to pay")
  for words in ["from a job", "from my job", "quarterly"] {
    screen = counter.press(words)
    expect not counter.session.has_quit() and not has_question(screen)
    expect_title(screen, "$1,181.00 more to pay")
  }

  screen = counter.press_at(2023, :other_income, "800\rRoyalties")
  expect screen.contains("AMENDMENT STATEMENT")
  expect_title(screen, "$1,321.00 more to pay")
}

// Most of these letters are keys of the form. None of them opens a box or a page.
const word_letters = "rRqyyYnpaeo ,"

test "words typed on the form lose a correction only by ry, Ry or qy" (choices: List<u8>) {
  var counter = Counter(interest_sample()), typed = ""
  _ = counter.enter_rent()
  corrected = counter.app.amendment.revised
  for choice in choices.first_items(40) {
    letter = "{Char(word_letters[Int(choice) % word_letters.size])}"
    typed += letter
    _ = counter.press(letter)
    if counter.session.has_quit() or counter.app.amendment.revised != corrected {
      expect typed.last_bytes(2) is "ry" | "Ry" | "qy"
      return
    }
  }
}
