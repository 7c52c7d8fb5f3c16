// Restoring one entry with r, or all of them with R.
import ../fixtures { interest_sample, sample }
import ../keyboard { ctrl_c, down, no, restore, restore_all, right, yes }
import ./counter { Counter, expect_title, has_question, quit_question, restore_question }

test "r restores one entry and R restores them all, if she says yes" {
  var counter = Counter()
  expect counter.press("1\r" + restore).contains("No change to pay")
    and counter.app.amendment == sample()
  _ = counter.press("1\r" + right + "2\rR" + no)
  expect counter.app.amendment != sample()
  _ = counter.press(restore_all)
  expect counter.app.amendment == sample()
}

test "r asks before it drops a correction, with its reason and its mark" {
  var counter = Counter(interest_sample())
  form_screen = counter.press_at(2023, :salary, "5000\tSecond job\rp")
  expect_title(form_screen, "$1,711.89 more to pay")
  corrected = counter.app.amendment

  asking = counter.press("r")
  expect asking.cut_text(restore_question).1 is some(below)
    and below.lines()[1].contains("Salary and wages, 2023")
  expect_title(asking, "$1,711.89 more to pay")
  expect counter.press("\r" + down) == asking
  expect counter.press(ctrl_c).contains(quit_question) and counter.press(no) == asking
  expect not has_question(counter.press("p")) and counter.app.amendment == corrected

  restored = counter.press(restore)
  expect restored.contains("Salary and wages is as it was filed.") and not has_question(restored)
  expect_title(restored, "No change to pay")
  expect counter.app.amendment == interest_sample() and counter.press("r") == restored
}

test "R drops every correction and mark, but keeps the date" {
  var counter = Counter(interest_sample())
  _ = counter.enter_rent()
  expect_title(counter.press("pd2025-02-07\r"), "$916.57 more to pay")
  expect counter.press("R").contains("All the corrections and their reasons are dropped.")

  screen = counter.press(yes)
  expect screen.contains("\nEvery entry is as it was filed.\n")
  expect_title(screen, "No change to pay")
  expect screen.lines()[1] == "As at 2025-02-07 Interest 0.00 Penalty 0.00"
}
