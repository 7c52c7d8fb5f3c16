// When q and Ctrl-C quit at once, and when they ask first.
import ../fixtures { interest_sample }
import ../keyboard {
  back, backspace, ctrl_c, down, end, escape, left, no, page_down, quit, restore, restore_all,
  right, save_and_go_back, yes,
}
import ./counter { Counter, quit_question }

test "q and Ctrl-C ask first, but only if the corrections aren't those that she last saved" {
  (keys, asks) = each(
    ("", false),
    ("1\r", true),
    ("1\r" + restore, false),
    ("1\r" + save_and_go_back, false),
    ("1\r" + save_and_go_back + "2\r", true),
    ("1\r" + save_and_go_back + "\r\tA reason\r", true),
    ("d2026-07-01\r", false),
    (save_and_go_back + "d2026-07-01\r", false),
    ("1\r" + save_and_go_back + restore, true),
    ("1\r" + save_and_go_back + restore + quit + no, true),
    ("1\r" + save_and_go_back + restore + save_and_go_back, false),
    ("1\r" + save_and_go_back + "d2026-07-01\r", true),
    ("1\r" + save_and_go_back + "d2026-07-01\rd2026-06-30\r", false),
  )
  var counter = Counter()
  expect counter.press(keys + each(quit, ctrl_c)).contains(quit_question) == asks
  expect counter.session.has_quit() == not asks
}

test "a mark or a date is unsaved until it's back as it was in the last statement" {
  var counter = Counter(interest_sample())
  _ = counter.enter_rent()
  expect counter.press(save_and_go_back + "p" + quit).contains(quit_question)
  expect counter.press(no + "pd2026-07-01\r" + ctrl_c).contains(quit_question)
  _ = counter.press(no + "d2026-06-30\r" + quit)
  expect counter.session.has_quit()
}

test "the order in which entries were marked doesn't make them unsaved" {
  var counter = Counter(interest_sample())
  _ = counter.press("1\rp" + down + "2\rp" + save_and_go_back)
  _ = counter.press_at(2021, :salary, "pp" + quit)
  expect counter.session.has_quit()
}

test "a half-typed figure alone doesn't make Ctrl-C ask" {
  var counter = Counter()
  _ = counter.press("25" + ctrl_c)
  expect counter.session.has_quit()
}

// Each of these starts and ends on the form.
const actions: List<Text> = [
  "",
  "1\r",
  "2\r",
  "9200\r",
  "\r\tLate\r",
  "p",
  restore,
  restore_all,
  "d2026-07-01\r",
  right + "1\r",
]

test "one key quits just when the last statement is still true" {
  set_time_limit(120s)
  var counter = Counter(interest_sample())

  // Until she saves, it's as if the last statement had no corrections.
  var on_record = counter.app.statement_text()
  _ = counter.press("1\r" + each(actions))
  if each(true, false) {
    _ = counter.press(save_and_go_back)
    on_record = counter.app.statement_text()
  }

  _ = counter.press(each(actions))
  current = counter.app.statement_text()
  no_corrections = "Every line is as it was filed."
  is_true = current == on_record or [current, on_record].all(page => page.contains(no_corrections))
  screen = counter.press(each(quit, ctrl_c))
  expect counter.session.has_quit() == is_true and screen.contains(quit_question) == not is_true
  expect screen.contains("out of date") == (current.contains(no_corrections) and not is_true)
}

test "Ctrl-C asks from anywhere, and after a no she goes on as if it hadn't" {
  (before, after) = each(
    (down.repeat(20), down),
    (down + "25", "\r"),
    (down + "25" + left, "0\r"),
    (down + "25\tLate" + left, "t\r"),
    (down + "2x\r", backspace + "\r"),
    ("d2026-07-1" + left, "0\r"),
    ("r", yes),
    ("R", yes),
    (right + right + end + "w" + page_down, down),
    ("s" + page_down, "\r"),
    ("?", back),
  )
  var asked = Counter(), undisturbed = Counter()
  screen = undisturbed.press("+1000\r" + before)
  _ = asked.press("+1000\r" + before)

  // Nothing under the question gets a key, so even a digit or a q only answers no.
  expect asked.press(ctrl_c + each("", "\t\r" + down + page_down)).contains(quit_question)
  expect asked.press(each(no, "7", "q", escape)) == screen
  expect asked.press(after) == undisturbed.press(after)
  expect asked.app == undisturbed.app and not asked.session.has_quit()
}
