import ./helpers { at }

test "each kind of line is read, in any order of time" {
  text = """
    # A comment, and then a blank line.

    1m visit 9
    1.5s  divert 1 4d  # mastitis
    2s divert 2 until-lifted
    2s lift 2
    2s crash primary 1m
    2s crash mid-copy 0s
    2s crash C 1h30m
    2s cut standby 5s
    2s cut arbiter 250ms
    """
  parsed = parse(text, 9)
  expect parsed.ends_at == at(1m)
  expect parsed.incidents.map(incident => (incident.at, incident.action)) == [
    (at(1m), Action.visit(9)),
    (at(1500ms), Action.divert(1, 96h)),
    (at(2s), Action.divert_until_lifted(2)),
    (at(2s), Action.lift(2)),
    (at(2s), Action.crash(:primary, 1m)),
    (at(2s), Action.crash_mid_copy(0s)),
    (at(2s), Action.crash(:node(:controller(2)), 90m)),
    (at(2s), Action.cut(:standby, 5s)),
    (at(2s), Action.cut(:node(:arbiter), 250ms)),
  ]
}

expect parse("", 9) == Plan { herd_size: 9, incidents: [], ends_at: plan.start }
expect parse("\nvisit 1", 9) fails BadLine { number: 2, problem: :bad_time }
expect parse("-1s visit 1", 9) fails BadLine { number: 1, problem: :bad_time }
expect parse("1s divert 1 -1h", 9) fails BadLine { number: 1, problem: :bad_time }
expect parse("1s crash A until-lifted", 9) fails BadLine { number: 1, problem: :bad_time }
expect parse("100y1us visit 1", 9) fails BadLine { number: 1, problem: :long_time }
expect parse("1s divert 1 100y1us", 9) fails BadLine { number: 1, problem: :long_time }
expect parse("1s crash A 100y1us", 9) fails BadLine { number: 1, problem: :long_time }
expect parse("1s", 9) fails BadLine { number: 1, problem: :bad_action }
expect parse("1s visit 1 2", 9) fails BadLine { number: 1, problem: :bad_action }
expect parse("1s lift", 9) fails BadLine { number: 1, problem: :bad_action }
expect parse("1s lift 1 4d", 9) fails BadLine { number: 1, problem: :bad_action }
expect parse("1s lift 10", 9) fails BadLine { number: 1, problem: :bad_cow }
expect parse("1s visit 0", 9) fails BadLine { number: 1, problem: :bad_cow }
expect parse("1s visit 10", 9) fails BadLine { number: 1, problem: :bad_cow }
expect parse("1s cut mid-copy 1s", 9) fails BadLine { number: 1, problem: :bad_target }

test "no text makes the reader panic" (text: Text) {
  _ = parse(text, 9) catch _ { return }
}

// With how many lines it ends.
fn each_line_end() -> (Text, Int) {
  each(("\n", 1), ("\r", 1), ("\r\n", 1), ("\n\r", 2), ("\r\r", 2), ("\r\r\n", 2))
}

test "however lines end, every incident is read, and an error has its line's number" {
  var text = each("", "\u{feff}"), line_count = 0, visits = List<Action>()
  for cow in 1..=2 {
    (line, is_visit) = each(
      (" ", false),
      ("# 1s visit 9", false),
      ("1s visit {cow}", true),
      ("1s visit {cow} #", true),
    )
    (end, lines) = each_line_end()
    text += line + end
    line_count += lines
    if is_visit { visits.push(:visit(cow)) }
  }

  expect parse(text, 9).incidents.map(incident => incident.action) == visits
  expect parse(text + "1s", 9) fails BadLine { number: line_count + 1, problem: :bad_action }
}

// Returns what's wrong with the word, in each place that a script has a time.
fn problem_with_time(word: Str) -> Problem? {
  line = each(
    "{word} visit 1",
    "1s divert 1 {word}",
    "1s crash A {word}",
    "1s crash mid-copy {word}",
    "1s cut A {word}",
  )
  _ = parse(line, 9) catch bad { return bad.problem }
  none
}

test "a time of any size is too long just if it's over 100y, unless it's negative" {
  // Each form comes with the most zeros that can follow a 1 in it.
  (form, most_zeros) = each(
    ("Ny", 2),
    ("+Nd", 4),
    ("N.5hours", 5),
    ("1yNm0.25s", 7),
    ("000Nms", 12),
    ("Nµs", 15),
    ("Nns", 18),
    ("PNW", 3),
    ("P1DTNS", 9),
  )
  zeros = each(0..45)
  word = form.replace("N", "1" + "0".repeat(zeros))
  if each(false, true) {
    expect problem_with_time("-{word}") == :bad_time
  } else {
    expect problem_with_time(word) == if zeros > most_zeros { :long_time } else { none }
  }
}

test "a word that isn't a time is never called too long" {
  form = each("N", "Nx", "yN", "Ny1", "NyNy", "1sNy", "N.N.Ny", "Ny-1s", "1eNs", "PNY")
  expect problem_with_time(form.replace("N", "9".repeat(each(1, 6, 20, 45)))) == :bad_time
}
