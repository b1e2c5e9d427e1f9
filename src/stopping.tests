test "a table is read with its comments and blank lines" {
  expect parse_table("# 95%\n1 6\n\n  2\t11  # two\r\n3 16").rows == [6, 11, 16]
}

test "a table that can't be followed is refused" {
  expect parse_table("# nothing\n") fails :no_rows
  expect parse_table("1 6\n11") fails :bad_line(2, :not_a_row)
  expect parse_table("1 -6") fails :bad_line(1, :not_a_row)
  expect parse_table("1 99999999999999999999") fails :bad_line(1, :not_a_row)
  expect parse_table("1 6\n3 16") fails :bad_line(2, :out_of_order)
  expect parse_table("1 0") fails :bad_line(1, :not_rising)
  expect parse_table("1 6\n2 6") fails :bad_line(2, :not_rising)
}

// Returns the coverage and the probes wanted, after one flow for each letter. A `*` is silence.
fn after_answers(letters: Str) -> (Coverage, Int) {
  var tally = Tally {}
  for flow, letter in letters.bytes {
    tally.add(flow, 2, if letter == '*' { :silence } else { :reply(:v4(letter)) })
  }

  stopping = parse_table("1 3\n2 5")
  (stopping.coverage(tally), stopping.probes_wanted(tally))
}

test after_answers {
  ""      => (:unfinished, 3)
  "aa"    => (:unfinished, 1)
  "aaa"   => (:fully_explored, 0)
  "aaaa"  => (:unfinished, 0)
  "aab"   => (:unfinished, 2)
  "aabba" => (:fully_explored, 0)
  "abc"   => (:wider_than_table, 0)
  "***"   => (:has_silence, 0)
  "aa*"   => (:has_silence, 2)
  "aa*aa" => (:has_silence, 0)
}

test "a flow counts once, however often it comes by" {
  var tally = Tally {}
  for hop in [2, 4, 6] { tally.add(0, hop, :reply(:v4(1))) }
  expect parse_table("1 3").probes_wanted(tally) == 2
}
