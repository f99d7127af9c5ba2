test "a blank line is a row, and a line break inside quotes doesn't begin one" {
  expect split(" a ,\u{a0}\"b\nc\"\n\nd\n") == [:cells(["a", "b\nc"]), :cells([]), :cells(["d"])]
}

test "the rows below a malformed one are still split" {
  expect split("\"a\"b\nc\n") == [:not_csv(:text_after_quote), :cells(["c"])]
}

test "a quote that's left open is reported with the row that it's in" {
  expect split("a\n\"b\nc\n") fails OpenQuote { row: 2 }
}
