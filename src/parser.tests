import ./helpers { parser_after, sheet_of }
import ./number { Number }

fn problem_in(text: Str, ignored: [Text] = []) -> Text {
  _ = sheet_of(text, ignored) catch problem { return problem.message }
  "none"
}

fn numbers(text: Str) -> List<Number> { text.words().filter_map(word => Number.read(word)) }

test "columns are split at commas, or else at blanks" {
  sheet = sheet_of(
    each(
      "x,y,flow\n2,5,0.5\n1,5,7\n2.0,6,-1\n",
      "\"x\", \"y\",flow\r\n 2 , 5,\"0.5\"\r\n1,5,7\r\n2.0,6,-1",
      "x y\tflow\n  2  5  5e-1\n1\t5\t7\n2.0 6 -1\n",
    )
  )

  expect sheet.names == ["x", "y", "flow"]
  expect sheet.coordinates == [numbers("2 1"), numbers("5 6")]
  expect sheet.indexes == [0, 0, 1, 0, 0, 1]
  expect sheet.values == numbers("0.5 7 -1")
}

test "comments and blank lines are skipped, but counted" {
  expect sheet_of("# Pump 7\nx,flow\n\n1,2\n  # more\n3,4\n").lines == [4, 6]
}

test "a bad line is refused, by its number" {
  expect problem_in("x,flow\n1,2\n3\n") == "line 3: expected 2 numbers, but found 1"
  expect problem_in("x,flow\n1,2,3\n") == "line 2: expected 2 numbers, but found more"
  expect problem_in("x,flow\n1,nan\n") == "line 2: flow isn't a number: \"nan\""
  expect problem_in("x,flow\n,2\n") == "line 2: x isn't a number: \"\""
}

test "bad names are refused" {
  expect problem_in("1,2\n") == "line 1: expected the columns' names, but found 1"
  expect problem_in("flow\n")
    == "line 1: expected the names of at least one axis and then the value"
  expect problem_in("x,x,flow\n") == "line 1: two columns are called x"
  expect problem_in(each("x,,flow", "x,\u{1b}[0m,flow", "x,a\u{202e},flow"))
    == "line 1: column 2 needs a name that can be printed"
}

test "no lines make it panic" (lines: List<List<u8>>, has_names: Bool) {
  var parser = if has_names { parser_after("x,flow") } else { Parser() }
  for line in lines {
    parser.add_line(line) catch _ { return }
  }
}

test "a refused line leaves nothing behind" {
  var parser = parser_after("x,y,flow\n1,2,3")
  expect parser.add_line(each("4,5", "4,5,oops", "4,5,6,7")) fails Problem { .. }
  parser.add_line("8,2,9")
  sheet = parser.sheet
  expect sheet.coordinates == [numbers("1 8"), numbers("2")] and sheet.indexes == [0, 0, 1, 0]
  expect sheet.values == numbers("3 9") and sheet.lines == [2, 4]
}

test "an ignored column may be anywhere, and hold anything but the separator or an open quote" {
  sheet = sheet_of(
    each(
      "run,x,head,flow,remark\n,1,NaN,5,\nR 2,2,3\",7,# new seal\n",
      "x, \"run\", \"head\",remark,flow\n1,,,,5\n2,1,2,3,7\n",
      "remark run head x flow\nworn,noisy R-17 ***** 1 5\n\"\" # 1e9999 2 7\n",
    ),
    ["remark", "run", "head", "run"],
  )

  expect sheet.names == ["x", "flow"] and sheet.lines == [2, 3]
  expect sheet.coordinates == [numbers("1 2")] and sheet.values == numbers("5 7")
}

test "--ignore takes a whole name, exactly, and has to leave two columns" {
  names = "x,\"a,b\",flow rate,flow"
  expect sheet_of(names, ["a,b", "flow"]).names == ["x", "flow rate"]
  name = each("Flow", "flo", "rate", " flow", "a", "x,flow", "")
  expect problem_in(names, ["x", name]) == "--ignore: no column is called {name}"
  expect problem_in("x y v", each(["x", "v"], ["x", "y", "v"]))
    == "--ignore: at least one axis and the value have to remain"
}

test "an ignored column still needs a good name, and a cell on each line" {
  expect problem_in("a,x,a,v", ["a"]) == "line 1: two columns are called a"
  expect problem_in("7,x,v", ["7"]) == "line 1: expected the columns' names, but found 7"
  expect problem_in(",x,v", [""]) == "line 1: column 1 needs a name that can be printed"
  expect problem_in(each("x,v,a\n1,2", "a x v\n1 2", "a,x,v\n1,2"), ["a"])
    == "line 2: expected 3 cells, but found 2"
  expect problem_in(each("x,v,a\n1,2,,", "x v a\n1 2 new seal", "x,v,a\n1,2,\"b,c\""), ["a"])
    == "line 2: expected 3 cells, but found more"
}

test "a bad number beside an ignored column is refused by its own name" {
  expect problem_in("a,x,b,v\n1,2,3,NaN", ["a", "b"]) == "line 2: v isn't a number: \"NaN\""
  expect problem_in("a,x,v\n1,,3", ["a"]) == "line 2: x isn't a number: \"\""
}

test "a line is a comment by how it starts in the file" {
  expect sheet_of("run,x,v\n#17,a,2\n,3,4", ["run"]).lines == [3]
  expect problem_in("run,x,v\nR-1,#1,2", ["run"]) == "line 2: x isn't a number: \"#1\""
}

test "a comment that could be an entry is refused" {
  table = each(
    "run,x,v,a\n#17,1,2,",
    "run,x,v,a\n  #N/A, \"1\" ,2,#N/A",
    "run,x,v,a\n#N/A,1,2,\"open",
    "run x v a\n# 1 2 ok",
    "run\tx\tv\ta\n# bad run\t\t1\t2\tno flow",
  )

  expect problem_in(table, ["run", "a"])
    == "line 2: this could be a comment or an entry. Delete it, or start it with something else"
}

test "every other comment is skipped" {
  table = each(
    "#17,1,2\nrun,x,v\n,3,4",
    "run,x,v\n# m,rpm,l/s\n,3,4",
    "run,x,v\n#17,1\n,3,4",
    "run,x,v\n#17,1,2,\n,3,4",
    "run,x,v\n#17,1,NaN\n,3,4",
    "run x v\n# 17 1 2\na 3 4",
    "run x v\n# \"worn seal\"\na 3 4",
    "run\tx\tv\n#17 1 2\na\t3\t4",
    "x,run,v\n#1,17,2\n3,,4",
  )

  sheet = sheet_of(table, ["run"])
  expect sheet.lines == [3] and sheet.coordinates == [numbers("3")] and sheet.values == numbers("4")
}

test "with --ignore and a tab between each two names, only a tab separates cells" {
  names = each("x\tv\ta", " x \t\t v\ta\t")
  sheet = sheet_of("{names}\n1\t5\tno flow\n\t2 \t \t 7\t\"worn, noisy\"\t", ["a"])
  expect sheet.coordinates == [numbers("1 2")] and sheet.values == numbers("5 7")
  expect problem_in("{names}\n1\t5", ["a"]) == "line 2: expected 3 cells, but found 2"
  expect problem_in("{names}\n1 5\tok", ["a"]) == "line 2: x isn't a number: \"1 5\""
  expect problem_in("{names}\n1\t\"5\"\tok", ["a"]) == "line 2: v isn't a number: \"\"5\"\""
}

test "a tab is just a blank without --ignore, or if a space or a comma separates two names" {
  expect sheet_of("x\tv\n1 5\n2\t7").values == numbers("5 7")
  expect sheet_of("x\tflow rate\ta\n1 2 5\tok", ["a"]).names == ["x", "flow", "rate"]
  expect problem_in("x v\ta\n1\t5\tno flow", ["a"]) == "line 2: expected 3 cells, but found more"
  expect sheet_of("x,\tv,\ta\n1,\t5,\tno\tflow", ["a"]).values == numbers("5")
}

test "a cell that starts with a quote has to have an even number of them" {
  message = "line 2: a cell opens a quote that it doesn't close. Quotes don't hide a separator"
  expect problem_in(each("x,v\n\"1,2\"", "x,v\n1, \"2 ", "x,v\n1,\"\"2\"")) == message

  separator = each(",", " , ", "\t", " \t ", " ")
  start = "x;v;a\n1;2;".replace(";", separator)
  for cell in ["\"", "\"b", "\"b\"\"", "\"b\"c\""] {
    expect problem_in(start + cell, ["a"]) == message
  }

  for cell in ["\"\"", "\"b\"", "\"b\"c", "\"6\"\"\"", "6\"", "b\"c"] {
    expect sheet_of(start + cell, ["a"]).values == numbers("2")
  }

  expect sheet_of("x,v\n# \"a,\"b\n1,2\"").values == numbers("2")
}

// A cell as I'd write it. A remark's words are all numbers, so any could pass for a packed cell.
data Written { content: Content, is_missing: Bool }
type Content = number(i8) | words(MoreWords) | quoted(MoreWords, has_separator: Bool)
type MoreWords = Int where 0 <= it <= 2
type WrittenCells = List<Written> where 1 <= it.size <= 4

test "an entry has the numbers that I wrote under its names, or its line is refused" (
  first: WrittenCells,
) {
  separator = each(",", " , ", "\t", " \t\t ", " ")
  cells = first + [1, 2].map(n => Written { content: :number(i8(n)), is_missing: false })
  var names = List<Text>(), ignored = List<Text>(), texts = List<Text>(), packed = ""
  var is_whole = true
  for i, cell in cells {
    names.push("c{i}")
    if cell.content is :number(n) { packed.add("{n} ") } else { ignored.push("c{i}") }

    // Where a space is the separator, only a quoted remark can have several words.
    gap = if separator == " " { "_" } else { " " }
    text = match cell.content {
      :number(n) => "{n}"
      :words(more) => "7" + "{gap}8".repeat(more)
      :quoted(more, has_separator) => {
        if has_separator and more > 0 { is_whole = false }
        "\"7" + "{if has_separator { separator } else { gap }}8".repeat(more) + "\""
      }
    }

    if cell.is_missing { is_whole = false } else { texts.push(text) }
  }

  table = "{names.join(separator)}\n{texts.join(separator)}"
  if is_whole {
    sheet = sheet_of(table, ignored)
    expect sheet.coordinates.flatten() + sheet.values == numbers(packed)
  } else {
    expect problem_in(table, ignored).starts_with("line 2: ")
  }
}
