data Pair { name: Text, value: Text }
Pair is csv.Csv

fn outcome(text: Str) -> Text {
  var seen = ""
  for_each<Pair>(text, pair => {
    if pair.value == "bad" { fail Refusal { message: "that's bad" } }
    seen.add("{pair.name}={pair.value};")
  }) catch refusal {
    return refusal.message
  }

  seen
}

test outcome {
  "name,value\n"                          => ""
  "value,note,name\r\n 1 ,x,\"a, b\"\r\n" => "a, b=1;"
  "name, value\na, 1\n"                   => "a=1;"
  "\tname ,value\na,1\n"                  => "a=1;"
  "name,value, value\na,1,2\n"            => "two columns have the same name, on line 1"
  "name,value\na,1\n\nb,bad\n"            => "line 4: that's bad"
  ""                                      => "the first line has no column named name"
  "title\nname,value\na,1\n"              => "the first line has no column named name"
  "name;value\n"                          => "the first line has no column named name"
  "name,value\na,1,500\n"                 => "a row has a different number of cells than the header, on line 2"
}

test "a cell may have a line break or a comma, but not both" {
  line_break = each("\n", "\r\n", "\r")
  both = "a cell has both a line break and a comma, so a stray quote may be hiding rows"
  expect outcome("name,value,\"x{line_break}y\"\n\"a, b\",1,\"x{line_break}y\"") == "a, b=1;"
  expect outcome("\nname,value,\"x,{line_break}y\"\na,1,z") == "line 2: {both}"
  expect outcome("name,value,x\na,1,\"y\nz\"\n\"b{line_break},\",2,z") == "line 4: {both}"
}

test "a row is refused if two of its lines each have a whole row's commas" {
  header = "a,b,name,value,c,d,e"
  expect outcome("{header}\nx,x,n,1,\",\",\"\n\",\",m,2,x,x,\"")
    == "line 2: two of this row's lines could each be a row, so a stray quote may be hiding rows"

  // The second line is one comma short.
  expect outcome("{header}\nx,x,n,1,\"x, y\",\"one\ntwo\",\"a, b, c, d, e\"") == "n=1;"
}

test "a header whose lines could be rows is refused, unless a row on one line has all its cells" {
  header = "a,name,value,\"\n\",n,1,x"
  expect outcome(header)
    == "line 1: two of this row's lines could each be a row, so a stray quote may be hiding rows"
  expect outcome("{header}\nx,m,2,x,x,x,x") == "m=2;"
}

test "a name can't hold anything that would move the cursor" {
  expect name("id", "A{Char(u8(each(0, 8, 9, 10, 13, 27, 127)))}B") fails Refusal {
    message: "the id has a control character",
  }
}

test "a name can't hold a line break or a change of direction from outside ASCII" {
  expect name("id", "A{each("\u{85}", "\u{9b}", "\u{2028}", "\u{202e}")}B") fails Refusal {
    message: "the id has a control character",
  }
}

test "a name of nothing but spaces is blank" {
  expect name("id", each("", "\u{a0}", "\u{3000}\u{2009}", "\u{200b}", "\u{feff}")) fails Refusal {
    message: "the id is blank",
  }
}

// Each line below the header was typed as one row.
fn loses_no_row(header: Str, lines: [Text], ending: Str = "\n") -> Bool {
  var count = 0
  for_each<Pair>("{header}\n{lines.join(ending)}", _ => { count += 1 }) catch _ { return true }
  count == lines.size
}

test "whichever extra cells are ditto marks, each row is counted or the file is refused" {
  header = "a,b,name,value,c,d,e"
  for marks in 0..1 << 15 {
    cells = List.filled_by(15, i => if ((marks >> i) & 1) == 1 { "\"" } else { "x" })
    lines = cells.chunks(5).map(row => "{row[..2].join(",")},n,1,{row[2..].join(",")}")
    expect loses_no_row(header, lines)
  }
}

table Typed | text: Str {
  word      | "x"
  nothing   | ""
  ditto     | "\""
  opening   | "\"x"
  closing   | "x\""
  doubled   | "\"\""
  quoted    | "\"x, y\""
}

test "with stray quotes in any column or the header, each row is counted or the file is refused" (
  rows: List<[Typed; 4]>,
  last_name: Typed,
) {
  lines = rows.map(row => row.map(cell => "{cell.text}").join(","))
  expect loses_no_row("a,name,value,{last_name.text}", lines, each("\n", "\r\n", "\r"))
}

table Heading | text: Str {
  note        | "note"
  padded      | " note "
  unnamed     | ""
  numbered    | "0 note"
  capital     | "Value"
  two_lines   | "\"no\nte\""
  with_comma  | "\"no, \"\"te\"\"\""
}

test "extra columns change nothing, whatever their names" (before: [Heading], after: [Heading]) {
  left = before.map(heading => "{heading.text},").join("")
  right = after.map(heading => ",{heading.text}").join("")
  top = each("", "\u{feff}", "\r\n\n")
  (lead, trail) = ("x,".repeat(before.size), ",x".repeat(after.size))
  text = "{top}{left}name,value{right}\r\n{lead}a,1{trail}\n"
  expect outcome(text) == "a=1;"
  expect outcome("{text}{lead}b,bad{trail}") == "line {text.count("\n") + 1}: that's bad"

  // A column that's read still can't come twice.
  expect outcome("{top}{left}name,value{right},{each("name", " value")}\n{lead}a,1{trail},x")
    == "two columns have the same name, on line {top.count("\n") + 1}"
}
