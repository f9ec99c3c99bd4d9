// Wrong options, and files that are odd or damaged.
import server/scenarios { CommandResult, run_command, write_file }
import /src/main { powerhours, refusal, run_against, with_trades, write_schedule }
import /src/samples { german_changes, schedule_header, trades_header, weekday_peak }

fn hides_rows(file: Str, line: Int) -> CommandResult {
  refusal(
    "{file}: line {line}: a cell has both a line break and a comma, "
      + "so a stray quote may be hiding rows"
  )
}

table InputFile | text: Str {
  clock         | german_changes
  peak          | weekday_peak
  trades        | trades_header + "M,A,buy,2027-10,peak,9\nH,A,sell,2027-10-31 02:00B,base,5"
  schedule      | schedule_header + "A,2027-10-31 02:00A,-5"
}

test "an option that's given twice is refused" with scenarios {
  with_trades("1,Nord,buy,2027-10-31,base,25", () => {
    (extra, option) = each(
      ("--period 2027-10-31 --period 2027-11-01", "--period"),
      ("--peak peak", "--peak"),
      ("--clock clock", "--clock"),
    )

    expect run_against("check {extra}", "") == refusal("{option} was given twice (see --help)")
  })
}

test "a refusal names its file and line, and prints no hours" with scenarios {
  with_trades("D1,Nord,buy,2027-10-31,base,250\nH1,Nord,buy,2027-10-31 02:00,base,5", () => {
    expect powerhours("hours trades") == refusal(
      "trades: line 3: 2027-10-31 02:00 comes twice, as the clocks go back: "
        + "add A for the first or B for the second"
    )
    expect powerhours("hours lost") == refusal("lost: no such file or folder")
    expect powerhours("hours peak") == refusal("peak: the first line has no column named id")
    expect run_command("hours trades").exit_code == 2
  })
}

test "an hour that's in two files of schedules is refused in the second" with scenarios {
  with_trades("H1,Nord,buy,2027-10-05 08:00,base,5", () => {
    write_schedule("Nord,2027-10-05 08:00,5", "first")
    write_schedule("Nord,2027-10-05 09:00,0\nNord,2027-10-05 08:00,5", "second")
    expect powerhours("check trades first second")
      == refusal("second: line 3: Nord's schedule already has 2027-10-05 08:00")
  })
}

test "two extra columns may have one name" with scenarios {
  with_trades("", () => {
    write_file(
      "trades",
      """
        note,id,counterparty,side,period,load,kwh,note
        "spot, by phone",A,Nordkraft,buy,2027-10-05 08:00,base,100,"two
        lines"
        ,B,Nordkraft,sell,2027-10-05 08:00,base,30,x
        """,
    )

    expect powerhours("net trades")
      == CommandResult { stdout: "counterparty,hour,kwh\nNordkraft,2027-10-05 08:00,70\n" }
  })
}

test "ditto marks can't hide a trade" with scenarios {
  with_trades("", () => {
    write_file(
      "trades",
      """
        id,counterparty,side,period,load,kwh,note
        A,Nordkraft,buy,2027-10-05 08:00,base,100,spot
        B,Nordkraft,buy,2027-10-05 08:00,base,200,"
        C,Nordkraft,buy,2027-10-05 08:00,base,400,"
        """,
    )

    expect powerhours("net trades") == hides_rows("trades", 3)
  })
}

test "ditto marks can't hide a row of a schedule, peak hours or a clock table" with scenarios {
  (file, text) = each(
    (
      "schedule",
      "counterparty,note,hour,kwh\nNord,\",2027-10-31 13:00,900\nNord,\",2027-10-31 14:00,4000",
    ),
    ("peak", "days,from,to,note\nMon-Fri,08:00,20:00,\"\nSat,08:00,12:00,\""),
    ("clock", "utc,offset,note\n2027-03-28 01:00,+02:00,\"\n2027-10-31 01:00,+01:00,\""),
  )

  with_trades("H1,Nord,buy,2027-10-31 14:00,base,4000", () => {
    write_file(file, text)
    expect powerhours("check trades schedule") == hides_rows(file, 2)
  })
}

test "ditto marks can't hide a row by splitting it over several cells" with scenarios {
  with_trades("H1,Nord,buy,2027-10-05 08:00,base,5", () => {
    write_file(
      "schedule",
      """
        a,b,counterparty,hour,kwh,c,d,e
        x,x,Nord,2027-10-05 08:00,5,",","
        ",",Nord,2027-10-05 09:00,7,x,x,"
        """,
    )

    expect powerhours("check trades schedule") == refusal(
      "schedule: line 2: two of this row's lines could each be a row, "
        + "so a stray quote may be hiding rows"
    )
  })
}

// Changes one byte of a valid file, or cuts the file off there.
test "damaged input gets a report or a refusal" (damaged: InputFile, position: u8, new_byte: u8?)
    with scenarios {
  with_trades("", () => {
    for file in InputFile.all { write_file(file.name, file.text) }
    var bytes = copy damaged.text.bytes
    index = Int(position) % bytes.size
    if new_byte is some(byte) { bytes[index] = byte } else { bytes.truncate(index) }
    write_file(damaged.name, bytes)

    result = powerhours("check trades schedule")
    explained = powerhours("explain trades schedule")
    expect explained.exit_code == result.exit_code and explained.stderr == result.stderr
    if result.exit_code == 2 {
      expect result.stdout == "" and result.stderr.starts_with("powerhours: ")
      expect explained.stdout == ""
    } else {
      expect result.exit_code == 1 and result.stderr == ""
    }
  })
}
