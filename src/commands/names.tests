// Names and ids that Unicode can spell in more than one way.
import server/scenarios { CommandResult, write_file }
import /src/main { differences, powerhours, refusal, run_against, with_trades }
import /src/samples { trades_header }

// The two spellings in each row are equal in Unicode.
table Name     | composed: Str    | other: Str {
  umlaut       | "M\u{fc}"        | "Mu\u{308}"
  plain        | "Mv"             | "Mv"
  angstrom     | "\u{c5}s"        | "\u{212b}s"
  two_marks    | "\u{1ec7}"       | "e\u{302}\u{323}"
  hangul       | "\u{d55c}"       | "\u{1112}\u{1161}\u{11ab}"
  never_joined | "\u{915}\u{93c}" | "\u{958}"
}

data Spelling { name: Name, is_composed: Bool }

fn Spelling.text(self, compose: Bool) -> Text {
  if compose or @is_composed { @name.composed } else { @name.other }
}

type Few<T> = List<T> where it.size <= 3

test "two spellings of a name are one, printed and ordered in the composed form" with scenarios {
  trades = """
    A,M\u{fc}nchen,buy,2027-10-05 08:00,base,1000
    B,Mu\u{308}nchen,sell,2027-10-05 08:00,base,400
    Su\u{308}d-1,Mu\u{308}nchen,sell,2027-10-05 12:00,base,70
    C,Mvv,buy,2027-10-05 08:00,base,5
    """
  with_trades(trades, () => {
    expect powerhours("net trades").stdout.lines()[1] == "M\u{fc}nchen,2027-10-05 08:00,600"
    expect run_against("explain", "Mu\u{308}nchen,2027-10-05 08:00,600\nMvv,2027-10-05 08:00,5")
      == differences("""
        Mvv: the schedule agrees
        M\u{fc}nchen: the schedule differs in 1 hour
          Explained by 1 mistake: they have left out trade S\u{fc}d-1.
        """)
  })
}

test "a second spelling of an id is already used" with scenarios {
  trades = """
    S\u{fc}d-1,Nordkraft,buy,2027-10-05 08:00,base,100
    Su\u{308}d-1,Nordkraft,buy,2027-10-05 09:00,base,100
    """
  with_trades(trades, () => {
    expect powerhours("hours trades")
      == refusal("trades: line 3: there's already a trade with the id S\u{fc}d-1")
  })
}

test "names that only look alike stay apart" with scenarios {
  (one, other) =
    each(("S\u{fc}d", "Sud"), ("Nord", "nord"), ("\u{fb01}x", "fix"), ("A B", "A\u{a0}B"))
  with_trades(
    "{one},{one},buy,2027-10-05 08:00,base,5\n{other},{other},buy,2027-10-05 08:00,base,7",
    () => {
      expect powerhours("net trades").stdout
        == "counterparty,hour,kwh\n{one},2027-10-05 08:00,5\n{other},2027-10-05 08:00,7\n"
    },
  )
}

test "how a name is spelled never changes an answer" (
  deals: Few<(Spelling, Spelling)>,
  listed: Few<Spelling>,
) with scenarios {
  with_trades("", () => {
    var answers = List<List<CommandResult>>()
    for compose in [true, false] {
      trades = deals.map(((id, name)) => {
        "{id.text(compose)},{name.text(compose)},buy,2027-10-05 08:00,base,5\n"
      })

      rows = listed.map(name => "{name.text(compose)},2027-10-05 08:00,10\n")
      write_file("trades", trades_header + trades.join(""))
      answers.push([
        powerhours("hours trades"),
        powerhours("net trades"),
        run_against("check", rows.join("")),
        run_against("explain", rows.join("")),
      ])
    }

    expect answers[0] == answers[1]
  })
}
