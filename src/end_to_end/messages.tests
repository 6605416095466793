// The relay's own messages, which mustn't give a name away.
import server/scenarios { run_command }
import /src/main {
  Customer, Plan, arguments, bank, legal, sales, script, token_for, with_plan, write_plan,
}

with scenarios

test "a name in the relay's own words or numbers stays as it is" {
  plan = Plan {
    customers: [
      Customer { name: "Acme Corp", code_name: "Customer A" },
      Customer { name: "Tom" },
      Customer { name: "LINE" },
      Customer { name: "Globex", aliases: ["2"] },
    ],
    records: "csv",
    audiences: [legal, sales, bank],
  }

  with_plan(plan, () => {
    result = run_command(arguments, input: "Acme Corp,5\nGlobex\n")
    expect result.exit_code == 1
      and result.stderr.contains("audience 2 gets the token of customer 1")
    expect result.stderr.contains("standins: input, line 2: the record has")
  })
}

test "whichever of a message's words is a name, only the audience that it quotes is hidden" {
  plan = Plan {
    customers: [Customer { name: "Globex" }, Customer { name: "Acme", code_name: "Globex!" }],
    records: "csv",
    audiences: [legal, sales, bank],
  }

  with_plan(plan, () => {
    var input = ""
    match each(0..4) {
      0 => input = "?,?\n?\n"
      1 => script("first", [], code: 7)
      2 => script("bank-report", [:read_to_end], code: 4)
      else => script("first", [:stdout("\"")])
    }

    usual = run_command(arguments, input: input).stderr
    expect usual.lines().size == 2  // A warning and a failure.
    for word in Set.of(usual.words().list()) {
      added = Customer { name: word, whole_words: true }
      write_plan("plan.json", Plan { ..plan, customers: plan.customers + [added] })
      expect run_command(arguments, input: input).stderr
        == if word == "bank" { usual.replace(word, token_for(word)) } else { usual }
    }
  })
}
