// Who gets a code name, and which code names are withheld or refused.
import server/scenarios { CommandResult, read_file, run_command }
import /src/main {
  Customer, Plan, acme, arguments, bank, check_round_trip, globex, input_of, legal, refused, sales,
  script, token_for, with_plan,
}

with scenarios

const code_named_plan = Plan {
  customers: [
    Customer { name: "Acme Corp", aliases: ["Acme"], code_name: "Customer A" },
    Customer { name: "Globex", code_name: "Customer B" },
    Customer { name: "Umbrella" },
  ],
  audiences: [legal, sales, bank],
}

const umbrella = token_for("Umbrella")

test "an audience gets a code name where it may not see the name, and the analysis a token" {
  check_round_trip(
    code_named_plan,
    input: "ACME renews\nGlobex and Umbrella end\nAcme\nCorp pays\n",
    masked: "{acme} renews\n{globex} and {umbrella} end\n{acme}\n pays\n",
    views: [
      "Acme Corp renews\nGlobex and Umbrella end\nAcme Corp\n pays\n",
      "Customer A renews\nGlobex and {umbrella} end\nCustomer A\n pays\n",
      "Customer A renews\nCustomer B and {umbrella} end\nCustomer A\n pays\n",
    ],
  )
}

test "a name in the results gets its code name, but a code name or a damaged token stays" {
  (late, damaged) = ("Customer A is late\n", acme[..24])
  check_round_trip(
    code_named_plan,
    input: late,
    masked: late,
    views: [
      "{late}acme\tcorp owes GLOBEX\n{damaged} Globex\n",
      "{late}Customer A\t owes GLOBEX\n{damaged} Globex\n",
      "{late}Customer A\t owes Customer B\n{damaged} Customer B\n",
    ],
    results: "{late}acme\tcorp owes GLOBEX\n{damaged} {globex}\n",
    listed: "results, line 3: damaged token {damaged}\n",
  )
}

test "a code name gets the quotes that it needs in CSV" {
  plan = Plan {
    customers: [
      Customer { name: "Acme Corp", code_name: "Carmaker, northern region" },
      Customer { name: "Globex", code_name: `The "Owl"` },
      Customer { name: "Umbrella", code_name: "Shop; small" },
    ],
    records: "csv",
    audiences: [legal, bank],
  }

  input = "Acme Corp,10\r\n\"Globex\",20\r\nvia Globex,30\r\nUmbrella,40\r\n"
  masked = "{acme},10\r\n\"{globex}\",20\r\nvia {globex},30\r\n{umbrella},40\r\n"
  rows = [`"Carmaker, northern region",10`, `"The ""Owl""",20`, `"via The ""Owl""",30`]
  for_bank = "{rows.join("\r\n")}\r\nShop; small,40\r\n"
  check_round_trip(plan, input, masked, [input, for_bank])
}

test "a code name gets the escapes that it needs in JSON" {
  plan = Plan {
    customers: [
      Customer { name: "Acme Corp", code_name: `Möwe "EU\US"` },
      Customer { name: "Globex", aliases: ["774411"], code_name: "Customer B" },
    ],
    records: "jsonl",
    audiences: [sales, bank],
  }

  results = "\{\"{acme}\": [774411, \"\\u0053{globex[1..]}\", \"Acme\\nCorp\"]}\n"
  for_sales = `{"Möwe \"EU\\US\"": [774411, "Globex", "Möwe \"EU\\US\"\n"]}` + "\n"
  for_bank = `{"Möwe \"EU\\US\"": ["Customer B", "Customer B", "Möwe \"EU\\US\"\n"]}` + "\n"
  check_round_trip(
    plan,
    input: "\{\"who\": \"Acme Corp\"}\n",
    masked: "\{\"who\": \"{acme}\"}\n",
    views: [for_sales, for_bank],
    results: results,
  )
}

test "an audience's error output has code names, and standard error has tokens" {
  with_plan(code_named_plan, () => {
    line = "no date for {acme}, {globex} or {umbrella}\n"
    script("first", [:stderr(line)])
    script("bank-report", [:read_to_end, :sleep(1s), :stderr("Customer B isn't ACME\n")])
    expect run_command(arguments) == CommandResult { stderr: line }
    expect read_file("out/legal.err") == "no date for Acme Corp, Globex or Umbrella\n"
    expect read_file("out/sales.err") == "no date for Customer A, Globex or {umbrella}\n"
    expect read_file("out/bank.err")
      == "no date for Customer A, Customer B or {umbrella}\nCustomer B isn't Customer A\n"
  })
}

test "the list of bad tokens and the relay's messages have tokens, not code names" {
  var plan = code_named_plan
  plan.customers[0].aliases = ["4711", "bank"]
  with_plan(plan, () => {
    script("first", [:stdout("STANDIN_4711\n")])
    script("bank-report", [:read_to_end], code: 4)
    expect run_command(arguments) == CommandResult {
      exit_code: 1,
      stdout: "results, line 1: damaged token STANDIN_{acme}\n",
      stderr: "standins: the report for {acme} exited with 4\n",
    }
  })
}

test "a code name doesn't give away a hidden name, and standard error says who gets the token" {
  var plan = code_named_plan
  plan.customers[0].code_name = "Globex's rival"
  with_plan(plan, () => {
    script("first", [:stdout("{acme}, {globex}"), :stderr("no ACME\n")])
    warning = "standins: audience 3 gets the token of customer 1, whose code name has a name that"
      + " the audience may not see, or another customer's token\n"
    expect run_command(arguments) == CommandResult { stderr: "{warning}no {acme}\n" }
    expect input_of("sales-report") == "Globex's rival, Globex"
    expect read_file("out/sales.err") == "no Globex's rival\n"
    expect input_of("bank-report") == "{acme}, Customer B"
    expect read_file("out/bank.err") == "no {acme}\n"
  })
}

test "a withheld code name changes nothing that the analysis is sent, and the run succeeds" {
  plan = Plan {
    customers: [
      Customer { name: "Acme Corp", code_name: "Globex's rival" },
      Customer { name: "Globex", code_name: "Customer B" },
    ],
    audiences: [sales, bank],
  }

  with_plan(plan, () => {
    masked = "{acme} and {globex}\n"
    script("first", [:read_to_end, :stdout(masked)])
    result = run_command(arguments, input: "Acme Corp and Globex\n")
    expect result.exit_code == 0 and result.stdout == "" and input_of("first") == masked
    expect result.stderr.contains("audience 2 gets the token of customer 1")
    expect input_of("sales-report") == "Globex's rival and Globex\n"
    expect input_of("bank-report") == "{acme} and Customer B\n"
  })
}

test "a blank or shared code name is refused" {
  (customer, code_name, message) = each(
    (2, "Customer A", "customers 1 and 3 share a code name"),
    (0, " \t", "customer 1 has a blank code name"),
  )
  var plan = code_named_plan
  plan.customers[customer].code_name = code_name
  with_plan(plan, () => {
    expect run_command(arguments) == refused("in the plan, {message}")
  })
}

test "a code name that's another customer's name is refused" {
  plan = Plan {
    customers: [
      Customer { name: "Acme Corp", code_name: "APOLLO " },
      Customer { name: "Globex", aliases: ["Apollo"] },
    ],
    audiences: [legal, sales, bank],
  }

  with_plan(plan, () => {
    expect run_command(arguments, input: "Acme Corp,5\nApollo,7\n")
      == refused("in the plan, the code name of customer 1 is a name or an alias of customer 2")
  })
}
