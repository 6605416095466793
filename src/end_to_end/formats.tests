// Tables and JSON lines: names in their values, and bad records.
import tasks
import server/scenarios { CommandResult, read_file, run_command, start_command }
import /src/main {
  Audience, Customer, Plan, acme, arguments, check_round_trip, globex, input_of, legal, sales,
  sample_plan, script, token_for, with_plan,
}

with scenarios

test "names are found in each field of CSV, and restored with its quotes" {
  plan = Plan {
    customers: [
      Customer { name: "Acme, Inc.", aliases: ["Acme"] },
      Customer { name: `Toys "R" Us`, aliases: ["TRU"] },
      Customer { name: "Delta" },
      Customer { name: "Delta Air" },
      Customer { name: "Air Products" },
    ],
    records: "csv",
    audiences: [legal, Audience { ..sales, sees: ["Delta"] }],
  }

  (acme_inc, toys) = (token_for("Acme, Inc."), token_for(`Toys "R" Us`))
  (delta_air, air_products) = (token_for("Delta Air"), token_for("Air Products"))
  input = """
    \u{feff}"customer",note\r
    "Toys ""R"" Us",sold to Delta\r
    Air Products,"a ""key"" account of Delta\r
    Air"\r
    ACME and TRU,
    """
  masked = """
    \u{feff}"customer",note\r
    "{toys}",sold to {token_for("Delta")}\r
    {air_products},"a ""key"" account of {delta_air}\r
    "\r
    {acme_inc} and {toys},
    """
  for_legal = """
    \u{feff}"customer",note\r
    "Toys ""R"" Us",sold to Delta\r
    Air Products,"a ""key"" account of Delta Air\r
    "\r
    "Acme, Inc. and Toys ""R"" Us",
    """
  for_sales = """
    \u{feff}"customer",note\r
    "{toys}",sold to Delta\r
    {air_products},"a ""key"" account of {delta_air}\r
    "\r
    {acme_inc} and {toys},
    """
  check_round_trip(plan, input, masked, [for_legal, for_sales])
}

test "names are found through JSON's escapes, and restored with them" {
  plan = Plan {
    customers: [
      Customer { name: "Nestlé" },
      Customer { name: "AT&T" },
      Customer { name: "Intel", whole_words: true },
      Customer { name: "Acme Corp" },
      Customer { name: "𠮷野家" },
      Customer { name: `Toys "R" Us` },
    ],
    records: "jsonl",
    audiences: [legal],
  }

  input = """
    \{"customer": "Nestl\\u00e9", "note": "caf\\u00E9 for AT\\u0026T\\nIntel"}

    \{"\\ud842\\udfb7\\u91ce\\u5bb6":["Acme\\nCorp","Acme","Corp", "intel\\u006cectual \\ud83d","toys \\"r\\" us\\/EU"]}\r

    """
  (nestle, att, intel) = (token_for("Nestlé"), token_for("AT&T"), token_for("Intel"))
  (yoshinoya, toys) = (token_for("𠮷野家"), token_for(`Toys "R" Us`))
  masked = """
    \{"customer": "{nestle}", "note": "caf\\u00E9 for {att}\\n{intel}"}

    \{"{yoshinoya}":["{acme}\\n","Acme","Corp", "intel\\u006cectual \\ud83d","{toys}\\/EU"]}\r

    """
  for_legal = """
    \{"customer": "Nestlé", "note": "caf\\u00E9 for AT&T\\nIntel"}

    \{"𠮷野家":["Acme Corp\\n","Acme","Corp", "intel\\u006cectual \\ud83d","Toys \\"R\\" Us\\/EU"]}\r

    """
  check_round_trip(plan, input, masked, [for_legal])
}

test "the results may be another kind of table" {
  plan = Plan {
    customers: [
      Customer { name: "Acme, Inc.", aliases: ["Acme"] },
      Customer { name: "Smith; Jones" },
      Customer { name: "Delta" },
      Customer { name: "Delta Air" },
      Customer { name: "Air Products" },
    ],
    records: "tsv",
    results: "csv-semicolon",
    audiences: [legal],
  }

  input = "Delta\tAir Products\n" + "Acme, Inc.\tSmith; Jones\n"
  (delta, air_products) = (token_for("Delta"), token_for("Air Products"))
  (acme_inc, smith) = (token_for("Acme, Inc."), token_for("Smith; Jones"))
  masked = "{delta}\t{air_products}\n{acme_inc}\t{smith}\n"
  results = "{delta};{air_products}\n{acme_inc};{smith}\n2 rows\n"
  for_legal = "Delta;Air Products\n" + `Acme, Inc.;"Smith; Jones"` + "\n" + "2 rows\n"
  check_round_trip(plan, input, masked, [for_legal], results)
}

test "JSON's numbers and keys are values, and its results may be text" {
  plan = Plan {
    customers: [
      Customer { name: `Toys "R" Us`, aliases: ["4711", "TRU Ltd"] },
      Customer { name: "True" },
    ],
    records: "jsonl",
    results: "text",
    audiences: [legal],
  }

  (toys, true_co) = (token_for(`Toys "R" Us`), token_for("True"))
  input = """
    \{"account":4711,"sum":-1.50e3,"live":true,"by":"true"}
    \{"4711":1,"TRU Ltd":2}
    4711
    """
  masked = """
    \{"account":"{toys}","sum":-1.50e3,"live":true,"by":"{true_co}"}
    \{"{toys}":1,"{toys}":2}
    "{toys}"
    """
  results = "      4 {toys}\n      1 {true_co}\n"
  for_legal = `      4 Toys "R" Us` + "\n" + "      1 True\n"
  check_round_trip(plan, input, masked, [for_legal], results)
}

test "a record is sent once it ends, wherever its escapes are divided" {
  with_plan(Plan { ..sample_plan, records: "jsonl" }, () => {
    relay = start_command(arguments)
    line = "\"{acme}\"\n"
    for (typed, sent) in [(`"\u00`, ""), (`41cme"`, ""), ("\n\"Globex\"", line[..])] {
      relay.type_text(typed)
      _ = tasks.sleep(1s)
      expect input_of("first") == sent
    }

    relay.close_input()
    expect relay.wait_for_exit(1s) == 0 and input_of("first") == "{line}\"{globex}\""
  })
}

test "a bad record in the input stops the run, and no command sees its input end" {
  (good, bad, message) = each(
    (
      "customer,note\nInitech,\"two\nlines\"\n",
      "Acme, Inc.,renews\nGlobex,ends\n",
      "line 4: the record has more or fewer fields than the first",
    ),
    (
      "customer,note\n\n",
      "Globex,\"bought by\nAcme, In",
      "line 3: the record has a misplaced quote or CR",
    ),
  )
  with_plan(Plan { ..sample_plan, records: "csv" }, () => {
    script("first", [:read_to_end, :stderr("complete")])
    expect simulate(only: [], () => run_command(arguments, input: good + bad))
      == CommandResult { exit_code: 1, stderr: "standins: input, {message}\n" }
    expect input_of("first") == good and read_file("out/legal.out") is none
  })
}

test "a bad record stops the run while the input is still open" {
  with_plan(Plan { ..sample_plan, records: "tsv" }, () => {
    relay = start_command(arguments)
    relay.type_text("a 12\" pipe\n")
    expect relay.wait_for_exit(5s) == 1 and input_of("first") == ""
  })
}

test "a bad record in the results stops the run, and no report sees its input end" {
  with_plan(Plan { ..sample_plan, records: "jsonl" }, () => {
    bad = `{"STANDIN":1,}` + each("", "\n\"STANDIN_2\"\n")
    script("second", [:stdout("[\"{acme}\", \"STANDIN_1\"]\n{bad}")])
    script("legal-report", [:read_to_end, :stdout("complete")])
    expect simulate(only: [], () => run_command(arguments)) == CommandResult {
      exit_code: 1,
      stdout: "results, line 1: damaged token STANDIN_1\n",
      stderr: "standins: results, line 2: the record isn't valid JSON\n",
    }

    expect input_of("legal-report") == "[\"Acme Corp\", \"STANDIN_1\"]\n"
    expect read_file("out/legal.partial") == "" and read_file("out/legal.out") is none
  })
}

test "a report that has already ended isn't saved after a bad record" {
  with_plan(Plan { ..sample_plan, results: "csv" }, () => {
    script("second", [:stdout("a\n"), :sleep(1s), :stdout("\"b")])
    script("legal-report", [:stdout("done")])
    expect run_command(arguments).exit_code == 1 and read_file("out/legal.out") is none
  })
}

test "a command that fails in the middle of a record is blamed, and its errors are text" {
  with_plan(Plan { ..sample_plan, records: "csv" }, () => {
    script("second", [:stdout("a\nb,{each("", `"`)}Glob"), :stderr("\"Acme\n")], code: 4)
    result = run_command(arguments)
    expect result.exit_code == 1 and input_of("sales-report") == "a\n"
    expect result.stderr.lines().sorted() == ["\"{acme}", "standins: analysis 2 exited with 4"]
  })
}

test "whatever fails, no escaped name leaks and a saved report has had every record" {
  with_plan(Plan { ..sample_plan, records: "jsonl" }, () => {
    lines = "\"\\u0041cme\"\n\"{globex}\""
    script("second", [:read_to_end, :stdout(lines[..4]), :sleep(1s), :stdout(lines[4..])])
    result = simulate(() => run_command(arguments, input: lines))

    for at, words in Exec.calls {
      expect words.has("legal-report") or not Exec.stdin_of(at).contains("cme")
    }

    if result.exit_code == 0 { expect read_file("out/sales.out") is not none }
    if read_file("out/sales.out") is not none {
      expect input_of("sales-report") == "\"{acme}\"\n\"Globex\""
    }
  })
}
