// Which tokens are listed as damaged or unknown, and which names are found within them.
import exec { ScriptStep }
import server/scenarios { CommandResult, read_file, run_command }
import /src/main {
  Audience, Customer, Plan, acme, arguments, bank, check_round_trip, digits_of, globex, input_of,
  legal, sales, sample_plan, script, token_for, with_plan,
}

with scenarios

test "damaged and invented tokens are listed, and reach the reports as they are" {
  with_plan(sample_plan, () => {
    invented = "STANDIN_123456789012345678_"
    script("second", [:stdout("{acme} {invented}\n{acme[..26]}")])
    listed =
      "results, line 1: unknown token {invented}\nresults, line 2: damaged token {acme[..26]}\n"
    expect run_command(arguments) == CommandResult { exit_code: 3, stdout: listed }
    expect input_of("legal-report") == "Acme Corp {invented}\n{acme[..26]}"
    expect read_file("out/legal.out") is not none
  })
}

test "a token that's cut down to its marker word is listed" {
  token = token_for("Acme")
  var plan = sample_plan
  plan.customers[0].name = "Acme"
  with_plan(plan, () => {
    lines = [
      "2 STANDIN",
      "NOTWITHSTANDING standins outstandin STANDIN7",
      "{token} (standin)",
      "STANDIN{digits_of(token)}",
      "{token[..12]}\u{ad}{token[12..]}",
      "STANDIN",
    ]

    listed = """
      results, line 1: damaged token STANDIN
      results, line 3: damaged token standin
      results, line 4: damaged token {digits_of(token)}
      results, line 5: damaged token {token[..12]}
      results, line 6: damaged token STANDIN

      """
    script("second", [:stdout(lines.join("\n"))])
    expect run_command(arguments) == CommandResult { exit_code: 3, stdout: listed }
    expect input_of("sales-report") == lines.join("\n")
  })
}

test "a token with invisible characters in both its marker and its digits is listed" {
  with_plan(sample_plan, () => {
    damaged = "{acme[..4]}\u{ad}{acme[4..12]}\u{ad}{acme[12..]}\n"
    script("second", [:stdout(damaged)])
    listed = "results, line 1: damaged token {digits_of(acme)}\n"
    expect run_command(arguments) == CommandResult { exit_code: 3, stdout: listed }
    expect input_of("legal-report") == damaged
  })
}

test "tokens in JSON results are decoded, and listed by their written lines" {
  plan = Plan {
    customers: [Customer { name: "Nestlé" }],
    results: "jsonl",
    audiences: [legal, Audience { ..bank, sees: [] }],
  }

  nestle = token_for("Nestlé")
  input = "Nestle\n"
  masked = "{nestle}\n"
  results = """
    \{"a":"one\\ntwo","b":"STANDIN\\u005f{digits_of(nestle)}\\u005f"}
    ["Nestl\\u00e9","x\\nSTANDIN"]
    "STANDIN\\u005f000000000000000000_"

    """
  for_legal = """
    \{"a":"one\\ntwo","b":"Nestlé"}
    ["Nestl\\u00e9","x\\nSTANDIN"]
    "STANDIN\\u005f000000000000000000_"

    """
  for_bank = """
    \{"a":"one\\ntwo","b":"STANDIN\\u005f{digits_of(nestle)}\\u005f"}
    ["{nestle}","x\\nSTANDIN"]
    "STANDIN\\u005f000000000000000000_"

    """
  listed = "results, line 2: damaged token STANDIN\n"
    + "results, line 3: unknown token STANDIN_000000000000000000_\n"
  check_round_trip(plan, input, masked, [for_legal, for_bank], results, listed)
}

test "bad tokens are found in each field on its own, and a field's lines are counted" {
  with_plan(Plan { ..sample_plan, results: "csv" }, () => {
    digits = digits_of(acme)
    script("second", [:stdout("\n\"a\nSTANDIN_1\r\n\"\"\",STANDIN,x\n{digits}")])
    listed = """
      results, line 3: damaged token STANDIN_1
      results, line 4: damaged token STANDIN
      results, line 5: damaged token {digits}

      """
    expect run_command(arguments) == CommandResult { exit_code: 3, stdout: listed }
  })
}

test "a damaged token in error output is listed, and isn't restored" {
  with_plan(sample_plan, () => {
    damaged = acme.lower_ascii()
    script("second", [:stderr("skipped {damaged}\n")])
    expect run_command(arguments) == CommandResult {
      exit_code: 3,
      stdout: "errors of analysis 2, line 1: damaged token {damaged}\n",
      stderr: "skipped {damaged}\n",
    }

    expect read_file("out/legal.err") == "skipped {damaged}\n"
  })
}

test "a bad token in error output is listed by its own command's lines" {
  with_plan(sample_plan, () => {
    (masked, damaged) = ("no date for\n{acme}\n", acme.lower_ascii())
    script("first", [:read_to_end, :stdout(masked)])
    script("second", [:read_to_end, :stderr(masked.lower_ascii())])
    expect run_command(arguments, input: "no date for\nAcme\n") == CommandResult {
      exit_code: 3,
      stdout: "errors of analysis 2, line 2: damaged token {damaged}\n",
      stderr: "no date for\n{damaged}\n",
    }
  })
}

test "a bad token at the very end of error output is listed" {
  with_plan(sample_plan, () => {
    damaged = acme[..12]
    script("first", [:stderr("ok\n{damaged}")])
    expect run_command(arguments) == CommandResult {
      exit_code: 3,
      stdout: "errors of analysis 1, line 2: damaged token {damaged}\n",
      stderr: "ok\n{damaged}\n",
    }
  })
}

test "the list of bad tokens hides a name in what it shows" {
  var plan = sample_plan
  plan.customers[0].aliases = ["4711"]
  with_plan(plan, () => {
    script("second", [:stdout("STANDIN_4711 STANDIN_Globex")])
    listed = "results, line 1: damaged token STANDIN_{acme}\n"
      + "results, line 1: damaged token STANDIN_??????\n"
    expect run_command(arguments) == CommandResult { exit_code: 3, stdout: listed }
  })
}

test "the list of bad tokens hides a name in an unknown token" {
  var plan = sample_plan
  plan.customers[0] = Customer { name: "Acme", aliases: ["4711"] }
  with_plan(plan, () => {
    script("second", [:stdout("STANDIN_000000000000004711_\n")])
    shown = "STANDIN_00000000000000{token_for("Acme")}_\n"
    expect run_command(arguments)
      == CommandResult { exit_code: 3, stdout: "results, line 1: unknown token {shown}" }
    expect input_of("sales-report") == shown
  })
}

test "a bad token hides the names in it, except in its marker word or a customer's digits" {
  digits = digits_of(globex)
  (bad, is_hidden) = each(
    ("STANDIN_{digits.first_bytes(17)}x", true),
    ("STANDIN_{"7".repeat(9)}{digits[..9]}_", true),
    ("standin_{digits}_", false),
    ("{digits}", false),
    ("Standin", false),
    ("STAN\u{ad}DIN_{digits[..9]}\u{ad}{digits[9..]}_", false),
  )
  var plan = sample_plan
  plan.customers[0].aliases = ["Tandi", digits[2..7]]
  with_plan(plan, () => {
    script("second", [each(ScriptStep.stdout("{bad}\n"), :stderr("{bad}\n"))])
    result = run_command(arguments)
    expect result.exit_code == 3 and result.stdout.count(acme) == if is_hidden { 1 } else { 0 }
    expect result.stdout.contains(digits[2..7]) == (not is_hidden and bad != "Standin")

    shown: Text = if is_hidden { bad.replace(digits[2..7], acme) } else { bad }
    expect input_of("sales-report") + result.stderr == "{shown}\n"
  })
}

// An alias that's among the digits of Acme's token.
const account = "561398"

test "no name is found in a bad token's marker word or a customer's digits, except in the input" {
  plan = Plan {
    customers: [
      Customer { name: "Acme Corp" },
      Customer { name: "Stan" },
      Customer { name: "Globex", whole_words: true, aliases: [account], code_name: "Project Owl" },
    ],
    audiences: [legal, sales, bank],
  }

  with_plan(plan, () => {
    (damaged, stan) = (acme.lower_ascii(), token_for("Stan"))
    printed = "{damaged} renews\nSTANDIN and Stan, account {account}\n"
    script("first", [:read_to_end, :stdout(printed), :sleep(1s), :stderr(printed)])
    listed = ["results", "errors of analysis 1"].map(
      source => "{source}, line 1: damaged token {damaged}\n{source}, line 2: damaged token STANDIN\n"
    )
    shown = "{damaged} renews\nSTANDIN and {stan}, account "
    expect run_command(arguments, input: "standin {account}\n")
      == CommandResult { exit_code: 3, stdout: listed.join(""), stderr: "{shown}{globex}\n" }
    expect input_of("first") == "{stan}din {globex}\n"
    expect input_of("bank-report") == "{shown}Project Owl\n"
    expect read_file("out/bank.err") == "{shown}Project Owl\n"
  })
}

test "a token that has lost its underscores or gained invisible characters has no name in it" {
  plan = Plan {
    customers: [Customer { name: "Acme Corp" }, Customer { name: "Stan", aliases: [account] }],
    audiences: [bank, legal],
  }

  (digits, stan) = (digits_of(acme), token_for("Stan"))
  damaged = "standin{digits}\nSTAN\u{ad}DIN_{digits[..4]}\u{ad}{digits[4..]}_\n"
  results = "{damaged}standing {account}\n"
  check_round_trip(
    plan,
    input: "",
    masked: "",
    views: ["{damaged}{stan}ding {stan}\n", results],
    results: results,
    listed: "results, line 1: damaged token {digits}\nresults, line 2: damaged token {digits}\n",
  )
}

test "a customer that's called Standin is only hidden in the input, and never within a token" {
  plan = Plan {
    customers: [
      Customer { name: "Standin" },
      Customer { name: "Big Standin" },
      Customer { name: "Globex" },
    ],
    audiences: [bank, legal],
  }

  masked = "{token_for("Standin")} pays\nBig {globex} and {token_for("Big Standin")}\n"
  results = "{masked}Standin owes\n"
  check_round_trip(
    plan,
    input: "Standin pays\nBig {globex} and Big Standin\n",
    masked: masked,
    views: [results, "Standin pays\nBig Globex and Big Standin\nStandin owes\n"],
    results: results,
    listed: "results, line 3: damaged token Standin\n",
  )
}

test "a bad token in a record of results keeps its marker word and its digits" {
  plan = Plan {
    customers: [Customer { name: "Acme Corp" }, Customer { name: "Stan", aliases: [account] }],
    records: "jsonl",
    audiences: [bank],
  }

  results = "[\"\\u0073tandin_{acme[8..]}\", {digits_of(acme)}, {account}]\n"
  check_round_trip(
    plan,
    input: "\"standin\"",
    masked: "\"{token_for("Stan")}din\"",
    views: [results.replace(" {account}]", " \"{token_for("Stan")}\"]")],
    results: results,
    listed: "results, line 1: damaged token {acme.lower_ascii()}\n"
      + "results, line 1: damaged token {digits_of(acme)}\n",
  )
}

type Start = Int where 0 <= it < 18
type Length = Int where 1 <= it <= 18

test "whatever part of a token is a name, a damaged one reaches every reader as it is" (
  start: Start,
  length: Length,
  cut: Start,
) {
  (word, digits) = ("STANDIN", digits_of(acme))
  forms = [
    acme.lower_ascii(),
    acme[7..],
    acme[..26],
    acme.replace("_", " "),
    acme.replace("_", ""),
    "{acme[..cut + 1]}\u{200b}{acme[cut + 1..]}",
  ]

  var plan = sample_plan
  plan.customers[0].aliases = [
    word[start % 7..].first_bytes(length),
    digits[start..].first_bytes(length),
  ]
  with_plan(plan, () => {
    printed = forms.map(form => "{form}\n").join("")
    (first, rest) = (printed[..cut + 1], printed[cut + 1..])
    script("second", [:stdout(first), :stderr(first), :sleep(1s), :stdout(rest), :stderr(rest)])
    result = run_command(arguments)
    expect result.exit_code == 3 and result.stderr == printed
    expect input_of("sales-report") == printed and read_file("out/sales.err") == printed
    expect result.stdout.lines()[0].ends_with("damaged token {forms[0]}")
  })
}
