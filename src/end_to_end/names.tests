// Which text is taken for a name: where it ends, and how it may be written.
import tasks
import server/scenarios { CommandResult, read_file, run_command, start_command }
import /src/main {
  Audience, Customer, Plan, acme, arguments, check_round_trip, digits_of, input_of, legal, sales,
  sample_plan, script, token_for, with_plan,
}

with scenarios

test "a name that's divided between reads is replaced" {
  with_plan(sample_plan, () => {
    relay = start_command(arguments)
    for (typed, sent) in [("by Ac", "by "), ("me", "by "), (" Corp.", "by {acme}.")] {
      relay.type_text(typed)
      _ = tasks.sleep(1s)
      expect input_of("first") == sent
    }

    relay.close_input()
    expect relay.wait_for_exit(1s) == 0
  })
}

const suffixed_plan = Plan {
  customers: [
    Customer { name: "Siemens AG", aliases: ["Siemens"] },
    Customer { name: "Acme Incorporated", aliases: ["Acme", "Acme Inc"] },
  ],
  audiences: [legal],
}

test "a name doesn't swallow the start of the next word" {
  (siemens, acme_inc) = (token_for("Siemens AG"), token_for("Acme Incorporated"))
  check_round_trip(
    suffixed_plan,
    input: "Siemens agrees to pay. Acme increased its order.\n",
    masked: "{siemens} agrees to pay. {acme_inc} increased its order.\n",
    views: ["Siemens AG agrees to pay. Acme Incorporated increased its order.\n"],
  )
}

test "the longer spelling still wins before a digit, a space or the end" {
  siemens = token_for("Siemens AG")
  check_round_trip(
    suffixed_plan,
    input: "SIEMENS AGREES. Siemens AG2024, Siemens\nAG and Acme Inc",
    masked: "{siemens} AGREES. {siemens}2024, {siemens}\n and {token_for("Acme Incorporated")}",
    views: ["Siemens AG AGREES. Siemens AG2024, Siemens AG\n and Acme Incorporated"],
  )
}

test "a name doesn't swallow the start of a word whose accent is a separate character" {
  plan = Plan {
    customers: [
      Customer { name: "Total SE", aliases: ["Total"] },
      Customer { name: "GE", whole_words: true },
    ],
    audiences: [legal],
  }

  check_round_trip(
    plan,
    input: "Total se\u{301}pare, en ge\u{301}ne\u{301}ral, le sie\u{300}ge.",
    masked: "{token_for("Total SE")} se\u{301}pare, en ge\u{301}ne\u{301}ral, le sie\u{300}ge.",
    views: ["Total SE se\u{301}pare, en ge\u{301}ne\u{301}ral, le sie\u{300}ge."],
  )
}

test "the start of a word doesn't turn one customer into another" {
  plan = Plan {
    customers: [Customer { name: "Acme" }, Customer { name: "Acme Bank" }],
    audiences: [Audience { ..sales, sees: ["Acme Bank"] }],
  }

  check_round_trip(
    plan,
    input: "Acme bankruptcy hits Acme Bank's loan.\n",
    masked: "{token_for("Acme")} bankruptcy hits {token_for("Acme Bank")}'s loan.\n",
    views: ["{token_for("Acme")} bankruptcy hits Acme Bank's loan.\n"],
  )
}

test "the longest spelling that ends with a word wins, whoever's it is" {
  plan = Plan {
    customers: [
      Customer { name: "Acme", aliases: ["Acme Bank Co"] },
      Customer { name: "Acme Bank" },
    ],
    audiences: [legal],
  }

  check_round_trip(
    plan,
    input: "Acme Bank contracts with Acme Bank Co.\n",
    masked: "{token_for("Acme Bank")} contracts with {token_for("Acme")}.\n",
    views: ["Acme Bank contracts with Acme.\n"],
  )
}

test "a name doesn't swallow the start of the next field or line" {
  plan = Plan { customers: [Customer { name: "Acme Corp", aliases: ["Acme"] }], audiences: [legal] }
  check_round_trip(
    plan,
    input: "1\tAcme\tCorporate\n2\tAcme\nCorporate\t3\n",
    masked: "1\t{acme}\tCorporate\n2\t{acme}\nCorporate\t3\n",
    views: ["1\tAcme Corp\tCorporate\n2\tAcme Corp\nCorporate\t3\n"],
  )
}

test "a name is still hidden when letters follow it" {
  plan = Plan {
    customers: [
      Customer { name: "Acme", aliases: ["AcmeCorp"] },
      Customer { name: "Morgan Stanley", aliases: ["Morgan"] },
      Customer { name: "東芝" },
      Customer { name: "東芝電機" },
    ],
    audiences: [legal],
  }

  morgan = token_for("Morgan Stanley")
  check_round_trip(
    plan,
    input: "acmecorpmail.com, Morgan Stanleys, 東芝電機Ltd\n",
    masked: "{token_for("Acme")}mail.com, {morgan} Stanleys, {token_for("東芝電機")}Ltd\n",
    views: ["Acmemail.com, Morgan Stanley Stanleys, 東芝電機Ltd\n"],
  )
}

test "a name in results or error output leaves the next word whole, even between reads" {
  with_plan(sample_plan, () => {
    script("first", [:stderr("Acme corp"), :sleep(1s), :stderr("ses\n")])
    script("second", [:stdout("Acme corp"), :sleep(1s), :stdout("orate")])
    script("sales-report", [:read_to_end, :stderr("Acme corp"), :sleep(1s), :stderr("us\n")])
    expect run_command(arguments) == CommandResult { stderr: "{acme} corpses\n" }
    expect input_of("sales-report") == "{acme} corporate"
    expect read_file("out/sales.err") == "{acme} corpses\n{acme} corpus\n"
  })
}

test "invisible characters don't count, in the plan or in the text" {
  plan = Plan {
    customers: [
      Customer { name: "Globex\u{200e}" },
      Customer { name: "Acme Corp" },
      Customer { name: "Intel", whole_words: true },
    ],
    audiences: [legal],
  }

  listed = token_for("Globex\u{200e}")
  words = "Its intel\u{ad}lectual and in\u{ad}tel\u{ad}lec\u{ad}tual property goes to"
  check_round_trip(
    plan,
    input: "\u{feff}Globex and Glo\u{ad}bex\u{200b} pay Ac\u{200b}me \u{200e} Corp.\n"
      + "{words} \u{200e}In\u{ad}tel\u{200e} today.\n",
    masked: "\u{feff}{listed} and {listed}\u{200b} pay {acme}.\n"
      + "{words} \u{200e}{token_for("Intel")}\u{200e} today.\n",
    views: [
      "\u{feff}Globex\u{200e} and Globex\u{200e}\u{200b} pay Acme Corp.\n"
        + "{words} \u{200e}Intel\u{200e} today.\n",
    ],
  )
}

test "any kind of hyphen or apostrophe matches, and a line may wrap after a hyphen" {
  plan = Plan {
    customers: [
      Customer { name: "Coca-Cola" },
      Customer { name: "Macy's" },
      Customer { name: "Rolls\u{2011}Royce" },
    ],
    audiences: [legal],
  }

  (cola, macys) = (token_for("Coca-Cola"), token_for("Macy's"))
  check_round_trip(
    plan,
    input: "Coca\u{2011}Cola, COCA–COLA and Coca-\n  Cola supply Macy‘s, Macy`s and Macy´s"
      + " — not Rolls- Royce. Coca-\nleaf\n",
    masked: "{cola}, {cola} and {cola}\n supply {macys}, {macys} and {macys}"
      + " — not {token_for("Rolls\u{2011}Royce")}. Coca-\nleaf\n",
    views: [
      "Coca-Cola, Coca-Cola and Coca-Cola\n supply Macy's, Macy's and Macy's"
        + " — not Rolls\u{2011}Royce. Coca-\nleaf\n",
    ],
  )
}

test "curly quotes, primes, small hyphens and full-width forms match their ASCII characters" {
  plan = Plan {
    customers: [
      Customer { name: `Toys "R" Us` },
      Customer { name: "Coca-Cola" },
      Customer { name: "O'Neil" },
      Customer { name: "ＮＴＴ", whole_words: true },
    ],
    records: "jsonl",
    audiences: [legal],
  }

  input = """
    \{"a":[\{"b":[\{"c":["Toys “R” Us, Toys „R\u{201f} Us, Toys «R» Us “ok”"]}]}]}
    ["Coca⁃Cola","Coca﹘Cola","Coca﹣Cola","ＣＯＣＡ－\\nｃｏｌａ"]
    ["O′Neil","O‛Neil","OʻNeil","O＇Neil","ntt","ＮＴＴｓ"]
    """
  for_legal = """
    \{"a":[\{"b":[\{"c":["Toys \\"R\\" Us, Toys \\"R\\" Us, Toys \\"R\\" Us “ok”"]}]}]}
    ["Coca-Cola","Coca-Cola","Coca-Cola","Coca-Cola\\n"]
    ["O'Neil","O'Neil","O'Neil","O'Neil","ＮＴＴ","ＮＴＴｓ"]
    """
  masked = for_legal
    .replace(`Toys \"R\" Us`, token_for(`Toys "R" Us`))
    .replace("Coca-Cola", token_for("Coca-Cola"))
    .replace("O'Neil", token_for("O'Neil"))
    .replace(`"ＮＴＴ"`, "\"{token_for("ＮＴＴ")}\"")
  check_round_trip(plan, input, masked, [for_legal])
}

test "a look-alike character is no part of a token, or of a table's syntax" {
  plan = Plan { customers: [Customer { name: "Acme Corp" }], records: "csv", audiences: [legal] }
  results = "“{acme}，x”,{acme.replace("S", "Ｓ")}\n"
  check_round_trip(
    plan,
    input: "\u{ff02}Acme，Corp\u{ff02},“Acme Corp”\n",
    masked: "\u{ff02}Acme，Corp\u{ff02},“{acme}”\n",
    views: [results.replace(acme, "Acme Corp")],
    results: results,
    listed: "results, line 1: damaged token {digits_of(acme)}\n",
  )
}

test "a name is hidden if its accents are missing, added or different" {
  plan = Plan {
    customers: [
      Customer { name: "Société Générale" },
      Customer { name: "Nestle", whole_words: true },
      Customer { name: "Total SE", aliases: ["Total"] },
    ],
    audiences: [legal],
  }

  (societe, nestle) = (token_for("Société Générale"), token_for("Nestle"))
  check_round_trip(
    plan,
    input: "SOCIETE GENERALE, Societè Générale, Nestlé, Nestle\u{301}, Nestle\u{301}s. Total sépare.\n",
    masked: "{societe}, {societe}, {nestle}, {nestle}, Nestle\u{301}s. {token_for("Total SE")} sépare.\n",
    views: [
      "Société Générale, Société Générale, Nestle, Nestle, Nestle\u{301}s. Total SE sépare.\n",
    ],
  )
}

test "only spellings that two customers share but for accents need their own" {
  plan = Plan {
    customers: [
      Customer { name: "Köhler", aliases: ["Bäckerei Süd"] },
      Customer { name: "Kohler" },
      Customer { name: "バンダイ" },
    ],
    audiences: [legal],
  }

  (koehler, kohler) = (token_for("Köhler"), token_for("Kohler"))
  check_round_trip(
    plan,
    input: "KO\u{308}HLER, kohler, Kóhler, Backerei Sud, バンダイ, ハンタイ\n",
    masked: "{koehler}, {kohler}, Kóhler, {koehler}, {token_for("バンダイ")}, ハンタイ\n",
    views: ["Köhler, Kohler, Kóhler, Köhler, バンダイ, ハンタイ\n"],
  )
}
