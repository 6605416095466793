// The helpers that run the real main on a simulated machine, and the tests of a run that goes well.
// Every other subject has its own file in end_to_end/.
import exec { Script, ScriptStep }
import json { Json }
import tasks
import server/scenarios { CommandResult, read_file, run_command, start_command, write_file }
import ./tokens

with scenarios

pub const key = "0123456789abcdef"

// A plan as it's written in its file, which leaves out any field that's none.
pub data Plan {
  customers: List<Customer>,
  records: Text? = none,
  results: Text? = none,
  analysis: List<Text> = ["first"],
  audiences: List<Audience>,
}

pub data Customer {
  name: Text,
  aliases: List<Text>? = none,
  whole_words: Bool? = none,
  code_name: Text? = none,
}

pub data Audience { name: Text, report: Text, sees: List<Text>? = none, sees_all: Bool? = none }

Plan is Json

pub const legal = Audience { name: "legal", report: "legal-report", sees_all: true }
pub const sales = Audience { name: "sales", report: "sales-report", sees: ["Globex"] }
pub const bank = Audience { name: "bank", report: "bank-report" }

pub const sample_plan = Plan {
  customers: [Customer { name: "Acme Corp", aliases: ["Acme"] }, Customer { name: "Globex" }],
  analysis: ["first", "second"],
  audiences: [legal, sales],
}

pub const arguments = "--plan plan.json --key key --out out"

// src/tokens.tests has the digits that these come to.
pub fn token_for(name: Str) -> Text { tokens.for_name(key.bytes, name) }

pub const acme = token_for("Acme Corp")
pub const globex = token_for("Globex")

pub fn digits_of(token: Str) -> Text { token[8..26] }

pub fn script(command: Str, steps: [ScriptStep], code: Int = 0) {
  Exec.register("/bin/sh", Script { steps, code }, [command])
}

pub fn write_plan(path: Str, plan: Plan) { write_file(path, json.encode(plan)) }

// Each command reads all of its input and prints nothing, until a test gives it another script.
pub fn with_plan(plan: Plan, scene: fn()) {
  scenarios.run(main, autostart: false, files: [("key", key)], () => {
    write_plan("plan.json", plan)
    Exec.register("/bin/sh", Script { steps: [:read_to_end] })
    scene()
  })
}

// What a command was sent, the first time that it was run.
pub fn input_of(command: Str) -> Text {
  Exec.stdin_of(Exec.calls.find_where(words => words.has(command)) else panic("it wasn't run"))
}

pub fn refused(message: Str) -> CommandResult {
  CommandResult { exit_code: 2, stderr: "standins: {message}\n" }
}

// Runs a plan that has one analysis command. That has to get `masked`, and prints `results`, or
// else what it got. `views` are what the audiences' reports have to get, in the plan's order.
pub fn check_round_trip(
  plan: Plan,
  input: Str,
  masked: Str,
  views: [Text],
  results: Str? = none,
  listed: Str = "",
) {
  require plan.analysis.size == 1, views.size == plan.audiences.size

  with_plan(plan, () => {
    script(plan.analysis[0], [:read_to_end, :stdout(results else masked)])
    expect run_command(arguments, input: input)
      == CommandResult { exit_code: if listed.is_empty() { 0 } else { 3 }, stdout: listed }
    expect input_of(plan.analysis[0]) == masked
    for at, audience in plan.audiences {
      expect input_of(audience.report) == views[at]
      expect read_file("out/{audience.name}.out") is not none
    }
  })
}

test "the input goes through the chain with tokens for names" {
  with_plan(sample_plan, () => {
    script("first", [:read_to_end, :stdout("one")])
    script("second", [:read_to_end, :stdout("two")])
    expect run_command(arguments, input: "by Acme") == CommandResult {}
    expect input_of("first") == "by {acme}" and input_of("second") == "one"
    expect input_of("legal-report") == "two"
  })
}

test "each report gets the names that its audience may see, even from divided tokens" {
  with_plan(sample_plan, () => {
    script("second", [:stdout(acme[..12]), :sleep(1s), :stdout("{acme[12..]}, {globex}")])
    script("sales-report", [:read_to_end, :stdout("2 customers")])
    expect run_command(arguments) == CommandResult {}
    expect input_of("legal-report") == "Acme Corp, Globex"
    expect input_of("sales-report") == "{acme}, Globex"
    expect read_file("out/sales.out") == "2 customers" and read_file("out/sales.partial") is none
  })
}

test "a report gets the end of results that stop partway through a longer name" {
  plan = Plan {
    ..sample_plan,
    customers: [Customer { name: "Acme", aliases: ["Acme"] }, Customer { name: "Acme Bank" }],
    audiences: [legal, Audience { ..sales, sees: ["Acme Bank"] }],
  }

  with_plan(plan, () => {
    script("second", [:stdout("Owed by Acme Ban")])
    expect run_command(arguments) == CommandResult {}
    expect input_of("sales-report") == "Owed by {token_for("Acme")} Ban"
  })
}

test "every reader gets all of the output, wherever it's divided and wherever it ends" {
  // Legal may see every name, so its text is the same. Sales may see all but Acme.
  text = "Acme Corp,\nGlobex\u{200b}\u{200b}Acme\n Co é."
  end = each(1..=text.size)
  written = text.bytes[..end].trim_partial_char().utf8_lossy()
  first = written.first_bytes(each(1, end / 2, end - 1).clamp(1, end))
  with_plan(sample_plan, () => {
    var steps: List<ScriptStep> = [:stdout(first), :stderr(first), :sleep(1s)]
    if first != written {
      steps.append([:stdout(written[first.size..]), :stderr(written[first.size..])])
    }

    script("second", steps)
    result = run_command(arguments)
    for_sales = written.replace("Acme Corp", acme).replace("Acme", acme)
    expect result.exit_code == 0 and read_file("out/sales.out") is not none
    expect input_of("legal-report") == written and input_of("sales-report") == for_sales
    expect read_file("out/legal.err") == written.trim_suffix("\n") + "\n"
    expect read_file("out/sales.err") == for_sales.trim_suffix("\n") + "\n"
    expect result.stderr == for_sales.replace("Globex", globex).trim_suffix("\n") + "\n"
  })
}

test "the run ends with the analysis, even if the input is still open" {
  with_plan(sample_plan, () => {
    script("first", [:sleep(1s)])
    expect start_command(arguments).wait_for_exit(2s) == 0
  })
}
