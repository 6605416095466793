// The helpers that run the real main on a simulated machine, and the tests of a run that goes well.
// Every other subject has its own file in end_to_end/.
import codec
import exec { Script, ScriptStep }
import file_details
import io
import json { Json }
import sim
import tasks
import server/scenarios { CommandResult, read_file, run_command, start_command, write_file }
import ./tokens

with scenarios

pub const key = "0123456789abcdef"

// A plan as it's written in its file, which leaves out any field that's none.
pub data Plan {
  customers: List<Customer>,
  records: Text? = none,
  results: Text? = none,
  analysis: List<Text> = ["first"],
  audiences: List<Audience>,
}

pub data Customer {
  name: Text,
  aliases: List<Text>? = none,
  whole_words: Bool? = none,
  code_name: Text? = none,
}

pub data Audience { name: Text, report: Text, sees: List<Text>? = none, sees_all: Bool? = none }

Plan is Json

pub const legal = Audience { name: "legal", report: "legal-report", sees_all: true }
pub const sales = Audience { name: "sales", report: "sales-report", sees: ["Globex"] }
pub const bank = Audience { name: "bank", report: "bank-report" }

pub const sample_plan = Plan {
  customers: [Customer { name: "Acme Corp", aliases: ["Acme"] }, Customer { name: "Globex" }],
  analysis: ["first", "second"],
  audiences: [legal, sales],
}

pub const arguments = "--plan plan.json --key key --out out"

// src/tokens.tests has the digits that these come to.
pub fn token_for(name: Str) -> Text { tokens.for_name(key.bytes, name) }

pub const acme = token_for("Acme Corp")
pub const globex = token_for("Globex")

pub fn digits_of(token: Str) -> Text { token[8..26] }

pub fn script(command: Str, steps: [ScriptStep], code: Int = 0) {
  Exec.register("/bin/sh", Script { steps, code }, [command])
}

pub fn write_plan(path: Str, plan: Plan) { write_file(path, json.encode(plan)) }

// Each command reads all of its input and prints nothing, until a test gives it another script.
pub fn with_plan(plan: Plan, scene: fn()) {
  scenarios.run(main, autostart: false, files: [("key", key)], () => {
    write_plan("plan.json", plan)
    Exec.register("/bin/sh", Script { steps: [:read_to_end] })
    scene()
  })
}

// What a command was sent, the first time that it was run.
pub fn input_of(command: Str) -> Text {
  Exec.stdin_of(Exec.calls.find_where(words => words.has(command)) else panic("it wasn't run"))
}

pub fn refused(message: Str) -> CommandResult {
  CommandResult { exit_code: 2, stderr: "standins: {message}\n" }
}

// Runs a plan that has one analysis command. That has to get `masked`, and prints `results`, or
// else what it got. `views` are what the audiences' reports have to get, in the plan's order.
pub fn check_round_trip(
  plan: Plan,
  input: Str,
  masked: Str,
  views: [Text],
  results: Str? = none,
  listed: Str = "",
) {
  require plan.analysis.size == 1, views.size == plan.audiences.size

  with_plan(plan, () => {
    script(plan.analysis[0], [:read_to_end, :stdout(results else masked)])
    expect run_command(arguments, input: input)
      == CommandResult { exit_code: if listed.is_empty() { 0 } else { 3 }, stdout: listed }
    expect input_of(plan.analysis[0]) == masked
    for at, audience in plan.audiences {
      expect input_of(audience.report) == views[at]
      expect read_file("out/{audience.name}.out") is not none
    }
  })
}

test "the input goes through the chain with tokens for names" {
  with_plan(sample_plan, () => {
    script("first", [:read_to_end, :stdout("one")])
    script("second", [:read_to_end, :stdout("two")])
    expect run_command(arguments, input: "by Acme") == CommandResult {}
    expect input_of("first") == "by {acme}" and input_of("second") == "one"
    expect input_of("legal-report") == "two"
  })
}

test "an alias that's only invisible characters and whitespace is refused" {
  var plan = sample_plan
  plan.customers[0].aliases = ["\u{200b} \u{ad}"]
  with_plan(plan, () => {
    expect run_command(arguments) == refused("in the plan, customer 1 has a blank name or alias")
  })
}

test "each report gets the names that its audience may see, even from divided tokens" {
  with_plan(sample_plan, () => {
    script("second", [:stdout(acme[..12]), :sleep(1s), :stdout("{acme[12..]}, {globex}")])
    script("sales-report", [:read_to_end, :stdout("2 customers")])
    expect run_command(arguments) == CommandResult {}
    expect input_of("legal-report") == "Acme Corp, Globex"
    expect input_of("sales-report") == "{acme}, Globex"
    expect read_file("out/sales.out") == "2 customers" and read_file("out/sales.partial") is none
  })
}

test "a report gets the end of results that stop partway through a longer name" {
  plan = Plan {
    ..sample_plan,
    customers: [Customer { name: "Acme", aliases: ["Acme"] }, Customer { name: "Acme Bank" }],
    audiences: [legal, Audience { ..sales, sees: ["Acme Bank"] }],
  }

  with_plan(plan, () => {
    script("second", [:stdout("Owed by Acme Ban")])
    expect run_command(arguments) == CommandResult {}
    expect input_of("sales-report") == "Owed by {token_for("Acme")} Ban"
  })
}

test "every reader gets all of the output, wherever it's divided and wherever it ends" {
  // Legal may see every name, so its text is the same. Sales may see all but Acme.
  text = "Acme Corp,\nGlobex\u{200b}\u{200b}Acme\n Co é."
  end = each(1..=text.size)
  written = text.bytes[..end].trim_partial_char().utf8_lossy()
  first = written.first_bytes(each(1, end / 2, end - 1).clamp(1, end))
  with_plan(sample_plan, () => {
    var steps: List<ScriptStep> = [:stdout(first), :stderr(first), :sleep(1s)]
    if first != written {
      steps.append([:stdout(written[first.size..]), :stderr(written[first.size..])])
    }

    script("second", steps)
    result = run_command(arguments)
    for_sales = written.replace("Acme Corp", acme).replace("Acme", acme)
    expect result.exit_code == 0 and read_file("out/sales.out") is not none
    expect input_of("legal-report") == written and input_of("sales-report") == for_sales
    expect read_file("out/legal.err") == written.trim_suffix("\n") + "\n"
    expect read_file("out/sales.err") == for_sales.trim_suffix("\n") + "\n"
    expect result.stderr == for_sales.replace("Globex", globex).trim_suffix("\n") + "\n"
  })
}

test "a report that the disk cuts short isn't published" {
  with_plan(sample_plan, () => {
    script("sales-report", [:read_to_end, :stdout("the whole report")])
    result = simulate(replay: "cut_short(file_write, 1)", () => run_command(arguments))
    expect result.exit_code == 1 and result.stderr.contains("can't save the report for sales")
    expect read_file("out/sales.out") is none
  })
}

test "a run removes its audiences' earlier files, and no others" {
  with_plan(sample_plan, () => {
    for name in ["sales.out", "sales.partial", "sales.err", "bank.err"] {
      write_file("out/{name}", "Acme, from an earlier run\n")
    }

    script("sales-report", [], code: 1)
    expect run_command(arguments).exit_code == 1
    expect read_file("out/sales.out") is none and read_file("out/sales.err") is none
    expect read_file("out/sales.partial") == ""
    expect read_file("out/bank.err") == "Acme, from an earlier run\n"
  })
}

test "two runs can't share an output folder, and a report can't replace the plan or the key" {
  with_plan(sample_plan, () => {
    write_file("legal.out", key)
    expect run_command("--plan plan.json --key legal.out --out .")
      == refused("a report would replace the plan or the key")

    write_plan("sales.err", sample_plan)
    expect run_command("--plan sales.err --key key --out .")
      == refused("a report would replace the plan or the key")

    first = start_command(arguments)
    _ = tasks.sleep(1s)
    expect run_command(arguments) == refused("another run is using the output folder")
    first.close_input()
    expect first.wait_for_exit(1s) == 0
  })
}

test "the run ends with the analysis, even if the input is still open" {
  with_plan(sample_plan, () => {
    script("first", [:sleep(1s)])
    expect start_command(arguments).wait_for_exit(2s) == 0
  })
}

test "a bad plan or key is refused without naming anybody" {
  with_plan(sample_plan, () => {
    expect run_command("--plan Acme.json --key key --out out")
      == refused("can't read the plan: no such file or folder")
    var plan = sample_plan
    plan.customers[1].name = "ACME"
    write_plan("plan.json", plan)
    expect run_command(arguments)
      == refused("in the plan, customers 1 and 2 share a name or an alias")
    write_file("key", "short\n")
    expect run_command(arguments) == refused("the key has fewer than 16 bytes")
  })
}

test "a new key has 32 random bytes" {
  with_plan(sample_plan, () => {
    keys = List.filled_by(4, n => {
      expect run_command("--plan plan.json --key new{n} --out out").exit_code == 0
      saved = read_file("new{n}") else panic("the key was saved")
      codec.from_hex(saved.trim()) else panic("the key is in hex")
    })

    expect keys.all(new_key => new_key.size == 32)
    for at in 0..32 { expect keys.any(new_key => new_key[at] != keys[0][at]) }
  })
}

test "runs that start together without a key agree on a new one" {
  with_plan(sample_plan, () => {
    results = simulate(only: [], () => {
      tasks.map_index(3, n => run_command("--plan plan.json --key new --out out{n}", input: "Acme"))
    })

    new_key = read_file("new") else panic("the key was saved")
    token = tokens.for_name(new_key.trim().bytes, "Acme Corp")
    expect results.all(result => result.exit_code == 0)
    expect List.filled_by(Exec.calls.size, n => Exec.stdin_of(n)).count(sent => sent == token) == 3
    expect results.count(result => result.stderr.contains("made a new key")) == 1
  })
}

test "a run whose folder is moved finishes there, and leaves the next run's files alone" {
  with_plan(sample_plan, () => {
    script("first", [:read_to_end, :stderr("saw {acme}\n")])
    script("legal-report", [:read_to_end, :stdout("the first report")])
    first = start_command(arguments)
    _ = tasks.sleep(1s)
    io.rename("out", "old")

    var next_plan = sample_plan
    next_plan.analysis[0] = "next"
    next_plan.audiences[0].report = "half"
    write_plan("next.json", next_plan)
    script("next", [:read_to_end], code: 1)
    script("half", [:stdout("half a report"), :read_to_end])
    next = start_command("--plan next.json --key key --out out")
    _ = tasks.sleep(1s)

    first.close_input()
    expect first.wait_for_exit(1s) == 0
    next.close_input()
    expect next.wait_for_exit(5s) == 1
    expect read_file("out/legal.out") is none and read_file("out/legal.err") is none
    expect read_file("old/legal.out") == "the first report"
    expect read_file("old/legal.err") == "saw Acme Corp\n"
  })
}

// Puts someone else's file at `path`. It's also named "theirs", wherever that path goes later.
fn plant(path: Path) {
  io.remove(path)
  file_details.make_hard_link("theirs", path)
}

test "whenever others change the folder, a run writes to and saves only its own files" {
  (operation, is_moved) = (each(1..=150), each(false, true))
  with_plan(sample_plan, () => {
    script("first", [:stderr("saw {acme}\n"), :sleep(1s), :stderr("done\n")])
    script("legal-report", [:read_to_end, :stdout("ours")])
    write_file("theirs", "theirs")
    io.make_folders("out")
    (result, change) = sim.pause_at_file_operation(
      operation,
      1m,
      () => run_command(arguments),
      _ => {
        if is_moved {
          io.rename("out", "old")
          io.make_folders("out")
          plant("out/legal.partial")
        }

        plant("out/legal.err")
      },
    )

    if operation == 150 { expect change is none }  // So no operation was left out.
    saved = ["old", "out"].filter_map(folder => read_file("{folder}/legal.out"))
    expect read_file("theirs") == "theirs"
    expect saved == ["ours"] or (saved.is_empty() and result.exit_code == 1 and not is_moved)
  })
}

test "a report isn't saved if someone else's file has taken its place" {
  with_plan(sample_plan, () => {
    relay = start_command(arguments)
    _ = tasks.sleep(1s)
    write_file("theirs", "theirs")
    plant("out/legal.partial")
    relay.close_input()
    expect relay.wait_for_exit(5s) == 1 and read_file("out/legal.out") is none
  })
}
