// The helpers that run the real main on a simulated machine, and the tests of a run that goes well.
// Every other subject has its own file in end_to_end/.
import codec
import exec { Script, ScriptStep }
import file_details
import io
import json { Json }
import sim
import tasks
import server/scenarios { CommandResult, read_file, run_command, start_command, write_file }
import ./tokens

with scenarios

pub const key = "0123456789abcdef"

// A plan as it's written in its file, which leaves out any field that's none.
pub data Plan {
  customers: List<Customer>,
  records: Text? = none,
  results: Text? = none,
  analysis: List<Text> = ["first"],
  audiences: List<Audience>,
}

pub data Customer {
  name: Text,
  aliases: List<Text>? = none,
  whole_words: Bool? = none,
  code_name: Text? = none,
}

pub data Audience { name: Text, report: Text, sees: List<Text>? = none, sees_all: Bool? = none }

Plan is Json

pub const legal = Audience { name: "legal", report: "legal-report", sees_all: true }
pub const sales = Audience { name: "sales", report: "sales-report", sees: ["Globex"] }
pub const bank = Audience { name: "bank", report: "bank-report" }

pub const sample_plan = Plan {
  customers: [Customer { name: "Acme Corp", aliases: ["Acme"] }, Customer { name: "Globex" }],
  analysis: ["first", "second"],
  audiences: [legal, sales],
}

pub const arguments = "--plan plan.json --key key --out out"

// src/tokens.tests has the digits that these come to.
pub fn token_for(name: Str) -> Text { tokens.for_name(key.bytes, name) }

pub const acme = token_for("Acme Corp")
pub const globex = token_for("Globex")

pub fn digits_of(token: Str) -> Text { token[8..26] }

pub fn script(command: Str, steps: [ScriptStep], code: Int = 0) {
  Exec.register("/bin/sh", Script { steps, code }, [command])
}

pub fn write_plan(path: Str, plan: Plan) { write_file(path, json.encode(plan)) }

// Each command reads all of its input and prints nothing, until a test gives it another script.
pub fn with_plan(plan: Plan, scene: fn()) {
  scenarios.run(main, autostart: false, files: [("key", key)], () => {
    write_plan("plan.json", plan)
    Exec.register("/bin/sh", Script { steps: [:read_to_end] })
    scene()
  })
}

// What a command was sent, the first time that it was run.
pub fn input_of(command: Str) -> Text {
  Exec.stdin_of(Exec.calls.find_where(words => words.has(command)) else panic("it wasn't run"))
}

pub fn refused(message: Str) -> CommandResult {
  CommandResult { exit_code: 2, stderr: "standins: {message}\n" }
}

// Runs a plan that has one analysis command. That has to get `masked`, and prints `results`, or
// else what it got. `views` are what the audiences' reports have to get, in the plan's order.
pub fn check_round_trip(
  plan: Plan,
  input: Str,
  masked: Str,
  views: [Text],
  results: Str? = none,
  listed: Str = "",
) {
  require plan.analysis.size == 1, views.size == plan.audiences.size

  with_plan(plan, () => {
    script(plan.analysis[0], [:read_to_end, :stdout(results else masked)])
    expect run_command(arguments, input: input)
      == CommandResult { exit_code: if listed.is_empty() { 0 } else { 3 }, stdout: listed }
    expect input_of(plan.analysis[0]) == masked
    for at, audience in plan.audiences {
      expect input_of(audience.report) == views[at]
      expect read_file("out/{audience.name}.out") is not none
    }
  })
}

test "the input goes through the chain with tokens for names" {
  with_plan(sample_plan, () => {
    script("first", [:read_to_end, :stdout("one")])
    script("second", [:read_to_end, :stdout("two")])
    expect run_command(arguments, input: "by Acme") == CommandResult {}
    expect input_of("first") == "by {acme}" and input_of("second") == "one"
    expect input_of("legal-report") == "two"
  })
}

test "an alias that's only invisible characters and whitespace is refused" {
  var plan = sample_plan
  plan.customers[0].aliases = ["\u{200b} \u{ad}"]
  with_plan(plan, () => {
    expect run_command(arguments) == refused("in the plan, customer 1 has a blank name or alias")
  })
}

test "after a command fails, no later one sees its input end" {
  with_plan(sample_plan, () => {
    script("first", [:stdout("half"), :sleep(1s)], code: 7)
    script("second", [:stdout("early"), :read_to_end, :stdout("complete")])
    script("legal-report", [:read_to_end, :stdout("complete")])
    write_file("out/legal.out", "from an earlier run")
    expect run_command(arguments)
      == CommandResult { exit_code: 1, stderr: "standins: analysis 1 exited with 7\n" }
    expect input_of("legal-report") == "early" and read_file("out/legal.partial") == ""
    expect read_file("out/legal.out") is none
  })
}

test "SIGPIPE fails any command whose reader was still reading" {
  with_plan(sample_plan, () => {
    script(each("first", "second", "legal-report"), [:stdout("half")], code: 141)
    expect run_command(arguments).exit_code == 1 and read_file("out/legal.out") is none
  })
}

test "each report gets the names that its audience may see, even from divided tokens" {
  with_plan(sample_plan, () => {
    script("second", [:stdout(acme[..12]), :sleep(1s), :stdout("{acme[12..]}, {globex}")])
    script("sales-report", [:read_to_end, :stdout("2 customers")])
    expect run_command(arguments) == CommandResult {}
    expect input_of("legal-report") == "Acme Corp, Globex"
    expect input_of("sales-report") == "{acme}, Globex"
    expect read_file("out/sales.out") == "2 customers" and read_file("out/sales.partial") is none
  })
}

test "a report gets the end of results that stop partway through a longer name" {
  plan = Plan {
    ..sample_plan,
    customers: [Customer { name: "Acme", aliases: ["Acme"] }, Customer { name: "Acme Bank" }],
    audiences: [legal, Audience { ..sales, sees: ["Acme Bank"] }],
  }

  with_plan(plan, () => {
    script("second", [:stdout("Owed by Acme Ban")])
    expect run_command(arguments) == CommandResult {}
    expect input_of("sales-report") == "Owed by {token_for("Acme")} Ban"
  })
}

test "every reader gets all of the output, wherever it's divided and wherever it ends" {
  // Legal may see every name, so its text is the same. Sales may see all but Acme.
  text = "Acme Corp,\nGlobex\u{200b}\u{200b}Acme\n Co é."
  end = each(1..=text.size)
  written = text.bytes[..end].trim_partial_char().utf8_lossy()
  first = written.first_bytes(each(1, end / 2, end - 1).clamp(1, end))
  with_plan(sample_plan, () => {
    var steps: List<ScriptStep> = [:stdout(first), :stderr(first), :sleep(1s)]
    if first != written {
      steps.append([:stdout(written[first.size..]), :stderr(written[first.size..])])
    }

    script("second", steps)
    result = run_command(arguments)
    for_sales = written.replace("Acme Corp", acme).replace("Acme", acme)
    expect result.exit_code == 0 and read_file("out/sales.out") is not none
    expect input_of("legal-report") == written and input_of("sales-report") == for_sales
    expect read_file("out/legal.err") == written.trim_suffix("\n") + "\n"
    expect read_file("out/sales.err") == for_sales.trim_suffix("\n") + "\n"
    expect result.stderr == for_sales.replace("Globex", globex).trim_suffix("\n") + "\n"
  })
}

test "a report that fails doesn't stop the others, and isn't named after a customer" {
  var plan = sample_plan
  plan.audiences[0].name = "acme-team"
  with_plan(plan, () => {
    script("legal-report", [], code: 3)
    script("second", [:sleep(1s), :stdout(globex)])
    message = "standins: the report for {acme}-team exited with 3\n"
    expect run_command(arguments) == CommandResult { exit_code: 1, stderr: message }
    expect input_of("sales-report") == "Globex"
    expect read_file("out/sales.out") == "" and read_file("out/acme-team.out") is none
  })
}

test "an analysis's errors reach each audience with only its names, even when it fails" {
  with_plan(sample_plan, () => {
    script("first", [:stderr("bad row: {acme}, Glo"), :sleep(1s), :stderr("bex")], code: 1)
    result = run_command(arguments)
    expect result.exit_code == 1 and result.stderr.contains("bad row: {acme}, {globex}")
    expect read_file("out/legal.err")?.trim() == "bad row: Acme Corp, Globex"
    expect read_file("out/sales.err")?.trim() == "bad row: {acme}, Globex"
  })
}

test "a command that fails by itself keeps last words that could have begun a name" {
  with_plan(sample_plan, () => {
    script("first", [:stderr("no Glob")], code: each(1, 255))
    expect simulate(only: [], () => run_command(arguments)).stderr.contains("no Glob\n")
  })
}

test "a report's errors reach only its own audience" {
  with_plan(sample_plan, () => {
    script("legal-report", [:stderr("too wide: Acm...\n")])
    script("sales-report", [:stderr("Acme isn't Globex\n")])
    expect run_command(arguments) == CommandResult {}
    expect read_file("out/legal.err") == "too wide: Acm...\n"
    expect read_file("out/sales.err") == "{acme} isn't Globex\n"
  })
}

test "commands that write errors at the same time keep their lines whole" {
  with_plan(sample_plan, () => {
    script("first", [:stderr("a\nb"), :sleep(1s), :stderr("{globex}\n"), :read_to_end])
    script("second", [:stderr("c"), :sleep(1s), :stderr("d\n"), :read_to_end])
    script("sales-report", [:stderr("e\n"), :sleep(1s), :stderr("f\n"), :read_to_end])
    expect simulate(only: [], () => run_command(arguments)).exit_code == 0
    expect (read_file("out/sales.err") else "").lines().sorted() == ["a", "bGlobex", "cd", "e", "f"]
  })
}

test "a command's unfinished last line doesn't run into the next message" {
  with_plan(sample_plan, () => {
    script("first", [:stderr("no Ac")])
    script("second", [:sleep(1s), :stderr("merge failed\n")])
    expect run_command(arguments) == CommandResult { stderr: "no Ac\nmerge failed\n" }
  })
}

test "each line of error output is one writer's, however and whenever the commands end" {
  with_plan(sample_plan, () => {
    code = each(0, 1)
    script("first", [:sleep(each(1s, 3s)), :stderr("a\nb{each("", "\n")}")])
    script("second", [:sleep(2s), :stderr("c{each("", "\n")}"), :sleep(each(0s, 2s))])
    script("sales-report", [:stderr("d{each("", "\n")}"), :read_to_end], code)
    printed = run_command(arguments).stderr.lines().sorted()
    expect printed == ["a", "b", "c", "standins: the report for sales exited with 1"][..3 + code]
    expect (read_file("out/sales.err") else "").lines().sorted() == ["a", "b", "c", "d"]
  })
}

test "a line of error output is passed on before it ends, once it's over 64 KB" {
  with_plan(sample_plan, () => {
    long = "x".repeat(64 << 10)
    script("first", [:stderr(long), :sleep(2s), :stderr("y Ac"), :sleep(2s), :stderr("me!\n")])
    relay = start_command(arguments)
    _ = tasks.sleep(1s)
    expect relay.stderr() == ""
    _ = tasks.sleep(2s)
    expect relay.stderr() == "{long}y " and read_file("out/sales.err") == "{long}y "
    expect relay.wait_for_exit(2s) == 0
    expect relay.stderr() == "{long}y {acme}!\n"
  })
}

test "a signal stops the commands, and half a name is never sent" {
  with_plan(sample_plan, () => {
    script("legal-report", [:read_to_end, :stdout("complete")])
    relay = start_command(arguments)
    relay.type_text("by Glob")
    _ = tasks.sleep(1s)
    relay.signal(each(:int, :term, :hup))
    expect relay.wait_for_exit(10s) is some(code) and code > 128
    expect relay.stderr() == "standins: interrupted\n" and Exec.signals.has(:term)
    expect input_of("first") == "by " and read_file("out/legal.partial") == ""
    expect read_file("out/legal.out") is none
  })
}

test "half a name isn't shown when its writer is stopped" {
  with_plan(sample_plan, () => {
    script("first", [:sleep(1s)], code: 1)
    script("second", [:stderr("saw Globe"), :sleep(5s), :stderr("x\n")])
    expect not run_command(arguments).stderr.contains("Glob")
  })
}

test "wherever a command is stopped, a reader has only a start of what it would have had" {
  text = "by Acme Corp, {globex}, Globex or Acme\n"
  written = text[..each(1..=text.size)]
  with_plan(sample_plan, () => {
    script("first", [:sleep(1s)], code: 1)
    script("second", [:stdout(written), :stderr(written), :sleep(5s)])
    result = run_command(arguments)
    expect result.exit_code == 1 and result.stdout == ""

    shown = result.stderr.replace("standins: analysis 1 exited with 1\n", "").trim()
    expect "by {acme}, {globex}, {globex} or {acme}".starts_with(shown)
    for_sales = "by {acme}, Globex, Globex or {acme}"
    errors = (read_file("out/sales.err") else "").trim()
    expect for_sales.starts_with(input_of("sales-report")) and for_sales.starts_with(errors)
    expect not errors.is_empty() and (errors == for_sales) == (written == text)
  })
}

test "whatever fails, no name leaks and a saved report is complete" {
  with_plan(sample_plan, () => {
    script("first", [:read_to_end, :stderr("saw {acme}\n"), :stdout("rows")])
    script("second", [:read_to_end, :stdout("{acme} and {globex}")])
    script("sales-report", [:read_to_end, :stdout("the whole report")])
    result = simulate(() => run_command(arguments, input: "Acme and Globex"))

    sales_errors = read_file("out/sales.err") else ""
    expect not "{result.stdout}{result.stderr}{sales_errors}".contains("Acme")
    if result.exit_code == 0 { expect read_file("out/sales.out") is not none }
    if read_file("out/sales.out") is some(report) { expect report == "the whole report" }
  })
}

test "a report that the disk cuts short isn't published" {
  with_plan(sample_plan, () => {
    script("sales-report", [:read_to_end, :stdout("the whole report")])
    result = simulate(replay: "cut_short(file_write, 1)", () => run_command(arguments))
    expect result.exit_code == 1 and result.stderr.contains("can't save the report for sales")
    expect read_file("out/sales.out") is none
  })
}

test "a run removes its audiences' earlier files, and no others" {
  with_plan(sample_plan, () => {
    for name in ["sales.out", "sales.partial", "sales.err", "bank.err"] {
      write_file("out/{name}", "Acme, from an earlier run\n")
    }

    script("sales-report", [], code: 1)
    expect run_command(arguments).exit_code == 1
    expect read_file("out/sales.out") is none and read_file("out/sales.err") is none
    expect read_file("out/sales.partial") == ""
    expect read_file("out/bank.err") == "Acme, from an earlier run\n"
  })
}

test "two runs can't share an output folder, and a report can't replace the plan or the key" {
  with_plan(sample_plan, () => {
    write_file("legal.out", key)
    expect run_command("--plan plan.json --key legal.out --out .")
      == refused("a report would replace the plan or the key")

    write_plan("sales.err", sample_plan)
    expect run_command("--plan sales.err --key key --out .")
      == refused("a report would replace the plan or the key")

    first = start_command(arguments)
    _ = tasks.sleep(1s)
    expect run_command(arguments) == refused("another run is using the output folder")
    first.close_input()
    expect first.wait_for_exit(1s) == 0
  })
}

test "the run ends with the analysis, even if the input is still open" {
  with_plan(sample_plan, () => {
    script("first", [:sleep(1s)])
    expect start_command(arguments).wait_for_exit(2s) == 0
  })
}

test "a bad plan or key is refused without naming anybody" {
  with_plan(sample_plan, () => {
    expect run_command("--plan Acme.json --key key --out out")
      == refused("can't read the plan: no such file or folder")
    var plan = sample_plan
    plan.customers[1].name = "ACME"
    write_plan("plan.json", plan)
    expect run_command(arguments)
      == refused("in the plan, customers 1 and 2 share a name or an alias")
    write_file("key", "short\n")
    expect run_command(arguments) == refused("the key has fewer than 16 bytes")
  })
}

test "a new key has 32 random bytes" {
  with_plan(sample_plan, () => {
    keys = List.filled_by(4, n => {
      expect run_command("--plan plan.json --key new{n} --out out").exit_code == 0
      saved = read_file("new{n}") else panic("the key was saved")
      codec.from_hex(saved.trim()) else panic("the key is in hex")
    })

    expect keys.all(new_key => new_key.size == 32)
    for at in 0..32 { expect keys.any(new_key => new_key[at] != keys[0][at]) }
  })
}

test "runs that start together without a key agree on a new one" {
  with_plan(sample_plan, () => {
    results = simulate(only: [], () => {
      tasks.map_index(3, n => run_command("--plan plan.json --key new --out out{n}", input: "Acme"))
    })

    new_key = read_file("new") else panic("the key was saved")
    token = tokens.for_name(new_key.trim().bytes, "Acme Corp")
    expect results.all(result => result.exit_code == 0)
    expect List.filled_by(Exec.calls.size, n => Exec.stdin_of(n)).count(sent => sent == token) == 3
    expect results.count(result => result.stderr.contains("made a new key")) == 1
  })
}

test "a run whose folder is moved finishes there, and leaves the next run's files alone" {
  with_plan(sample_plan, () => {
    script("first", [:read_to_end, :stderr("saw {acme}\n")])
    script("legal-report", [:read_to_end, :stdout("the first report")])
    first = start_command(arguments)
    _ = tasks.sleep(1s)
    io.rename("out", "old")

    var next_plan = sample_plan
    next_plan.analysis[0] = "next"
    next_plan.audiences[0].report = "half"
    write_plan("next.json", next_plan)
    script("next", [:read_to_end], code: 1)
    script("half", [:stdout("half a report"), :read_to_end])
    next = start_command("--plan next.json --key key --out out")
    _ = tasks.sleep(1s)

    first.close_input()
    expect first.wait_for_exit(1s) == 0
    next.close_input()
    expect next.wait_for_exit(5s) == 1
    expect read_file("out/legal.out") is none and read_file("out/legal.err") is none
    expect read_file("old/legal.out") == "the first report"
    expect read_file("old/legal.err") == "saw Acme Corp\n"
  })
}

// Puts someone else's file at `path`. It's also named "theirs", wherever that path goes later.
fn plant(path: Path) {
  io.remove(path)
  file_details.make_hard_link("theirs", path)
}

test "whenever others change the folder, a run writes to and saves only its own files" {
  (operation, is_moved) = (each(1..=150), each(false, true))
  with_plan(sample_plan, () => {
    script("first", [:stderr("saw {acme}\n"), :sleep(1s), :stderr("done\n")])
    script("legal-report", [:read_to_end, :stdout("ours")])
    write_file("theirs", "theirs")
    io.make_folders("out")
    (result, change) = sim.pause_at_file_operation(
      operation,
      1m,
      () => run_command(arguments),
      _ => {
        if is_moved {
          io.rename("out", "old")
          io.make_folders("out")
          plant("out/legal.partial")
        }

        plant("out/legal.err")
      },
    )

    if operation == 150 { expect change is none }  // So no operation was left out.
    saved = ["old", "out"].filter_map(folder => read_file("{folder}/legal.out"))
    expect read_file("theirs") == "theirs"
    expect saved == ["ours"] or (saved.is_empty() and result.exit_code == 1 and not is_moved)
  })
}

test "a report isn't saved if someone else's file has taken its place" {
  with_plan(sample_plan, () => {
    relay = start_command(arguments)
    _ = tasks.sleep(1s)
    write_file("theirs", "theirs")
    plant("out/legal.partial")
    relay.close_input()
    expect relay.wait_for_exit(5s) == 1 and read_file("out/legal.out") is none
  })
}

test "a name in the relay's own words or numbers stays as it is" {
  plan = Plan {
    customers: [
      Customer { name: "Acme Corp", code_name: "Customer A" },
      Customer { name: "Tom" },
      Customer { name: "LINE" },
      Customer { name: "Globex", aliases: ["2"] },
    ],
    records: "csv",
    audiences: [legal, sales, bank],
  }

  with_plan(plan, () => {
    result = run_command(arguments, input: "Acme Corp,5\nGlobex\n")
    expect result.exit_code == 1
      and result.stderr.contains("audience 2 gets the token of customer 1")
    expect result.stderr.contains("standins: input, line 2: the record has")
  })
}

test "whichever of a message's words is a name, only the audience that it quotes is hidden" {
  plan = Plan {
    customers: [Customer { name: "Globex" }, Customer { name: "Acme", code_name: "Globex!" }],
    records: "csv",
    audiences: [legal, sales, bank],
  }

  with_plan(plan, () => {
    var input = ""
    match each(0..4) {
      0 => input = "?,?\n?\n"
      1 => script("first", [], code: 7)
      2 => script("bank-report", [:read_to_end], code: 4)
      else => script("first", [:stdout("\"")])
    }

    usual = run_command(arguments, input: input).stderr
    expect usual.lines().size == 2  // A warning and a failure.
    for word in Set.of(usual.words().list()) {
      added = Customer { name: word, whole_words: true }
      write_plan("plan.json", Plan { ..plan, customers: plan.customers + [added] })
      expect run_command(arguments, input: input).stderr
        == if word == "bank" { usual.replace(word, token_for(word)) } else { usual }
    }
  })
}
