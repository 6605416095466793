// What a run does when a command fails or a signal arrives.
import tasks
import server/scenarios { CommandResult, read_file, run_command, start_command, write_file }
import /src/main { acme, arguments, globex, input_of, sample_plan, script, with_plan }

with scenarios

test "after a command fails, no later one sees its input end" {
  with_plan(sample_plan, () => {
    script("first", [:stdout("half"), :sleep(1s)], code: 7)
    script("second", [:stdout("early"), :read_to_end, :stdout("complete")])
    script("legal-report", [:read_to_end, :stdout("complete")])
    write_file("out/legal.out", "from an earlier run")
    expect run_command(arguments)
      == CommandResult { exit_code: 1, stderr: "standins: analysis 1 exited with 7\n" }
    expect input_of("legal-report") == "early" and read_file("out/legal.partial") == ""
    expect read_file("out/legal.out") is none
  })
}

test "SIGPIPE fails any command whose reader was still reading" {
  with_plan(sample_plan, () => {
    script(each("first", "second", "legal-report"), [:stdout("half")], code: 141)
    expect run_command(arguments).exit_code == 1 and read_file("out/legal.out") is none
  })
}

test "a report that fails doesn't stop the others, and isn't named after a customer" {
  var plan = sample_plan
  plan.audiences[0].name = "acme-team"
  with_plan(plan, () => {
    script("legal-report", [], code: 3)
    script("second", [:sleep(1s), :stdout(globex)])
    message = "standins: the report for {acme}-team exited with 3\n"
    expect run_command(arguments) == CommandResult { exit_code: 1, stderr: message }
    expect input_of("sales-report") == "Globex"
    expect read_file("out/sales.out") == "" and read_file("out/acme-team.out") is none
  })
}

test "a report that fails leaves its output and its errors, and no earlier run's report" {
  var plan = sample_plan
  plan.audiences[0].name = "acme-team"
  with_plan(plan, () => {
    names = "Acme Corp and Globex\n"
    write_file("out/acme-team.out", "from an earlier run\n")
    script("second", [:read_to_end, :stdout("{acme} and {globex}\n")])
    script("legal-report", [:read_to_end, :stdout(names), :stderr(names)], code: 3)
    script("sales-report", [:read_to_end, :stdout("{acme} and Globex\n")])
    message = "standins: the report for {acme}-team exited with 3\n"
    expect run_command(arguments, input: "ACME and Globex\n")
      == CommandResult { exit_code: 1, stderr: message }
    expect input_of("legal-report") == names and input_of("sales-report") == "{acme} and Globex\n"

    expect read_file("out/acme-team.partial") == names and read_file("out/acme-team.err") == names
    expect read_file("out/acme-team.out") is none
    expect read_file("out/sales.out") == "{acme} and Globex\n"
    expect read_file("out/sales.partial") is none and read_file("out/sales.err") is none
  })
}

test "a signal stops the commands, and half a name is never sent" {
  with_plan(sample_plan, () => {
    script("legal-report", [:read_to_end, :stdout("complete")])
    relay = start_command(arguments)
    relay.type_text("by Glob")
    _ = tasks.sleep(1s)
    relay.signal(each(:int, :term, :hup))
    expect relay.wait_for_exit(10s) is some(code) and code > 128
    expect relay.stderr() == "standins: interrupted\n" and Exec.signals.has(:term)
    expect input_of("first") == "by " and read_file("out/legal.partial") == ""
    expect read_file("out/legal.out") is none
  })
}

test "wherever a command is stopped, a reader has only a start of what it would have had" {
  text = "by Acme Corp, {globex}, Globex or Acme\n"
  written = text[..each(1..=text.size)]
  with_plan(sample_plan, () => {
    script("first", [:sleep(1s)], code: 1)
    script("second", [:stdout(written), :stderr(written), :sleep(5s)])
    result = run_command(arguments)
    expect result.exit_code == 1 and result.stdout == ""

    shown = result.stderr.replace("standins: analysis 1 exited with 1\n", "").trim()
    expect "by {acme}, {globex}, {globex} or {acme}".starts_with(shown)
    for_sales = "by {acme}, Globex, Globex or {acme}"
    errors = (read_file("out/sales.err") else "").trim()
    expect for_sales.starts_with(input_of("sales-report")) and for_sales.starts_with(errors)
    expect not errors.is_empty() and (errors == for_sales) == (written == text)
  })
}

test "whatever fails, no name leaks and a saved report is complete" {
  with_plan(sample_plan, () => {
    script("first", [:read_to_end, :stderr("saw {acme}\n"), :stdout("rows")])
    script("second", [:read_to_end, :stdout("{acme} and {globex}")])
    script("sales-report", [:read_to_end, :stdout("the whole report")])
    result = simulate(() => run_command(arguments, input: "Acme and Globex"))

    sales_errors = read_file("out/sales.err") else ""
    expect not "{result.stdout}{result.stderr}{sales_errors}".contains("Acme")
    if result.exit_code == 0 { expect read_file("out/sales.out") is not none }
    if read_file("out/sales.out") is some(report) { expect report == "the whole report" }
  })
}
