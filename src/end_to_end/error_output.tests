// Who gets the commands' error output, and how its lines are kept whole.
import tasks
import server/scenarios { CommandResult, read_file, run_command, start_command }
import /src/main { acme, arguments, globex, sample_plan, script, with_plan }

with scenarios

test "an analysis's errors reach each audience with only its names, even when it fails" {
  with_plan(sample_plan, () => {
    script("first", [:stderr("bad row: {acme}, Glo"), :sleep(1s), :stderr("bex")], code: 1)
    result = run_command(arguments)
    expect result.exit_code == 1 and result.stderr.contains("bad row: {acme}, {globex}")
    expect read_file("out/legal.err")?.trim() == "bad row: Acme Corp, Globex"
    expect read_file("out/sales.err")?.trim() == "bad row: {acme}, Globex"
  })
}

test "a report's errors reach only its own audience" {
  with_plan(sample_plan, () => {
    script("legal-report", [:stderr("too wide: Acm...\n")])
    script("sales-report", [:stderr("Acme isn't Globex\n")])
    expect run_command(arguments) == CommandResult {}
    expect read_file("out/legal.err") == "too wide: Acm...\n"
    expect read_file("out/sales.err") == "{acme} isn't Globex\n"
  })
}

test "commands that write errors at the same time keep their lines whole" {
  with_plan(sample_plan, () => {
    script("first", [:stderr("a\nb"), :sleep(1s), :stderr("{globex}\n"), :read_to_end])
    script("second", [:stderr("c"), :sleep(1s), :stderr("d\n"), :read_to_end])
    script("sales-report", [:stderr("e\n"), :sleep(1s), :stderr("f\n"), :read_to_end])
    expect simulate(only: [], () => run_command(arguments)).exit_code == 0
    expect (read_file("out/sales.err") else "").lines().sorted() == ["a", "bGlobex", "cd", "e", "f"]
  })
}

test "a command's unfinished last line doesn't run into the next message" {
  with_plan(sample_plan, () => {
    script("first", [:stderr("no Ac")])
    script("second", [:sleep(1s), :stderr("merge failed\n")])
    expect run_command(arguments) == CommandResult { stderr: "no Ac\nmerge failed\n" }
  })
}

test "each line of error output is one writer's, however and whenever the commands end" {
  with_plan(sample_plan, () => {
    code = each(0, 1)
    script("first", [:sleep(each(1s, 3s)), :stderr("a\nb{each("", "\n")}")])
    script("second", [:sleep(2s), :stderr("c{each("", "\n")}"), :sleep(each(0s, 2s))])
    script("sales-report", [:stderr("d{each("", "\n")}"), :read_to_end], code)
    printed = run_command(arguments).stderr.lines().sorted()
    expect printed == ["a", "b", "c", "standins: the report for sales exited with 1"][..3 + code]
    expect (read_file("out/sales.err") else "").lines().sorted() == ["a", "b", "c", "d"]
  })
}

test "a line of error output is passed on before it ends, once it's over 64 KB" {
  with_plan(sample_plan, () => {
    long = "x".repeat(64 << 10)
    script("first", [:stderr(long), :sleep(2s), :stderr("y Ac"), :sleep(2s), :stderr("me!\n")])
    relay = start_command(arguments)
    _ = tasks.sleep(1s)
    expect relay.stderr() == ""
    _ = tasks.sleep(2s)
    expect relay.stderr() == "{long}y " and read_file("out/sales.err") == "{long}y "
    expect relay.wait_for_exit(2s) == 0
    expect relay.stderr() == "{long}y {acme}!\n"
  })
}

test "a command that fails by itself keeps last words that could have begun a name" {
  with_plan(sample_plan, () => {
    script("first", [:stderr("no Glob")], code: each(1, 255))
    expect simulate(only: [], () => run_command(arguments)).stderr.contains("no Glob\n")
  })
}

test "half a name isn't shown when its writer is stopped" {
  with_plan(sample_plan, () => {
    script("first", [:sleep(1s)], code: 1)
    script("second", [:stderr("saw Globe"), :sleep(5s), :stderr("x\n")])
    expect not run_command(arguments).stderr.contains("Glob")
  })
}
