// The audiences' files, and what other runs, other people and the disk can do to them.
import file_details
import io
import sim
import tasks
import server/scenarios { read_file, run_command, start_command, write_file }
import /src/main { acme, arguments, key, refused, sample_plan, script, with_plan, write_plan }

with scenarios

test "a run removes its audiences' earlier files, and no others" {
  with_plan(sample_plan, () => {
    for name in ["sales.out", "sales.partial", "sales.err", "bank.err"] {
      write_file("out/{name}", "Acme, from an earlier run\n")
    }

    script("sales-report", [], code: 1)
    expect run_command(arguments).exit_code == 1
    expect read_file("out/sales.out") is none and read_file("out/sales.err") is none
    expect read_file("out/sales.partial") == ""
    expect read_file("out/bank.err") == "Acme, from an earlier run\n"
  })
}

test "two runs can't share an output folder, and a report can't replace the plan or the key" {
  with_plan(sample_plan, () => {
    write_file("legal.out", key)
    expect run_command("--plan plan.json --key legal.out --out .")
      == refused("a report would replace the plan or the key")

    write_plan("sales.err", sample_plan)
    expect run_command("--plan sales.err --key key --out .")
      == refused("a report would replace the plan or the key")

    first = start_command(arguments)
    _ = tasks.sleep(1s)
    expect run_command(arguments) == refused("another run is using the output folder")
    first.close_input()
    expect first.wait_for_exit(1s) == 0
  })
}

test "an audience's error file can't replace the key" {
  with_plan(sample_plan, () => {
    write_file("out/sales.err", key)
    expect run_command("--plan plan.json --key out/sales.err --out out", input: "Acme\n")
      == refused("a report would replace the plan or the key")
    expect read_file("out/sales.err") == key
  })
}

test "a run whose folder is moved finishes there, and leaves the next run's files alone" {
  with_plan(sample_plan, () => {
    script("first", [:read_to_end, :stderr("saw {acme}\n")])
    script("legal-report", [:read_to_end, :stdout("the first report")])
    first = start_command(arguments)
    _ = tasks.sleep(1s)
    io.rename("out", "old")

    var next_plan = sample_plan
    next_plan.analysis[0] = "next"
    next_plan.audiences[0].report = "half"
    write_plan("next.json", next_plan)
    script("next", [:read_to_end], code: 1)
    script("half", [:stdout("half a report"), :read_to_end])
    next = start_command("--plan next.json --key key --out out")
    _ = tasks.sleep(1s)

    first.close_input()
    expect first.wait_for_exit(1s) == 0
    next.close_input()
    expect next.wait_for_exit(5s) == 1
    expect read_file("out/legal.out") is none and read_file("out/legal.err") is none
    expect read_file("old/legal.out") == "the first report"
    expect read_file("old/legal.err") == "saw Acme Corp\n"
  })
}

// Puts someone else's file at `path`. It's also named "theirs", wherever that path goes later.
fn plant(path: Path) {
  io.remove(path)
  file_details.make_hard_link("theirs", path)
}

test "whenever others change the folder, a run writes to and saves only its own files" {
  (operation, is_moved) = (each(1..=150), each(false, true))
  with_plan(sample_plan, () => {
    script("first", [:stderr("saw {acme}\n"), :sleep(1s), :stderr("done\n")])
    script("legal-report", [:read_to_end, :stdout("ours")])
    write_file("theirs", "theirs")
    io.make_folders("out")
    (result, change) = sim.pause_at_file_operation(
      operation,
      1m,
      () => run_command(arguments),
      _ => {
        if is_moved {
          io.rename("out", "old")
          io.make_folders("out")
          plant("out/legal.partial")
        }

        plant("out/legal.err")
      },
    )

    if operation == 150 { expect change is none }  // So no operation was left out.
    saved = ["old", "out"].filter_map(folder => read_file("{folder}/legal.out"))
    expect read_file("theirs") == "theirs"
    expect saved == ["ours"] or (saved.is_empty() and result.exit_code == 1 and not is_moved)
  })
}

test "a report isn't saved if someone else's file has taken its place" {
  with_plan(sample_plan, () => {
    relay = start_command(arguments)
    _ = tasks.sleep(1s)
    write_file("theirs", "theirs")
    plant("out/legal.partial")
    relay.close_input()
    expect relay.wait_for_exit(5s) == 1 and read_file("out/legal.out") is none
  })
}

test "a report that the disk cuts short isn't published" {
  with_plan(sample_plan, () => {
    script("sales-report", [:read_to_end, :stdout("the whole report")])
    result = simulate(replay: "cut_short(file_write, 1)", () => run_command(arguments))
    expect result.exit_code == 1 and result.stderr.contains("can't save the report for sales")
    expect read_file("out/sales.out") is none
  })
}
