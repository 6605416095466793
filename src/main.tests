// These tests run the real main on a simulated machine.
import tasks
import server/scenarios { CommandResult, read_file, run_command, write_file }
import ./tokens

const key = "0123456789abcdef"

const sample_plan = """
  \{"customers": [\{"name": "Acme Corp", "aliases": ["Acme"]}, \{"name": "Globex"}],
   "analysis": ["first", "second"],
   "audiences": [\{"name": "legal", "report": "legal-report", "sees_all": true},
                 \{"name": "sales", "report": "sales-report", "sees": ["Globex"]}]}
  """

const arguments = "--plan plan.json --key key"

fn acme() -> Text { tokens.for_name(key.bytes, "Acme Corp") }

fn with_tool(scene: fn()) {
  scenarios.run(main, autostart: false, files: [("plan.json", sample_plan), ("key", key)], scene)
}

fn refused(message: Str) -> CommandResult {
  CommandResult { exit_code: 2, stderr: "standins: {message}\n" }
}

test "names in the input become tokens" with scenarios {
  with_tool(() => {
    expect run_command(arguments, input: "by Acme") == CommandResult { stdout: "by {acme()}" }
  })
}

test "a bad plan or key is refused without naming anybody" with scenarios {
  with_tool(() => {
    expect run_command("--plan Acme.json --key key")
      == refused("can't read the plan: no such file or folder")
    write_file("plan.json", sample_plan.replace("Globex", "ACME"))
    expect run_command(arguments)
      == refused("in the plan, customers 1 and 2 share a name or an alias")
    write_file("key", "short\n")
    expect run_command(arguments) == refused("the key has fewer than 16 bytes")
  })
}

test "runs that start together without a key agree on a new one" with scenarios {
  with_tool(() => {
    results = simulate(only: [], () => {
      tasks.map_index(3, _ => run_command("--plan plan.json --key new", input: "Acme"))
    })

    new_key = read_file("new") else panic("the key was saved")
    token = tokens.for_name(new_key.trim().bytes, "Acme Corp")
    expect results.all(result => result.stdout == token)
    expect results.count(result => result.stderr.contains("made a new key")) == 1
  })
}
