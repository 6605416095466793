// Refusing a bad plan or key, and making a new key.
import codec
import tasks
import server/scenarios { read_file, run_command, write_file }
import /src/main { arguments, refused, sample_plan, with_plan, write_plan }
import /src/tokens

with scenarios

test "a bad plan or key is refused without naming anybody" {
  with_plan(sample_plan, () => {
    expect run_command("--plan Acme.json --key key --out out")
      == refused("can't read the plan: no such file or folder")
    var plan = sample_plan
    plan.customers[1].name = "ACME"
    write_plan("plan.json", plan)
    expect run_command(arguments)
      == refused("in the plan, customers 1 and 2 share a name or an alias")
    write_file("key", "short\n")
    expect run_command(arguments) == refused("the key has fewer than 16 bytes")
  })
}

test "an alias that's only invisible characters and whitespace is refused" {
  var plan = sample_plan
  plan.customers[0].aliases = ["\u{200b} \u{ad}"]
  with_plan(plan, () => {
    expect run_command(arguments) == refused("in the plan, customer 1 has a blank name or alias")
  })
}

test "the whitespace around a key doesn't count toward its 16 bytes" {
  with_plan(sample_plan, () => {
    write_file("key", " 0123456789abcde \n")
    expect run_command(arguments, input: "Acme\n") == refused("the key has fewer than 16 bytes")
  })
}

test "a new key has 32 random bytes" {
  with_plan(sample_plan, () => {
    keys = List.filled_by(4, n => {
      expect run_command("--plan plan.json --key new{n} --out out").exit_code == 0
      saved = read_file("new{n}") else panic("the key was saved")
      codec.from_hex(saved.trim()) else panic("the key is in hex")
    })

    expect keys.all(new_key => new_key.size == 32)
    for at in 0..32 { expect keys.any(new_key => new_key[at] != keys[0][at]) }
  })
}

test "runs that start together without a key agree on a new one" {
  with_plan(sample_plan, () => {
    results = simulate(only: [], () => {
      tasks.map_index(3, n => run_command("--plan plan.json --key new --out out{n}", input: "Acme"))
    })

    new_key = read_file("new") else panic("the key was saved")
    token = tokens.for_name(new_key.trim().bytes, "Acme Corp")
    expect results.all(result => result.exit_code == 0)
    expect List.filled_by(Exec.calls.size, n => Exec.stdin_of(n)).count(sent => sent == token) == 3
    expect results.count(result => result.stderr.contains("made a new key")) == 1
  })
}
