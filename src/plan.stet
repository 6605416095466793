// The plan: who the customers are, what analyzes the records, and who reads the results.
import json { Json }
import scan
import ./matching
import ./clearance { Clearance, is_safe_code_name }
import ./marking { afresh, marks }
import ./records { Format }
import ./roster { Customer, CustomerId, Roster }
import ./spellings { items_for }
import ./tokens
import ./trie { Entry, Item }

// The plan as it's written. An audience sees no name unless the plan says so.
data PlanFile {
  customers: List<CustomerEntry>,
  records: Text = "text",
  results: Text?,
  analysis: List<Text>,
  audiences: List<AudienceEntry>,
}

data CustomerEntry {
  name: Text,
  aliases: List<Text> = [],
  whole_words: Bool = false,
  code_name: Text?,
}

data AudienceEntry { name: Text, report: Text, sees: List<Text> = [], sees_all: Bool = false }

PlanFile is Json { null_is_none = false }
CustomerEntry is Json { null_is_none = false }

// A stream with no format is plain text.
pub data Plan {
  roster: Roster,
  input_format: Format?,
  results_format: Format?,
  analysis: List<Text>,
  audiences: List<Audience>,
  warnings: List<Text>,  // Like an InvalidPlan, these never quote the plan.
}

pub data Audience { name: Text, report: Text, clearance: Clearance }

// The message gives a position and never quotes the plan, which is full of secret names.
pub data InvalidPlan { message: Text }

spec fn CustomerEntry.names(self) -> [Text] { [@name] + @aliases }

// Each customer's name and aliases, with its position in the list as their owner.
spec fn items_of(entries: [CustomerEntry]) -> [Item] {
  // Each item comes from a name or an alias of its own customer.
  claim every item in result {
    item.form.entry.owner < entries.size
      and item.form.entry.is_whole_word == entries[item.form.entry.owner].whole_words
      and any name in entries[item.form.entry.owner].names() {
        items_for(name, item.form.entry).has(item)
      }
  }

  // No name or alias is left out.
  claim every owner, customer in entries {
    every name in customer.names() {
      every item in items_for(name, Entry { owner, is_whole_word: customer.whole_words }) {
        result.has(item)
      }
    }
  }

  last = entries.last() else return []
  entry = Entry { owner: entries.size - 1, is_whole_word: last.whole_words }
  items_of(entries[..entries.size - 1])
    + last.names().flat_map(spelling => items_for(spelling, entry))
}

// The roster has just these customers and their spellings, and each token comes from the name.
spec fn lists_customers(roster: Roster, entries: [CustomerEntry], key: tokens.Key) -> Bool {
  roster.spellings.items() == items_of(entries)
    and roster.customers.size == entries.size
    and every id, customer in roster.customers {
      customer.name == entries[id].name and customer.token == tokens.for_name(key, customer.name)
    }
}

// A customer's name or alias is recognized as that customer's, however it's written. It only needs
// its own accents if another customer has a spelling that differs by nothing else.
pub proof fn every_name_is_known(
  roster: Roster,
  entries: [CustomerEntry],
  owner: CustomerId,
  name: Text,
  written: [u8],
) {
  require roster.spellings.items() == items_of(entries),
    owner < entries.size,
    entries[owner].names().has(name)

  spec entry = Entry { owner, is_whole_word: entries[owner].whole_words }
  spec listed = items_for(name, entry)[0]

  require matching.key_written_as(written) == listed.key
  require matching.has_accents_of(written, listed.form)
    or every item in items_of(entries) { item.key != listed.key or item.form.entry.owner == owner }

  claim matching.spelled_by(roster.spellings.items(), written) == entry

  prove items_of(entries).has(listed)
}

// The clearance is for the customers that the entry allows, and no others.
spec fn clears_as_listed(clearance: Clearance, entry: AudienceEntry, roster: Roster) -> Bool {
  (every id in clearance.sees { id < roster.customers.size })
    and every id, customer in roster.customers {
      clearance.sees.has(id) == (entry.sees_all or entry.sees.has(customer.name))
    }
}

spec fn lists_audiences(audiences: [Audience], entries: [AudienceEntry], roster: Roster) -> Bool {
  audiences.size == entries.size and every at, audience in audiences {
    audience.name == entries[at].name
      and audience.report == entries[at].report
      and clears_as_listed(audience.clearance, entries[at], roster)
      and every other in audiences[..at] { other.name != audience.name }
  }
}

// No code name is blank or is another customer's name or alias, and no two are the same.
spec fn has_good_code_names(entries: [CustomerEntry], roster: Roster) -> Bool {
  every id, entry in entries {
    if entry.code_name is some(code_name) {
      trimmed = spellings.cleaned(code_name)
      not trimmed.is_empty()
        and (matching.spelled_by(roster.spellings.items(), trimmed)?.owner else id) == id
        and every other in entries[..id] { other.code_name != entry.code_name }
    }
  }
}

// Each hidden customer has its own code name, unless that would give something away.
spec fn lists_code_names(clearance: Clearance, entries: [CustomerEntry], roster: Roster) -> Bool {
  (every id, _ in clearance.code_names { id < entries.size }) and every id, entry in entries {
    if entry.code_name is some(code_name)
        and not clearance.sees.has(id)
        and is_safe_code_name(clearance.sees, id, marks(roster, code_name, afresh(:input))) {
      clearance.code_names.get(id) == entry.code_name
    } else {
      not clearance.code_names.has(id)
    }
  }
}

pub fn parse(source: Str, key: tokens.Key) -> Plan {
  plan_of(json.decode_strict<PlanFile>(source) catch e { fail describe_json_error(source, e) }, key)
}

fn plan_of(file: PlanFile, key: tokens.Key) -> Plan {
  claim if succeeds { lists_customers(result.roster, file.customers, key) }
  claim if succeeds {
    lists_audiences(result.audiences, file.audiences, result.roster)
  }

  claim if succeeds { result.analysis == file.analysis }
  claim if succeeds { has_good_code_names(file.customers, result.roster) }
  claim if succeeds {
    every audience in result.audiences {
      lists_code_names(audience.clearance, file.customers, result.roster)
    }
  }

  check(not file.customers.is_empty(), "there are no customers")
  check(not file.analysis.is_empty(), "there are no analysis commands")
  check(not file.audiences.is_empty(), "there are no audiences")
  for at, command in file.analysis { check_command(command, "analysis {at + 1}") }

  input_format = format_named(file.records, "records")
  results_format = format_named(file.results else file.records, "results")
  roster = roster_of(file.customers, key)
  check_code_names(file.customers, roster)
  var audiences = List<Audience>()
  for at, entry in file.audiences {
    invariant lists_audiences(audiences, file.audiences[..at], roster)

    label = "audience {at + 1}"
    check(is_audience_name(entry.name), "{label} needs a name of ASCII letters, digits, - and _")
    check(audiences.all(other => other.name != entry.name), "{label} has another audience's name")
    check_command(entry.report, "the report of {label}")
    clearance = with_code_names(clearance_of(entry, roster, label), roster, file.customers)
    audiences.push(Audience { name: entry.name, report: entry.report, clearance })
  }

  warnings = withheld_code_names(file.customers, audiences)
  Plan { roster, input_format, results_format, analysis: file.analysis, audiences, warnings }
}

fn check(holds: Bool, message: Str) {
  if not holds { fail InvalidPlan { message } }
}

fn check_command(command: Str, label: Str) {
  check(not command.is_blank() and not command.has('\0'), "{label} isn't a command")
}

fn format_named(name: Str, label: Str) -> Format? {
  match name {
    "text" => none
    "csv" => :delimited(',')
    "csv-semicolon" => :delimited(';')
    "tsv" => :delimited('\t')
    "jsonl" => :jsonl
    else => fail InvalidPlan { message: "{label} has to be text, csv, csv-semicolon, tsv or jsonl" }
  }
}

// It's used for the audience's files.
fn is_audience_name(name: Str) -> Bool {
  not name.is_empty()
    and name.bytes.all(byte => byte.is_letter() or byte.is_digit() or byte is '-' | '_')
}

fn roster_of(entries: [CustomerEntry], key: tokens.Key) -> Roster {
  claim if succeeds { lists_customers(result, entries, key) }

  var roster = Roster.new()
  for id, entry in entries {
    invariant lists_customers(roster, entries[..id], key)

    names = [entry.name] + entry.aliases
    spec listed_as = Entry { owner: id, is_whole_word: entry.whole_words }
    for at, spelling in names {
      invariant roster.spellings.items()
        == items_of(entries[..id]) + names[..at].flat_map(name => items_for(name, listed_as))

      roster.spellings.add(spelling, id, entry.whole_words) catch refusal {
        fail InvalidPlan {
          message: match refusal {
            :blank => "customer {id + 1} has a blank name or alias"
            :taken(other) => "customers {other + 1} and {id + 1} share a name or an alias"
          },
        }
      }
    }

    is_added = roster.add(Customer { name: entry.name, token: tokens.for_name(key, entry.name) })
    check(is_added, "with this key, customer {id + 1} would get another customer's token")
  }

  roster
}

fn check_code_names(entries: [CustomerEntry], roster: Roster) {
  claim succeeds == has_good_code_names(entries, roster)

  var owners = Map<Text, CustomerId>()
  for id, entry in entries {
    invariant every taken, owner in owners { owner < id and entries[owner].code_name == taken }
    invariant every done in entries[..id] {
      if done.code_name is some(taken) { owners.has(taken) }
    }

    code_name = entry.code_name else continue
    trimmed = spellings.cleaned(code_name)
    check(not trimmed.is_empty(), "customer {id + 1} has a blank code name")
    if roster.spellings.owner_of(trimmed) is some(other) and other != id {
      fail InvalidPlan {
        message: "the code name of customer {id + 1} is a name or an alias of customer {other + 1}",
      }
    }

    if owners.get(code_name) is some(other) {
      fail InvalidPlan { message: "customers {other + 1} and {id + 1} share a code name" }
    }

    owners[code_name] = id
  }
}

fn clearance_of(entry: AudienceEntry, roster: Roster, label: Str) -> Clearance {
  claim if succeeds { clears_as_listed(result, entry, roster) }

  check(not entry.sees_all or entry.sees.is_empty(), "{label} has both sees and sees_all")
  known = Set.of(roster.customers.map(customer => customer.name))
  for at, name in entry.sees {
    check(known.has(name), "item {at + 1} that {label} sees isn't exactly a customer's name")
  }

  wanted = Set.of(entry.sees)
  var sees = Set<CustomerId>()
  for id, customer in roster.customers {
    if entry.sees_all or wanted.has(customer.name) { _ = sees.add(id) }
  }

  Clearance { sees }
}

// Where a code name isn't allowed, the audience still gets the token.
fn with_code_names(
  take clearance: Clearance,
  roster: Roster,
  entries: [CustomerEntry],
) -> Clearance {
  claim identical(result.sees, (old clearance).sees) and lists_code_names(result, entries, roster)

  var code_names = Map<CustomerId, Text>()
  for id, entry in entries {
    code_name = entry.code_name else continue
    if not clearance.sees.has(id) and clearance.allows_code_name(roster, id, code_name) {
      code_names[id] = code_name
    }
  }

  Clearance { sees: clearance.sees, code_names }
}

fn withheld_code_names(entries: [CustomerEntry], audiences: [Audience]) -> List<Text> {
  var warnings = List<Text>()
  for at, audience in audiences {
    for id, entry in entries {
      if entry.code_name is none or audience.clearance.sees.has(id) { continue }
      if audience.clearance.code_names.has(id) { continue }
      warnings.push(
        "audience {at + 1} gets the token of customer {id + 1}, whose code name has a name that"
          + " the audience may not see, or another customer's token"
      )
    }
  }

  warnings
}

// The library's own message has the path of the mistake, and a misplaced name could be in that.
fn describe_json_error(source: Str, error: json.Error) -> InvalidPlan {
  problem = match error.cause {
    :not_json => "this isn't valid JSON"
    :too_large | :too_deep => "the JSON is too large or too deeply nested"
    :duplicate_name => "a field is repeated"
    :missing => "a required field is missing"
    :invalid => "a field is unknown or has the wrong type"
  }

  offset = error.offset else return InvalidPlan { message: problem }
  position = scan.position(source, offset)
  InvalidPlan { message: "line {position.line}, column {position.column}: {problem}" }
}
