// Cuts a stream into records, and finds the values in each. A record is held back until it has
// ended and is known to be good.
import ./json_lines
import ./rows
import ./sources { Source }
import ./values { Value }

pub type Format = delimited(separator: u8) | jsonl

// This doesn't count a record's line end, or a byte order mark before it.
const max_record_size = 16 << 20

pub const byte_order_mark = "\u{feff}"

// `written` has any byte order mark and line end. An empty line is a record with no values.
pub data Record { line: Int, written: List<u8>, values: List<Value> }

pub spec fn bytes_of(all: [Record]) -> [u8] { all.flat_map(record => record.written) }

table Problem | description: Str {
  bad_row     | "has a misplaced quote or CR"
  bad_json    | "isn't valid JSON"
  not_utf8    | "isn't UTF-8"
  has_nul     | "has a NUL byte"
  too_large   | "is over 16 MiB"
  uneven      | "has more or fewer fields than the first"
}

// The message never quotes the record, which may have a name in a form that no scan would find.
pub data BadRecord { message: Text }

pub type Reader {
  format: Format,
  source: Source,
  max_size: Size = max_record_size,
  held: List<u8> = [],
  is_in_quotes: Bool = false,
  line: Int = 1,  // Where `held` starts.
  field_count: Size? = none,
  problem: Problem? = none,
}

pub spec fn Reader.pending(self) -> [u8] { @held }

pub spec fn Reader.has_refused(self) -> Bool { @problem is not none }

pub fn Reader.new(format: Format, source: Source) -> Reader { Reader { format, source } }

// Returns the records that the chunk completes, up to the first bad one, which `check` reports.
pub fn Reader.push(edit self, chunk: [u8]) -> List<Record> {
  // No byte is lost, added or moved, and nothing comes after a bad record.
  claim (bytes_of(result) + @held).is_prefix_of(old @held + chunk)
  claim @has_refused() or bytes_of(result) + @held == old @held + chunk
  claim if (old self).has_refused() { result.is_empty() and @has_refused() }

  var complete = List<Record>()
  for at, byte in chunk {
    invariant @has_refused() or bytes_of(complete) + @held == old @held + chunk[..at]

    if @problem is not none { break }
    if @add(byte) is some(record) { complete.push(record) }
  }

  complete
}

// Returns the last record, if it has no line end. Don't call it on a stream that broke off.
pub fn Reader.finish(edit self) -> List<Record> {
  claim bytes_of(result) == if @has_refused() { [] } else { old @held }
  claim if (old self).has_refused() { result.is_empty() and @has_refused() }

  if @problem is not none or @held.is_empty() { return [] }
  if @end_record(line_end_size: 0) is some(record) { [record] } else { [] }
}

// Fails if a record was bad.
pub fn Reader.check(self) {
  claim fails == @has_refused()

  problem = @problem else return
  fail BadRecord { message: "{@source.name}, line {@line}: the record {problem.description}" }
}

inline fn Reader.add(edit self, byte: u8) -> Record? {
  if byte == '"' and @format is :delimited(separator) {
    // A stray quote is refused at once, or it would swallow the lines after it.
    previous = @held[start_of(@held)..].last() else separator
    if not @is_in_quotes and previous != separator and previous != '"' { return @refuse(:bad_row) }
    @is_in_quotes = not @is_in_quotes
  }

  @held.push(byte)
  if byte == '\n' and not @is_in_quotes {
    return @end_record(line_end_size: if @held.ends_with("\r\n") { 2 } else { 1 })
  }

  if @held.size > byte_order_mark.size + @max_size + "\r".size { @refuse(:too_large) } else { none }
}

fn start_of(written: [u8]) -> Size {
  if written.starts_with(byte_order_mark) { byte_order_mark.size } else { 0 }
}

fn Reader.refuse(edit self, problem: Problem) -> Record? {
  @problem = problem
  none
}

fn Reader.end_record(edit self, line_end_size: Size) -> Record? {
  found = values_in(@held[..@held.size - line_end_size], @format, @max_size) catch problem {
    return @refuse(problem)
  }

  // In the input, a stray separator may be splitting a name.
  if @source is :input and @format is :delimited(_) and not found.is_empty() {
    if @field_count is some(count) and count != found.size { return @refuse(:uneven) }
    @field_count = found.size
  }

  record = Record { line: @line, written: replace(edit @held, []), values: found }
  @line += record.written.count(byte => byte == '\n')
  record
}

fn values_in(record: [u8], format: Format, max_size: Size) -> List<Value> {
  start = start_of(record)
  if record.size == start { return [] }
  if record.size - start > max_size { fail Problem.too_large }
  if record.utf8() is none { fail Problem.not_utf8 }
  if record.has(0) { fail Problem.has_nul }
  match format {
    :delimited(separator) => rows.fields_of(record, start, separator) else fail Problem.bad_row
    :jsonl => json_lines.values_of(record, start) else fail Problem.bad_json
  }
}
