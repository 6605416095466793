# Notes

## Rules that must always hold
Those about hiding names hold within the limits that README.md lists.

1. No listed name or alias in the input reaches an analysis command. No invisible character, look-alike or
   accent lets one through, and nor does the quoting or an escape of the plan's format. The analysis gets no
   letter of a name that neither starts nor ends inside a word, whatever other name overlaps it. In every
   stream, the same names are found however it's divided between reads.
2. All of a customer's names get the same token in every run, and no other customer gets it. Adding or
   changing a code name changes no token, and nothing that the analysis is sent.
3. An audience gets only the names that it may see, in its report's input and in error output. That includes
   a name inside a code name, or under the quoting or the escapes of the plan's format.
4. Only a customer's exact token is restored. A damaged or invented one is listed, and never guessed.
   One with an invisible character in it is damaged.
5. A report that's saved as NAME.out was offered all of the results. None is saved if an analysis command or
   that report failed, if the relay lost any of the records or results, or if a record was bad. Nothing of a
   bad record, or after it, is passed on.
6. The relay's own output gives no listed name away. Names are hidden in the list of bad tokens and in what a
   message quotes, which is only ever an audience's name. Text that a reader already knows stays as it is, even
   if a name is within it. That's a message's own words and numbers and, in the list, results and error output,
   a bad token's marker word (`STANDIN`, in any case) and a customer's 18 digits.
7. Hiding and restoring keep a record's shape. It stays valid, with the same fields and nesting, and each
   value reads back just as it would have come out as plain text.
8. A run never saves another run's report, or writes into a NAME.err that it didn't make.

## Other rules
These add to what SPEC.md and README.md say.

### Names
- A match *starts* or *ends inside a word* if the characters on both sides of that place are letters that
  have a case. Which match wins doesn't depend on whose they are, and is the same in input, results and
  error output.
- The *rest* of an overlapping name is replaced as its own customer, even if that's the first name's too. Of
  several such names, the one that reaches furthest wins, and then the earliest. The same goes for names that
  begin within that rest. Whitespace and invisible characters before a rest stay.
- An audience that may see a rest's customer gets that rest as it's written, if it turns up in results or
  error output, and the whole name for its token.
- An accent that's a separate character is part of its letter, where a word ends and for `whole_words`.
- A customer's token is a word of its own, so a name just before one doesn't end inside a word.
- Invisible characters, which are Unicode's default ignorable ones, don't count in a spelling or in text.
  Those inside a name go with it, and those before or after it stay. They don't end or begin a word.
  A spelling with nothing else but whitespace is blank.
- Over 1,000 invisible characters after a letter count as more of its word.
- Tabs, line breaks and page breaks in a name are kept after its token or its code name. Whitespace after a
  hyphen doesn't count in a spelling, just as in text.
- U+2010 to U+2015, U+2043, U+2212, U+FE58 and U+FE63 match `-`. ’, ‘, ʼ, ´, the backtick, U+02BB, U+201B and
  U+2032 match `'`. “, ”, „, ‟, « and » match `"`. Each full-width form, U+FF01 to U+FF5E, counts in a name as
  its ASCII character. None of these counts as part of a token, or of a format's syntax.
- Letters match if their capitals do, as with ß and ss, ﬁ and fi, or ı and i. İ matches i too, as in
  Turkish. A Greek iota subscript counts as a letter, as its capital is one.
- A letter's accents are U+0300 to U+036F, and those on a name's last letter go with it. Other diacritics
  count, such as the one on バ. Each may be part of its letter or a separate character, and several on
  one letter may come in any order. An accent that isn't on a letter counts, so ≠ isn't =.
- A name still matches before a separate diacritic that counts, which then stays. So トヨタ is found in トヨダ if
  that's decomposed.
- Spellings of two customers that differ only by accents need their own. Such a spelling still matches
  before a further, separate accent on its last letter, which then stays.
- With `whole_words`, a name doesn't match next to a letter that has a case. Digits and `_` don't count. Nor
  does the last letter of a name just before it, so with Target listed too, "targeting" has the whole word ING.
- Text that may be the start of a name or a token waits for more input, or for its end. So does a whole
  name if it ends in a letter, which an accent may follow, if invisible characters follow it, if the
  next character could rule it out, or if another name may have begun within it.
- A plan is refused if two customers have spellings that match each other and have the same accents.
  The dot on İ isn't one. Its errors never quote it.
- A token depends on the key and on the customer's exact `name`. That name is what's restored, and what
  `sees` has to list.
- A name that turns up in results or error output is hidden from those who may not see it.
- Commands are run as they're written, so `grep Acme` in the analysis finds nothing.

### Tokens
- One with the right form but no customer is listed as `unknown`, even if it's a real one with a
  changed digit. Anything else that has `STANDIN_` in any case, or a customer's 18 digits, is `damaged`.
  So is `STANDIN` in any case with no ASCII letter or digit on either side, unless it's inside something
  that's already listed. A smaller fragment, such as 17 of the digits, isn't noticed.
- A token whose two halves are both recognized, such as `STANDIN-` and then the digits, is listed twice.
- If invisible characters leave neither a token's `STANDIN_` nor its digits whole, the list shows its digits.
- Only the last command's output and the analysis's error output are checked, so damage that a later
  `wc` hides goes unlisted. Something like a token that was already in the input is treated as if the
  analysis had written it.
- The list shows up to 40 bytes of each, with `?` for letters after `STANDIN_`, since they may be a name.
  What it shows is searched on its own, so digits that it cuts short aren't a customer's.
- For rule 6, a marker word is a bad token's if it's listed, or if `_` or a customer's digits follow it. Invisible
  characters among those don't count, within 256 bytes before a name and 256 characters from its start. A name
  that's only partly within one is still replaced, as is one in any other digits, in the input or in a code name.
- In results and error output, a name with nothing but digits and the letters of `STANDIN` waits for the next
  character that's neither, or for those 256.

### Code names
- A code name also stands for a name that turns up in results or error output, but never for a bad token.
- A code name is ordinary text in error output, as it is in input and results.
- A code name is blank by the same rule as a spelling. `null` is refused for one, as for any other field.
  A code name is shown as it's written, with any blanks around it.
- Names and tokens are looked for in a code name on its own, as in input. The run goes on if one is withheld.
- A JSON number that gets a code name becomes a string, even if the code name is all digits.

### Records
- A record may have one byte order mark before it, which doesn't count toward its 16 MiB. A second is part
  of the record. A restored name that would be taken for such a mark puts its field in quotes.
- A line with only a byte order mark is empty. One with only blanks is a row of one field, or bad JSON.
  The first row is the first line that isn't empty.
- In a table, nothing may come between a field's quotes and its separators, not even a space. A CR outside
  quotes is bad unless an LF follows it.
- JSON may nest to any depth, and may have `\u0000`. Half a surrogate pair ends a word.
- In a restored name, JSON's control characters are U+0000 to U+001F. They're written as `\b`, `\t`, `\n`,
  `\f` and `\r`, or else as in `\u001f`.
- A name or a token that isn't replaced for a reader keeps its escapes, and its number stays a number.
- A record waits for its line end, or for the stream's. Those before a bad one are passed on, and their bad
  tokens are listed.
- Input isn't checked once the first command has stopped reading. So after `head`, a bad record only fails
  the run if the relay got that far.
- Two keys of one object that are names of one customer become the same key.
- A record isn't checked again after replacing. It's passed on even if that takes it over 16 MiB, or puts a
  NUL from a `name` or a code name in a table.

### Commands
- Any exit code but 0 is a failure, even grep's 1 for no match. SIGPIPE is fine once the next command
  has stopped reading.
- A command also fails if it uses the terminal, or leaves a process running for 5 s after it exits.
- If an analysis command fails, a record is bad, a file can't be written or a signal arrives, every command
  gets SIGTERM, and SIGKILL 2 s later, without seeing its input end. If the relay itself gets SIGKILL, a
  command may see that an instant before it's killed too, but no NAME.out is saved.
- Those signals are SIGINT, SIGTERM and SIGHUP. At another fatal one, or if the run fails before all of
  its commands have started, they're killed at once.
- A report that fails or stops reading doesn't stop the analysis or the other reports. A slow one holds
  them all up.

### Files
- What the relay creates is private to its user. One run at a time can use an output folder, and it
  begins by removing its audiences' earlier files. It finishes in that folder, even if the folder is moved or
  a link to it is changed.
- NAME.err is made at the first error output. If someone else's file has that name when there's more to write,
  it's replaced. If their file has taken the place of NAME.partial, the run fails. A NAME.out that's made during
  the run, even by the report, is replaced.
- A key file needs at least 16 bytes, apart from surrounding whitespace. A byte order mark is part of the
  key, so adding one changes every token. A new one has 32 random bytes, in hex.
- Error output is passed on in whole lines, with a line break added to an unfinished last one. One of
  over 64 KB may be broken in NAME.err, or interrupted on standard error. With `2>&1` into a slow pipe, the
  list of bad tokens can land inside a line.
- If a command is stopped or killed in the middle of a line of error output, whatever may be half a name
  or half a token is dropped from the end. An exit code from 129 to 192 counts as killed, as in a shell.
