# Reviews

## 2027-01-08, after code names (4fb6c13)
Two bugs were found. Everything below was seen in the built program, with the key `0123456789abcdef`.

### Bug 1: a run saves another run's failed report as complete, if the folder is moved aside
plan.json:
```json
{"customers": [{"name": "Acme Corp", "code_name": "Customer A"}],
 "records": "csv", "analysis": ["cat"], "audiences": [{"name": "bank", "report": "cat"}]}
```
```sh
run() { tmp/main --plan plan.json --key deal.key --out reports; echo "$1 exit $?"; }
{ echo 'Acme Corp,first'; sleep 2; } | run first &
sleep 1; mv reports old
{ echo 'Acme Corp,second'; sleep 2; echo 'bad,row,here'; } | run second
```
**Right answer:** there's no reports/bank.out, since the second run had a bad record (NOTES.md's rules 5
and 12). The first run saves its own report in old/, or else fails. One run at a time can use a folder.

**What it did:** the first run exits with 0 and no message, and its own report stays as old/bank.partial.
reports/bank.out holds `Customer A,second`, the unfinished report of the second run, which exits with 1.
The same happens if `reports` is a link that's pointed at a new folder for each run. After `rm -r reports`
the first run fails, as it should.

Error output crosses over too. Give the first run a plan whose bank has `sees_all`, the analysis `cat >&2`
and input that comes after the move. `Acme Corp` then lands in the second run's reports/bank.err, though
that run's bank may not see it (rule 3).

### Bug 2: a damaged or unknown token is rewritten, with another customer's code name in it
```json
{"customers": [{"name": "Acme Corp", "code_name": "Customer A"},
               {"name": "Globex", "aliases": ["561398"], "whole_words": true, "code_name": "Customer B"}],
 "analysis": ["tr A-Z a-z"], "audiences": [{"name": "bank", "report": "cat"}]}
```
The input is `Acme Corp renews`, and the alias is Globex's account number.

**Right answer:** bank.out has `standin_659838561398765191_ renews`. The ticket says that "a damaged or
unknown token stays as it is", and NOTES.md that it "gets no code name".

**What it did:** bank.out has `standin_659838Customer B765191_ renews`, so a row of Acme's names Customer B.
The run exits with 3, and lists the token. An unknown token (`sed s/191_/192_/`) and NAME.err go the same
way. With no code name, Globex's whole, valid token is put there. The customer "DIN" gives
`stanCustomer B_659838561398765191_`. It isn't rare: with 20,000 customers who each have a six-digit
alias, 4,541 of their 20,000 lowercased tokens got a code name.

A fix has to square this with hiding a name that turns up in results. An earlier ticket asked for that
inside a bad token, for the list on standard output.

### For the owner to decide
Most of these are named in README.md or NOTES.md, and may be deliberate. Each exits with 0 unless it says
otherwise.
1. **A code name can be another customer's real name.** With Acme's code name "Apollo" and a customer
   Apollo, an audience that sees Apollo gets `Apollo,5` and `Apollo,7`, with no warning. Two code names can
   also look the same, as "Café" does with its accent written in two ways.
2. **A name inside an ordinary word gives away who is behind a code name.** With "Audi AG" and its alias
   "Audi", `the auditor` reaches the bank as `the Customer Ator`, and legal as `the Audi AGtor`. The relay's
   own messages do it too: `STANDIN_…_ence 2 gets the token`. `whole_words` prevents it, but is off by default.
3. **One short name can turn off every code name.** With a customer "Sto", all 20,000 code names of the
   form "Customer 1" were withheld, and five audiences made 100,000 lines of warnings (19 MB). This is
   NOTES.md's open question.
4. **A hidden name can be spelled by what's put in.** The code name "Project Delta" turns `Acme Air Lines`
   into `Project Delta Air Lines` for an audience that may not see Delta Air Lines. And one that sees only
   "Acme (a Globex company)" gets that name whole, with the hidden Globex in it.
5. **A failed stage of a pipeline isn't noticed.** `false | cat` saves empty reports as complete.
6. **Text that isn't UTF-8 passes unhidden, with no warning,** if the format is `text`: all names in UTF-16,
   and "Nestlé" in Latin-1. So do `Ａｃｍｅ`, `AT&amp;T` and, for `Toys "R" Us`, `Toys “R” Us`.
7. **An alias that's a number rewrites amounts.** With the alias "4711", `{"amount":147110.5}` becomes
   `{"amount":"1Acme Corp0.5"}` for legal. `whole_words` doesn't count digits, so nothing prevents it.
8. **Two aliases as keys of one object become one key.** Both are passed on, but with
   `{"Acme":100,"ACME Corp":250}` an analysis that parses the JSON keeps only 250.
9. **A token that's cut short enough isn't listed.** `cut -c 1-6` makes every customer `STANDI`, and
   `cut -c 10-` leaves 17 digits.
10. **Earlier reports are removed before the input is read.** With `< reports/legal.out` and an analysis that
    fails (exit 1), that file is lost. If a pipe opens it a moment late, empty reports are saved instead.
11. **Half a name is shown if its writer is killed just after a line break** (exit 1). `Roadrunner`, of
    "Roadrunner Supply", reached standard error and the bank's NAME.err.

### Tried, with nothing found
- 500 drawn plans and tables in the four record formats, with awkward code names, and input and results
  written a few bytes at a time. Each was compared with a separate model, through Python's CSV and JSON.
- 200,000 customers (3 s), 20,000 with 100 audiences (2 s), records of 16 MiB, JSON 8 million deep, a million
  damaged tokens or error lines, and long runs of accents, blanks and invisible characters.
- Input, and then a report, that paused for over five minutes. A missing report command among good ones,
  `head` on endless input, a command that's stopped and continued, and two runs in one folder.
- SIGINT, SIGTERM, SIGQUIT, SIGKILL and `nohup`. Standard streams that are closed, full or one shared file.
- Blank code names, a plan with a byte order mark, a plan and a key from pipes, and links in place of the key
  and the reports.

## 2027-01-08, a second look at the same code (4b09175)
Three more bugs were found, all in which text is taken for a name. Each run exits with 0 and gives no warning.
The key is `0123456789abcdef` again. The two bugs above are still open.

### Bug 3: an audience reads a hidden name in full, if a name that it may see overlaps it
```json
{"customers": [{"name": "ING Bank"}, {"name": "Bank of America"}],
 "analysis": ["cat"], "audiences": [{"name": "sales", "report": "cat", "sees": ["ING Bank"]}]}
```
The input is `We are billing Bank of America for 5m`.

**Right answer:** sales.out doesn't have `Bank of America`, which sales may not see (SPEC.md, and NOTES.md's
rule 3). With "owe" for "are billing" it's hidden.

**What it did:** sales.out has `We are billING Bank of America for 5m`. So does sales.err, if the line is error
output, and `csv` goes the same way. The analysis gets `billSTANDIN_895406628663369946_ of America`, so the
5m is also put down to the wrong bank.

`whole_words` prevents this case, but not all. With the whole words "Liberty", "Liberty Global" and "Global
Payments", take the two lines of text `Liberty` and `Global Payments`. An audience that sees only Liberty
Global gets `Liberty Global` and ` Payments`.

The owner has settled that of overlapping names the first wins, so a fix has to square that with rule 3. This is
close to gap 4 above, but here the hidden name was really in the input, and README.md's warning doesn't cover it.

### Bug 4: a `whole_words` name is found inside a word, if another name is next to it
```json
{"customers": [{"name": "Target"}, {"name": "ING", "whole_words": true}],
 "analysis": ["grep -oE 'STANDIN_[0-9]+_'", "sort", "uniq -c"],
 "audiences": [{"name": "legal", "report": "cat", "sees_all": true}]}
```
The input is `We are targeting growth and pricing`.

**Right answer:** only `1 Target`. NOTES.md says that "with `whole_words`, a name doesn't match next to a letter
that has a case", and this "ing" follows a t, as the one in "pricing" follows a c.

**What it did:** `1 Target` and `1 ING`. With the analysis `cat`, legal gets `TargetING`.

Results do it on the other side too. With the customer "Li" and the whole word "Intel", `intelligent` goes through
`cat` and reaches an audience that sees neither as Intel's token, Li's token and `gent`. That half may follow from
NOTES.md's "a customer's token is a word of its own".

### Bug 5: a mark that counts is ignored on a name's last letter, if it's a separate character
```json
{"customers": [{"name": "トヨタ", "whole_words": true, "code_name": "Customer A"}],
 "analysis": ["cat"], "audiences": [{"name": "bank", "report": "cat"}]}
```
The input is トヨダ (Toyoda, and not Toyota) twice: once with ダ as U+30C0, and once as U+30BF U+3099, as file names
from a Mac often have it.

**Right answer:** both stay as they are. NOTES.md says that such a mark counts, and "may be part of its letter or
a separate character".

**What it did:** the first stays. The second gets Toyota's token, and the bank gets `Customer A` and a stray U+3099.
Korean goes the same way: the customer 기아 is found in 기안 only if that's decomposed.

### For the owner to decide
12. **Some hyphens and apostrophes let a name through,** though README.md says "whatever … its kind of hyphen or
    apostrophe". `Coca－Cola` (U+FF0D, usual in Japanese text) isn't hidden, nor with U+FE63 or U+2043, nor is
    `Coca - Cola`. Nor is "O'Neil" with U+FF07, U+2032, U+201B or U+02BB. NOTES.md's lists leave these out.
13. **With `whole_words`, some signs count as letters.** `Intel®` is hidden, but `IntelⓇ`, `ⓒIntel` and `Intelᵀᴹ`
    reach the analysis and every audience.
14. **Input that's cut short passes as complete, with half a name.** In `csv`, a last row `5,Roadrunner Sup` with no
    line end is saved for the bank as it is.
15. **NAME.err isn't private if someone else makes it first.** It's only created at the first error output. One that
    was made during the run with mode 666 got `Acme Corp`, and kept that mode. This matters if `--out` is a folder
    that others may write to. A link to a file outside the folder is refused.
16. **A report that writes NAME.out itself loses it.** With `sort -o reports/legal.out`, the run exits with 0 and
    puts an empty legal.out in its place.
17. **Half a name is shown if `timeout` kills its writer** (exit 1), since 124 doesn't count as killed. `saw Globe`
    reached standard error and the bank's NAME.err.
18. **A byte order mark in the key file changes every token,** with no warning. Some editors add one.
19. **With `2>&1` into a slow pipe, the list of bad tokens can land inside a line of error output** (exit 3). One run
    in ten, of 200,000 lines, had `STANDIN_6598results, line 1: damaged token …`. Nothing was lost.

### Tried, with nothing found
- 2,000 damaged lines of JSON, against Python's parser, and 2,000 drawn scraps of CSV, against a grammar. Just the
  bad ones were refused.
- 300 drawn runs of whole and damaged tokens, written at once, in small pieces and as error output. The lists agreed.
- 30 million rows (38 s, and 14 MB as for one million), 300 audiences, 15 MB of error output to 30 audiences, and an
  error line of 2 MB or more.
- A real terminal, with typed input, Ctrl-Z and `fg`, and a command that reads /dev/tty. Sockets as the standard
  streams, non-blocking input, and SIGTERM while nobody reads standard output.
- Starting with SIGCHLD or SIGPIPE ignored, with signals blocked, or with low limits on open files and file size.
  Commands that use `setsid` or `timeout`. The descriptors and the environment that a command inherits.
- The relay as its own analysis command, a key that's a dangling link, and a folder whose path isn't UTF-8 or has
  `..` after a link.
