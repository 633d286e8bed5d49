# Reviews

## 2027-01-08, at c84c609

One bug that can mislead a listener, and two slight ones. Phrases are parted by " / ", and are at normal detail unless it says otherwise.

### Bugs

**1. A closing marker is found in the middle of a word, so a string or a comment ends early.** With `{"type":"language","strings":[{"open":"<<EOF","close":"EOF","multiline":true}],"blocks":["if"]}`, send `if (a) {` and `print <<EOF`, and then:

| Sent | Right | What it said |
|-|-|-|
| `got EOFError }` | got / eof error / close brace | got / end string / error / end if |
| `EOF` | end string | eof |
| a `where` | inside if | top level |
| `}` | end if | unmatched close brace |

NOTES.md says "No marker is found inside a name or a number", and README.md that code in a string is text. The wrong brace ends the `if` at every level. Likewise, `MySQL` ends a string that's closed by `SQL`, and `url=endpoint` ends a comment that's closed by `=end`.

**2. An accent after an apostrophe isn't named.** With `#` as a line comment, send the JSON text `"# u'\u0301'"`. NOTES.md says that an accent that isn't on a letter is named by its code, so she should hear "character 769", as she does without the `u`. She gets "comment", then `u'` with the bare accent in the phrase's text, and then "tick".

**3. An error can name a line when no line was refused.** `{"type":"where","number":4}` gets `invalid` with `"line":4`. It should have no `line`, which README.md gives only "if a line was refused".

### For the owner to decide

README.md or NOTES.md allows each of these, but they tell her something false.

1. **Should a set or a dictionary in a heading say "end if"?** With `indented_blocks`, and `if` in `blocks`, `if x in {1, 2}:` is "if / x / in / open brace / 1 / comma / 2 / end if / colon". She hears the block end before it has begun, and again where it does end. Full detail says "closes if". In 221 files of Python's library, 48 braces ended a keyword's block like this.
2. **Should a line that a backslash continues onto be a statement?** After `if a \`, `or b:` and an indented `c`, `where` says "top level", and the `if` never ends. Three blocks in those files were lost so. A continuation at column 0 ends every block around it.
3. **Should one missing `)` silence every later indented block?** After `g(a`, no ending is announced until a `)` or a `restart`, and `where` misses all that has changed since. Half-written code is often like that.
4. **Should a form feed or a byte-order mark count as code?** A line of just a form feed says "outdent to 0", and ends every indented block. A byte-order mark before `class A:` keeps it from being a heading.
5. **Should a language be able to describe a regular expression?** With JavaScript's comments and strings, the backtick in ``s.replace(/`/g, "")`` opens a string, and brief speech says only "string" for each line until the next one. In `s.split(/\//).map(x => {`, the `//` opens a comment, and the next `}` ends the wrong block.
6. **Should a line with half a surrogate pair still count?** `"  while (b) { // caf\udce9"` is refused as `invalid` and skipped, so its `}` ends the `if` around it. A line over 64 KiB does the same, which you've accepted.

### What was tried, and held

- Those 221 files, of 156,116 lines, at each level. The empty pairs matched Python's tokenizer. So did the depth that `where` gave at each statement, but for question 2 and `match`, which I hadn't described.
- 30,000 random lines at each level, in 300 languages with brackets in their operators, against the build from before empty pairs. No line without one changed, and nor did any answer to `where`.
- Twenty editors at once, each making 3,000 random requests, against a model of pace, ids, interrupts and owed indentation.
- 372 lines of 64 KiB, with the longest wordings. The slowest was queued in 0.13 s. With 8 MB written before any reading too, the server stayed under 100 MB.
- A full queue, the edge of 1 MiB, odd JSON and Unicode, half a message, a closed sending side, 70 s of silence or of not reading, and a shutdown while busy.

### Slips that the proofs allow

The program has none of these. I made them in a scratch copy, and `stet prove` still passed. README.md now says where the proofs stop.

- Looping forever on a line that arrives while a paused queue is full. The tests pass too.
- Changing the size of the pace on `where`. The tests pass too.
- Resetting the level of detail and the open blocks whenever phrases are sent.
- Taking `≤` for part of a name.

## 2027-01-08, a second review, at d6e62db

One bug that loses phrases, one that names the wrong block, and two slighter ones. The code hasn't changed since the review above, so its bugs still stand. This one looked at languages with braces, at numbers, and at connections that last for minutes.

### Bugs

**1. An editor that closes its sending side, and reads at the speed of speech, loses the end of its file.** With no pace, send the line `total = total + price * count;` 400 times, and close the sending side. Read four phrases a second for eight minutes, and then the rest at once.

All 400 lines should come. NOTES.md says that such an editor "still gets the phrases that its pace allows", rule 5 that she gets every phrase, and README.md that it "may take as long as it likes over reading".

Only 207 lines came, and then the read failed with "Connection reset by peer". There was no `error`, and the server, which was still running, logged nothing. This shows the same, on Linux over loopback:

```python
import json, socket, time
s = socket.create_connection(("127.0.0.1", 7070))
for n in range(400):
    line = {"type": "line", "number": n, "text": "total = total + price * count;"}
    s.sendall(json.dumps(line).encode() + b"\n")
s.shutdown(socket.SHUT_WR)
time.sleep(420)
for reply in s.makefile(): print(reply, end="")
```

It failed with 250, 300, 400 and 600 lines, and after waits of six minutes or more. Everything came with up to 200 lines, or after five minutes, or with the sending side left open. So it did with 1,000 lines or more, though I read the ends of those quickly.

**2. A keyword that's also described as an operator doesn't name its braces.** With `{"type":"language","blocks":["if","else","elsif"],"operators":{"else":"otherwise","elsif":"else if"}}`:

| Sent | Then | Right | What it said |
|-|-|-|-|
| `if (a) { b(); } else {` | a `where` | inside else | inside if |
| | `}` | end else | end if |
| `elsif ready {` | a `where` | inside elsif | inside ready |
| | `}` | end elsif | end ready |

She's told that she is in the `if` just after hearing it end. README.md says that the keywords in `blocks` name a block, and NOTES.md that "A keyword counts in a heading even if it's also described as an operator". An indented block does get the right name. It happens at every level, and to `definitions` too: with `fn` described as "function", `fn main() {` ends as "end main".

**3. Some numbers are spoken as something else.**

| Sent | Right | What it said |
|-|-|-|
| `x = 1.0_8`, which is Fortran's 1.0 of kind 8 | Anything that keeps the 8 out of the fraction, as a comment does | x / equals / 1.08 |
| `0xFF_u8` | 0 x f f u 8, since an underscore parts two words | 0 x f fu 8 |
| `# mask 0xDB`, with `#` as a line comment and `db` short for "database" | comment / mask / 0 x d b, as in code | comment / mask / 0 x database |

The first is a different value, and sounds just like `x = 1.08`. The last happens in a string too.

**4. A comment's punctuation is spoken if it's doubled.** With `#` as a line comment, send ``` # see ``foo`` in a::b... ```. NOTES.md says that a comment's `,` `.` `:` `;` and backticks are left out, apart from a dot before a number, so it should be "comment / see / foo / in / a / b". It's "comment / see / 2 backtick / foo / 2 backtick / in / a / 2 colon / b / 3 dot". This is slight, and it may be the note that's wrong.

### For the owner to decide

1. **Should the digits of a hexadecimal number always be spelled out?** `0xffffffff` is, but `0xfffffffe` is "0 xfffffffe", and `0xFFFFFFFFUL` is "0 x fffffffful". Full detail runs them together too, so no level gives her the digits one by one. Letters ran together in 1,797 of the 15,750 such numbers in the Go files below.
2. **Should the count of a run sound like a number in the text?** In a comment, `x == 1` is "x / 2 equals / 1", `2**8` is "2 / 2 star / 8", and `C++` is "c / 2 plus". Neither README.md nor NOTES.md says that runs are counted.
3. **Should describing `;` as an operator change the names of blocks?** It's how she would get to hear it at brief detail. But then `if (a) return;`, `for_each(x) {` and `}` ends in "end if", and not "end for each".
4. **Should a block's name be cut short without a word?** A function called `a_request_that_is_refused_by_the_server_leaves_the_cache_is_invalid` ends as "… the cache is inva". README.md doesn't give this limit of 64 characters.
5. **Should both arms of C's `#if` open a block?** If each has an `if (a) {`, and they share a `}`, the function's own `}` says "end if", and `where` then says that she's still in the function.

### What was tried, and held

- 679 files of Go's library, of 280,957 lines, at brief and normal detail, against Go's own scanner and parser. Every name, operator and string was spoken at its column, and every file ended at "top level".
- The names of 36,656 blocks in those files. All but 193 were right, which I count as guessing. Those were `for` loops, such as over a list that takes several lines, and functions, such as one that returns a function.
- 119,309 lines made of words that full detail itself uses, with their phrases run together. No two were the same.
- Eight minutes of silence while paused, a message sent a byte every two seconds, writes that always end in mid-message, and 300,000 lines with nothing read for the first two minutes.
- A full server, 200 connections reset while busy, and a second server on the same port. A `malformed` or `too_long` reply arrived even in the middle of a large file.
- An interrupt while twelve other editors sent the longest lines, which took 10 ms at worst. A language of 60,000 operators, with as many abbreviations. Three million quiet lines on one connection, with no growth in memory after the first million.
