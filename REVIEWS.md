# Reviews

## 2027-01-08, at c84c609

One bug that can mislead a listener, and two slight ones. Phrases are parted by " / ", and are at normal detail unless it says otherwise.

### Bugs

**1. A closing marker is found in the middle of a word, so a string or a comment ends early.** With `{"type":"language","strings":[{"open":"<<EOF","close":"EOF","multiline":true}],"blocks":["if"]}`, send `if (a) {` and `print <<EOF`, and then:

| Sent | Right | What it said |
|-|-|-|
| `got EOFError }` | got / eof error / close brace | got / end string / error / end if |
| `EOF` | end string | eof |
| a `where` | inside if | top level |
| `}` | end if | unmatched close brace |

NOTES.md says "No marker is found inside a name or a number", and README.md that code in a string is text. The wrong brace ends the `if` at every level. Likewise, `MySQL` ends a string that's closed by `SQL`, and `url=endpoint` ends a comment that's closed by `=end`.

**2. An accent after an apostrophe isn't named.** With `#` as a line comment, send the JSON text `"# u'\u0301'"`. NOTES.md says that an accent that isn't on a letter is named by its code, so she should hear "character 769", as she does without the `u`. She gets "comment", then `u'` with the bare accent in the phrase's text, and then "tick".

**3. An error can name a line when no line was refused.** `{"type":"where","number":4}` gets `invalid` with `"line":4`. It should have no `line`, which README.md gives only "if a line was refused".

### For the owner to decide

README.md or NOTES.md allows each of these, but they tell her something false.

1. **Should a set or a dictionary in a heading say "end if"?** With `indented_blocks`, and `if` in `blocks`, `if x in {1, 2}:` is "if / x / in / open brace / 1 / comma / 2 / end if / colon". She hears the block end before it has begun, and again where it does end. Full detail says "closes if". In 221 files of Python's library, 48 braces ended a keyword's block like this.
2. **Should a line that a backslash continues onto be a statement?** After `if a \`, `or b:` and an indented `c`, `where` says "top level", and the `if` never ends. Three blocks in those files were lost so. A continuation at column 0 ends every block around it.
3. **Should one missing `)` silence every later indented block?** After `g(a`, no ending is announced until a `)` or a `restart`, and `where` misses all that has changed since. Half-written code is often like that.
4. **Should a form feed or a byte-order mark count as code?** A line of just a form feed says "outdent to 0", and ends every indented block. A byte-order mark before `class A:` keeps it from being a heading.
5. **Should a language be able to describe a regular expression?** With JavaScript's comments and strings, the backtick in ``s.replace(/`/g, "")`` opens a string, and brief speech says only "string" for each line until the next one. In `s.split(/\//).map(x => {`, the `//` opens a comment, and the next `}` ends the wrong block.
6. **Should a line with half a surrogate pair still count?** `"  while (b) { // caf\udce9"` is refused as `invalid` and skipped, so its `}` ends the `if` around it. A line over 64 KiB does the same, which you've accepted.

### What was tried, and held

- Those 221 files, of 156,116 lines, at each level. The empty pairs matched Python's tokenizer. So did the depth that `where` gave at each statement, but for question 2 and `match`, which I hadn't described.
- 30,000 random lines at each level, in 300 languages with brackets in their operators, against the build from before empty pairs. No line without one changed, and nor did any answer to `where`.
- Twenty editors at once, each making 3,000 random requests, against a model of pace, ids, interrupts and owed indentation.
- 372 lines of 64 KiB, with the longest wordings. The slowest was queued in 0.13 s. With 8 MB written before any reading too, the server stayed under 100 MB.
- A full queue, the edge of 1 MiB, odd JSON and Unicode, half a message, a closed sending side, 70 s of silence or of not reading, and a shutdown while busy.

### Slips that the proofs allow

The program has none of these. I made them in a scratch copy, and `stet prove` still passed. README.md now says where the proofs stop.

- Looping forever on a line that arrives while a paused queue is full. The tests pass too.
- Changing the size of the pace on `where`. The tests pass too.
- Resetting the level of detail and the open blocks whenever phrases are sent.
- Taking `≤` for part of a name.
