# Code Made Speakable

A blind programmer loses time when a screen reader speaks every bracket and space in her code. This TCP server rewrites each line as a few short phrases for her speech synthesizer. It splits joined names, expands her abbreviations, announces changes of indentation, says which block a closing bracket or an outdent ends, and tells her where she is when she asks.

Her editor connects to the server, describes the programming language, and sends lines of code. Each phrase comes back with the columns that it came from, and the editor has it spoken. The server makes no sound itself, and this project has no editor plug-in, so this page is also for whoever writes one.

Three promises matter most. At full detail, two different lines never give the same phrases. Operators and unmatched brackets are spoken at every level of detail. And once an interrupt is acknowledged, no phrase from before it is sent. [A later section](#whats-proved-and-whats-only-tested) says how much of each is proved.

## Running it

Build the server and start it. It has no sign-in or encryption, so keep it on a loopback address.

    stet build
    tmp/main --listen 127.0.0.1:7070

Then play the part of an editor, from bash in a second terminal. This describes a language, sets an abbreviation and sends three lines.

```bash
exec 3<>/dev/tcp/127.0.0.1/7070
cat >&3 <<'END'
{"type":"language","operators":{"!=":"is not"},"blocks":["if"]}
{"type":"abbreviations","words":{"buf":"buffer"}}
{"type":"line","number":1,"text":"if bufSize != 0 {"}
{"type":"line","number":2,"text":"    flushAll();"}
{"type":"line","number":3,"text":"}"}
END
head -n 12 <&3
```

The server accepts the two settings, and then sends the phrases.

```json
{"type":"ok"}
{"type":"ok"}
{"type":"phrase","id":1,"line":1,"start":0,"end":2,"text":"if","last":false}
{"type":"phrase","id":2,"line":1,"start":3,"end":10,"text":"buffer size","last":false}
{"type":"phrase","id":3,"line":1,"start":11,"end":13,"text":"is not","last":false}
{"type":"phrase","id":4,"line":1,"start":14,"end":15,"text":"0","last":false}
{"type":"phrase","id":5,"line":1,"start":16,"end":17,"text":"open brace","last":true}
{"type":"phrase","id":6,"line":2,"start":0,"end":4,"text":"indent to 4","last":false}
{"type":"phrase","id":7,"line":2,"start":4,"end":12,"text":"flush all","last":false}
{"type":"phrase","id":8,"line":2,"start":12,"end":14,"text":"empty parens","last":true}
{"type":"phrase","id":9,"line":3,"start":0,"end":0,"text":"outdent to 0","last":false}
{"type":"phrase","id":10,"line":3,"start":0,"end":1,"text":"end if","last":true}
```

## Levels of detail

From here on, "you" are the programmer who listens. You choose how much to hear. In the examples, " / " separates one phrase from the next.

| Level | What's spoken | `getX(a, "Hi");` |
|-|-|-|
| `brief` | Names, numbers, operators, runs of dots, empty pairs, and brackets with no partner on the line. Comments and strings are only mentioned. | get x / a / string |
| `normal`, the default | Also separators, the text of comments and strings, braces, and brackets around an operator. | get x / a / comma / string / hi / end string |
| `full` | Every character, with capitals and spaces, so that you could type the line again. | get / cap x / open paren / a / comma / space / quote / cap hi / quote / close paren / semicolon |

## The protocol

Each message is a JSON object on one line, in UTF-8 and ending in a newline, and its `type` says what it is. Each connection has its own settings, which apply to the lines sent after them.

### Requests

| The editor sends | Fields | What happens |
|-|-|-|
| `language` | [See below](#describing-a-language) | Describes the language, and does a `restart`. The reply is `ok`. |
| `abbreviations` | `words` | Replaces the abbreviations. Each is one lower-case word, and matches in any case. The reply is `ok`. |
| `detail` | `level` | Sets the level of detail. The reply is `ok`. |
| `line` | `number`, `text`, optional `quiet` | Queues the phrases for a line, which is sent without its line ending. It follows the last line that was sent, whatever its number. With `"quiet":true` it's only context, and has no phrases. |
| `where` | | Queues the phrases that say where you are. There's no `ok`. A full queue refuses it with `queue_full` and no `line`. |
| `restart` | | Forgets open brackets, indented blocks, comments, strings and indentation. The reply is `ok`. |
| `pace` | optional `ahead` | Lets only that many phrases be sent and not yet spoken, so 0 pauses. With no `ahead`, as at first, there's no limit. The reply is `ok`. |
| `spoken` | `id` | Reports that this phrase, and all before it, have been spoken. There's no reply. |
| `interrupt` | | Discards the queued phrases. The reply is `interrupted`. |

### Replies

Replies come in the order of their requests, and go ahead of queued phrases.

| The server sends | Fields |
|-|-|
| `phrase` | `text` is what to say. `line`, `start` and `end` are its source, in code points from 0, with `end` left out. `id` counts up from 1, and `last` marks the last phrase of a line, or of an answer to `where`. |
| `interrupted` | `through` is the last id from before the interrupt, and `discarded` is how many phrases were never sent. |
| `ok` | It has none. |
| `error` | `code` and `message` say what was wrong, and `line` is the number of a line that was refused. |

After `invalid`, `queue_full` or `too_deep`, the connection carries on. After `malformed`, which is for anything but a JSON object with a `type`, or after `too_long` or `server_full`, it's closed. An invalid request that has an integer `number` gets that back as the error's `line`, even if the request isn't a line.

### Interrupting and jumping

To stop speech, silence the synthesizer, send `interrupt`, and drop any phrases that arrive before its reply. To jump into the middle of a file, then send `restart`, and the earlier lines as quiet ones.

### Describing a language

Every field of a language is optional, and where two markers match, the longer wins. A marker doesn't count if either of its ends is a letter, a digit or `_` that touches another outside it, so `EOFError` doesn't end a string that's closed by `EOF`.

| Field | Example | |
|-|-|-|
| `line_comments` | `["//"]` | |
| `block_comments` | `[{"open":"/*","close":"*/"}]` | Add `"nests":true` if they do. |
| `strings` | `[{"open":"'","close":"'","escape":"\\"}]` | `escape` is optional, and may be the quote itself. There are also `"multiline":true`, and `"one_character":true` for a quote with other uses, as in Rust. |
| `operators` | `{"==":"equals"}` | What to say for each. A bracket in an operator opens, closes and finds a partner as it would alone. Below full detail, it's spoken after the wording if it has no partner on its line, as in "open array / open bracket" for `[|`. |
| `blocks` | `["if","else"]` | Keywords that name a block, as in "end else if". |
| `definitions` | `["class"]` | Keywords that a name follows, as in "end class parser". Leave out C's `struct`, which can also begin a function. |
| `indented_blocks` | `true` | Indentation makes blocks, as in Python. The default is `false`. |
| `tab_width` | `8` | The default is 4. |

### Sizes and slow readers

A message may have 1 MiB, a line 64 KiB, a marker or keyword 32 bytes, and a wording or expansion 100. A line is refused if over 10,000 brackets and indented blocks are open in all, or if the editor's pace is holding back 8 MiB of phrases.

An editor may write 8 MiB before it reads anything, and after that its writes wait until it reads. It may take as long as it likes over reading, even after it has closed its sending side. It then gets the phrases that its pace allows, and a clean close, and keeps its place on the server until its system has taken them or it has gone.

## What's proved, and what's only tested

`stet prove` proves each rule on the left of these tables, for every line and every description of a language. [The next section](#how-code-is-spoken) explains empty pairs, unheard indentation, statements and headings.

Several of the rules share one gap: they start from what the server *finds* in a line, and finding is only partly proved. A comment or a string begins only at a marker that you described, and every bracket outside them is found, even in an operator. But where they end, which marker wins, and that no operator or symbol is missed are only tested. The proofs also rely on the claims of Stet's own libraries.

### What you hear

| What's proved | Where the proof stops |
|-|-|
| **Full detail.** Two different lines never have the same phrases, even if columns are ignored. The words are enough to rebuild the whole line, so no operator or bracket is missing. | The server checks each phrase as it makes it, and marks one that would mislead, as in "literal plus". That two lines still differ with no pauses between their phrases is only tested. |
| **Operators.** Below full detail, each operator that's found gets the wording that you gave it. An undescribed symbol other than `,` `.` `:` and `;` gets its name or code, and so does a dot that's next to another dot. | That each symbol has the right name is only tested. |
| **Brackets.** Below full detail, each bracket with no partner on its line is spoken, as opening or closing and by its shape. A closing brace may be "end" and a name instead. Partners have the same shape, aren't shared and never cross. | Which block a bracket ends, which brackets are called unmatched, and which matched ones are left out are only tested. |
| **Empty pairs.** At every level, each empty pair that's found has a phrase with the columns of the whole pair. Below full detail it's "empty" and the pair's shape. | The wording at full detail is only tested. So is that nothing else is called empty, and that the two brackets get no other phrases. |
| **Indentation.** After an unheard change, and no restart, the next line that's queued and has an indentation begins with "indent at" and a width, at every level. If that goes unheard too, it's owed again. | Measuring a line's width, noticing that it has changed, and saying nothing when it hasn't are only tested. |
| **Indented blocks.** Only a statement opens or ends one, and only in a language that has them. It ends just those whose headings are at least as deep as it is. | Recognizing a heading, keeping its name, width and place, and speaking the endings and "inside" are only tested. |
| **Where you are.** `where` gives or counts each block that the server holds as open, innermost first, and no other. Only a full queue refuses it. Asking doesn't change your language, level or abbreviations, what has been read, or any indentation that's owed. | That the server holds the right brackets as open, in the right order and with the right names and places, is only tested. That asking keeps your pace's `ahead` at the same number is neither proved nor tested. |
| **Columns.** The columns of a line's phrases are within that line. At full detail, a phrase that spells some text has exactly that text's columns. At the other levels, so does one for an operator, or for a bracket with no partner on its line. | The exact columns of the other phrases, such as names and announcements, are only tested. |

### Your connection

| What's proved | Where the proof stops |
|-|-|
| **Interrupts.** After an interrupt is handled, no phrase that was queued before it is written to the connection. | That an interrupt is noticed promptly is only tested. |
| **Lines and settings.** A line that's accepted, and isn't quiet, queues all of its own phrases and no others, with the connection's language, level and abbreviations. A request changes those only as you ask. The line has at least one phrase, each has its number, and only the last is marked as last. A valid line is refused only if the queue is full or too many blocks are open, and the refusal names it. | Reading a request from its JSON, accepting valid settings, and the sizes of the limits are only tested. So is keeping your settings and open blocks from one request to the next. |
| **Sending.** While the connection lasts, phrases leave the queue in order, and only by being sent or by an interrupt. Each that's sent is written once, as one line of JSON. | That the server goes on sending while phrases wait, at your pace and however slowly you read, is only tested. |
| **Closing.** After you close your sending side, fall silent in mid-message, or send a `malformed` or `too_long` one, the server keeps the connection until its system reports that all it sent has arrived. It gives up sooner only if the connection breaks, or the server is stopping or out of memory. | That relies on the system's report. That a sound connection is never taken for a broken one, that the phrases still queued are sent before a closed sending side ends it, and that the wait does end are only tested. The test that reads seven minutes late is slow/late_reader.stet, which is run by hand. |
| **Crashes.** Nothing that an editor sends makes the server panic, short of a count that passes 2^56. Parsing a request and working out its answer never loop forever. | That the server never gets stuck making room in a full queue isn't proved, and is tested only with no pace set. Running out of memory or time isn't covered, and would end that connection, so test/run.stet sends the longest lines through the built server. |

### What has no proof

These rules are only tested:

- Below full detail, names, numbers, comments and strings are spoken, and phrases follow the line's order.
- Names are split into the right words, numbers get the right wording, and abbreviations are expanded.
- No marker is found in the middle of a word, and describing a keyword as an operator renames no block.
- The server sends `too_long` and `server_full` when they're due, keeps editors apart, and shuts down when it's asked to.

## How code is spoken

This section gives the main rules, and NOTES.md has the finer ones.

### Brackets and empty pairs

The brackets are `()`, `[]` and `{}` in every language. Each takes its name from the keyword or the name before it, so a closing one can say what it ends, as in "end if" or "close paren of run".

An *empty pair* is an opening bracket and its partner on the same line, with nothing between them, or only spaces and tabs. A pair that holds a comment isn't empty, and brackets in comments and strings are text.

- At every level it's one phrase, "empty parens", "empty brackets" or "empty braces", with the columns of the whole pair. Empty braces don't say what they end.
- At full detail, that phrase goes on to give any spaces and tabs, so `( )` is "empty parens with space in between".
- Brackets around an empty pair are spoken or left out as they would be around a name.
- Its brackets may be in an operator, which keeps its wording below full detail. With `#{` described, `#{}` is "set / empty braces".

### Indentation

A change of indentation is announced by its new width, as in "indent to 4" or "outdent to 0". Blank lines, and lines that begin inside a comment or a string, have no indentation of their own.

A change is *unheard* if its line is quiet or refused by a full queue, or if an interrupt discards its announcement. With a pace set, it's also unheard if an interrupt comes before a `spoken` has covered it. The indentation is then *owed*, and the next spoken line that has one begins with its width, as in "indent at 4", in place of "indent to" or "outdent to". A `restart` cancels that.

### Indented blocks

In a language with `"indented_blocks":true`, indentation makes blocks as well as brackets.

- A *statement* is a line that has an indentation of its own, begins with no bracket open, and holds more than comments. No other line opens or ends an indented block.
- A *heading* is a statement whose code begins with a keyword from `blocks` or `definitions`. Its block opens at the next statement, if that's deeper, and ends at the first that's no deeper than the heading.
- The block's name is that keyword. One from `blocks` takes a second keyword that directly follows it, and one from `definitions` takes a name: "for", "def parse", "async def fetch".
- A statement says which blocks it ends, innermost first, after any announcement of indentation. Each is "end NAME", or "closes NAME" at full detail. Brief speech gives only the outermost.
- A line that begins with "indent at" then says "inside NAME" for the innermost indented block that's still open. Endings that you missed aren't repeated.

These phrases have the columns of their line's indentation.

In such a language, a brace that would take its name from a keyword has none, so the `}` of `if x in {1, 2}:` is "close brace". Other braces keep their names, as in "end y" for `y = {3}`.

### Asking where you are

In every language, `where` gives a phrase for each bracket and indented block that's open at the end of the last line read, innermost first. The words are the same at every level, and use your current abbreviations.

| For | The phrase | Its line and columns |
|-|-|-|
| An indented block | "inside NAME" | The heading's first keyword |
| A brace | "inside NAME", or "inside brace" | The brace |
| Another bracket | "inside paren" or "inside bracket", and "of NAME" if it has one | The bracket |
| All those beyond the innermost 20 | "N more" | The innermost of those |
| Nothing open | "top level" | All 0 |

It's answered even while lines are refused as `too_deep`, and neither gives nor cancels an "indent at" that's owed. But the answer takes room in the queue like any other phrases, so it can be why a later line is refused or goes unheard.

### Numbers

These rules apply at brief and normal detail.

- In a number or a word that begins with `0x` or `0X`, each letter is spoken by itself, and no abbreviation applies, even in a comment or a string. `0xFF_u8` is "0 x f f u 8".
- An underscore in such a number isn't spoken. `0x12_34` is "0 x 1234" in code, and "0 x 12 34" in a comment or a string.
- In any other number in code, an underscore between two digits is spoken, unless exactly three digits follow it. So `1.0_8` is "1.0 underscore 8", and `1_000` is "1000". One next to a letter parts two words. Two in a row aren't spoken, so `1__2` is "12".

## Limits

The server has no grammar or dictionary, and sees one line at a time. Here is where that, or another of its choices, can mislead you.

### What a language can describe

- An undescribed `:` is a separator, which brief speech leaves out. To hear it, describe it as an operator.
- Code inside a string or a comment is text, including a template's `${a + b}`.
- A word operator that touches a name or a number, as in `1or 2`, is part of it.
- A language can't describe a regular expression, so a quote or a `//` inside one opens a string or a comment.

### Words and numbers

- Where a name splits into words is a guess.
- Phrases differ by their words alone. Words that only sound alike, such as `sum` and `some`, count as different.
- In a comment or a string, the count of a run sounds like a number in the text, so `2**8` is "2 / 2 star / 8".
- In a comment or a string, an accent after a word and an apostrophe can be taken for the end of a contraction, like the `t` of `don't`. Normal speech then has the bare accent, and doesn't name it by its code.
- Full detail doesn't spell out a hexadecimal number, so `0xfe10` is "number 0 / xfe / number 10". At the other levels, a fraction that begins with a letter, as in `0x1.fep3`, is spoken as a name.

### Brackets and the names of blocks

- The names of blocks are guesses.
- A line is spoken before the next arrives, so every bracket with no partner on its own line is spoken, even if a later line closes it.
- A block's name is cut short without a word, at 64 characters of each name in it, and at 200 bytes as spoken.
- Once a definition's name has been followed by a `(`, no keyword renames its first brace. That's right for `fn get() -> impl Iterator {`, but `template <class T, int n = size()> class Box {` ends as "end class t".
- A `;` that's described as an operator no longer cuts off the code before it, so the brace of `if (a) return; for_each(x) {` is then named "if".
- Every arm of C's `#if` is read. If each opens a brace and they share a `}`, one stays open, and later braces end the wrong blocks.

### Languages with indented blocks

- Headings are a guess. A statement that begins with a word that isn't a keyword, as `pub def` does, isn't one.
- A line that a backslash continues onto counts as a statement, so it can end indented blocks, or keep its own heading's from opening.
- While a bracket is left open, no line is a statement. So after one missing `)`, no indented block opens or ends until a `)` or a `restart`.
- A form feed or a byte-order mark counts as code. A line of just a form feed ends every indented block, and a line that begins with a byte-order mark isn't a heading.
- With `indented_blocks`, keywords never name a brace. So in a language that makes blocks both ways, as Scala does, the block of `if (a) {` is just "inside brace" and "close brace".
- With `indented_blocks`, parens and square brackets still take a keyword's name. So if the paren of `if (a and` closes on a later line, it's "close paren of if". At full detail it's "closes if", which is also how the block's end sounds.

### Requests and connections

- A line that's over 64 KiB, or has half of a surrogate pair, is refused and skipped, so the blocks after it may get the wrong names.
- Requests are handled in order, so an interrupt waits behind earlier lines.
- A message without its newline gets no reply. The connection closes when the editor closes its sending side, or after 60 seconds of silence.

## The code

A request passes through these modules of src/, in this order.

| Module | Its job |
|-|-|
| talk | It reads a connection's requests and writes its replies, in the forms that protocol gives. |
| session | It keeps one editor's settings, and carries out each request. For `where`, it asks whereabouts. |
| document | It works out a line's structure, with scanner, pairs, empty_pairs and indentation. A *block* is made by a bracket or by indentation, and has a label. The first kind is kept by brackets and named by lead_in, and the second is kept and named by outline. |
| speech | It turns that structure into *utterances*, with exact at full detail, and otherwise with concise, numbers and prose. At every level, bracket_rule decides what a bracket says. |
| delivery | It turns each utterance into a phrase, with its line and columns. |
| queue | It holds the phrases until they're sent. |

To read the main claims, start with `delivery.are_faithful`, and then `Session.handle`, `talk.handle_connection` and `talk.serve_editor`.

To check a change, run `stet prove --thorough` and then `stet test --thorough --scripts`. The tests in src/scenes/ and src/main.tests talk to the server over a simulated network. The others in src/ need no connection, and share reader.tests to hear what lines say. The scripts in test/ and slow/ run the built server.
