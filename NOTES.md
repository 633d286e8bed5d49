# Notes

## Rules that must always hold
1. At full detail, two different lines never give me the same phrases.
2. At every level of detail, I hear every operator, every empty pair, and every bracket that has no partner on its line, even one inside an operator.
3. Once my interrupt is acknowledged, I get no phrase from before it.
4. Unless I interrupt, I get every phrase once and in order, or I'm told that its line was refused. However slowly I read, closing my sending side loses no phrase that my pace allows.
5. Every phrase points to the columns that it came from.
6. No line, however odd, costs me my connection and its settings, as long as its message is well formed and within 1 MiB.
7. After an unheard change of indentation, and no restart, the next spoken line that has an indentation gives its width.
8. `where` gives or counts every block that's open, innermost first, and none that has ended.
9. Asking where I am never changes the words or the columns of any line's phrases, except that the answer takes room in the queue. If a later line is refused or goes unheard because of that, rule 7 applies.
10. No marker, not even a string's escape, is found in the middle of a word, whether in code, a comment or a string.
11. Describing a keyword as an operator too never changes the name of its block. So with `else` described as "otherwise", its block still ends as "end else".

## Other rules
These are the rules that neither SPEC.md nor README.md gives.

### Words and punctuation
- An empty line is "blank", and one whose punctuation would all be left out is read out in full.
- A word with no vowel is spelled out, as in "h t t p".
- Brief speech leaves out an undescribed `,` `.` `:` or `;`, apart from a dot before a number or next to another dot, even one that's part of a marker. Normal speech leaves out a line's final `;`. Any other undescribed symbol counts as an operator.
- An accent that isn't on a letter, such as a stroke through `=`, is named by its decimal code at every level. The exception is one that's taken for the end of a contraction, which is among README.md's limits.
- At full detail, an operator is spelled by its characters, since two could share a wording. An abbreviation is followed by its expansion, and a character outside ASCII is named by its decimal code.

### Comments and strings
- At normal detail, a comment's single `,` `.` `:` `;` and backticks are left out, apart from a dot before a number. A run of one symbol is counted, as in "2 colon".
- A string that isn't multiline ends with its line, and is announced as unclosed, unless the line ends in its escape.
- A `one_character` string may hold its own quote, as `'''` does in Ada. A quote that is its own escape stands for itself only when all of it is doubled.
- A letter that's escaped is still a letter, so the `EOF` of `\nEOF` closes nothing.

### Brackets
- A `}` also ends any `(` or `[` left open inside it, and each is announced as missing. Any other bracket that doesn't fit is called unmatched, and closes nothing.
- A quoted key can name a block, and one such as `"0xDB"` is "0 x d b" at every level.

### Brackets in operators
- Such a bracket is spoken at its own column, and the wording at all of the operator's. At full detail, what it closes comes straight after it, even in the middle of the operator.
- A pair isn't empty if any more of the operator is between its brackets, as in `[||]`. Below full detail, an empty pair is spoken where its opening bracket would be: after the wording of `#{` or `[]`, and before that of `))`.
- At normal detail, a pair is around an operator only if it's around all of it. So with `[|` described, the `]` of `[| a ]` is left out.
- For naming blocks, an operator that has brackets counts as just those brackets. So it doesn't carry a block's name on to the next line, as other operators do.

### Indentation and headings
- Only `spoken` confirms an announcement. So one that was sent with no pace is still unheard if a pace is set and an interrupt then comes.
- After a `restart` or a new language, nothing is owed for an earlier announcement, even if an interrupt then discards it.
- A line that isn't a statement, such as a comment, still says "inside NAME" after "indent at", however shallow it is.
- In a heading, one word directly follows another if only spaces and comments are between them, on the same line.
- In a heading, any name can follow a keyword from `definitions`, even another keyword, as in "def match". A keyword that's in `blocks` too takes a second keyword if there is one, and otherwise a name.

### Refusals and closing
- A line that's discarded by an interrupt, or refused by a full queue, still counts toward open blocks and indentation. A line that's refused for another reason doesn't.
- A shutdown drops what's queued, and so does an error that closes the connection. After `malformed` or `too_long`, the phrases that had already been sent, and the error, still wait for a slow reader.
