# Notes

## Rules that must always hold
1. At full detail, two different lines never give me the same phrases.
2. I hear every operator, at every level of detail.
3. I hear every bracket that has no partner on its line, even one inside an operator, at every level of detail.
4. Once my interrupt is acknowledged, I get no phrase from before it.
5. Unless I interrupt, I get every phrase once and in order, or I'm told that its line was refused.
6. Every phrase points to the columns that it came from.
7. No line, however odd, costs me my connection and its settings, as long as its message is well formed and within 1 MiB.
8. After an unheard change of indentation, and no restart, the next spoken line that has an indentation gives its width.
9. `where` gives or counts every block that's open, innermost first, and none that has ended.
10. Asking where I am never changes the words or the columns of any line's phrases, except that the answer takes room in the queue like any other phrases. If a later line is refused or goes unheard because of that, rule 8 applies, and I hear "indent at".
11. I hear every empty pair, at every level of detail.
12. However slowly I read, closing my sending side loses no phrase that my pace allows.
13. No marker is found in the middle of a word, even inside a comment or a string.
14. Describing a keyword as an operator too never changes the name of its block.

## Other rules
- Every line that's spoken has at least one phrase. An empty one is "blank", and one whose punctuation would all be left out is read out in full.
- The brackets are `()`, `[]` and `{}` in every language.
- A bracket in an operator is spoken at its own column, and the wording at all of the operator's. At full detail, what it closes comes straight after it, even in the middle of the operator.
- At full detail, an empty pair's phrase goes on to give any spaces and tabs in it, as in "empty parens with 2 spaces tab in between". Otherwise `()` and `( )` would break rule 1.
- A pair is empty even if one or both of its brackets are in an operator, but not if any more of the operator is between them, as in `[||]`. Below full detail the operator keeps its wording, and the pair is spoken where its opening bracket would be: after the wording of `#{`, and before that of `))`. An operator that is itself an empty pair, such as `[]`, gets its wording and then "empty brackets".
- At normal detail, a pair is around an operator only if it's around all of it. So with `[|` described, the `]` of `[| a ]` is left out.
- For naming blocks, an operator that has brackets counts as just those brackets. So it doesn't carry a heading on to the next line, as other operators do.
- A symbol that the language doesn't describe is spoken like an operator, by its own name. The exceptions are `,` `.` `:` and `;`, which brief speech leaves out, apart from a dot before a number or next to another dot, even one that's part of a marker. Normal speech leaves out a line's final `;`.
- At normal detail, a comment's single `,` `.` `:` `;` and backticks are left out, apart from a dot before a number. A run of one symbol is counted, as in "2 colon".
- At full detail, an operator is spelled by its characters, since two could share a wording. An abbreviation is followed by its expansion, and a character outside ASCII is named by its decimal code.
- An accent that isn't on a letter, such as a stroke through `=`, is named by its decimal code at every level, apart from the one case in README.md's limits.
- An underscore in a hexadecimal number isn't spoken. `0x12_34` is "0 x 1234" in code, and "0 x 12 34" in a comment or a string. Two underscores in a row between digits aren't spoken either.
- A block that's named by a quoted key such as `"0xDB"` is "0 x d b" at every level.
- A word with no vowel is spelled out, as in "h t t p".
- Indentation is announced as its new width. Blank lines, and lines that begin inside a comment or a string, don't change it, and leave an "indent at" that's owed for the next line.
- Only `spoken` confirms an announcement. So one that was sent with no pace is still unheard if a pace is set and an interrupt then comes.
- After a `restart` or a new language, nothing is owed for an earlier announcement, even if an interrupt then discards it.
- A bracket's name comes from the keyword or the name before it.
- In a heading, one word directly follows another if only spaces and comments are between them, on the same line.
- A keyword that's also described as an operator has its wording only where it's written. So with `else` described as "otherwise", its block still ends as "end else".
- In a heading, any name can follow a keyword from `definitions`, even another keyword, as in "def match".
- A keyword that's in both `blocks` and `definitions` takes a second keyword in a heading if there is one, and otherwise a name.
- A line that isn't a statement, such as a comment, still says "inside NAME" after "indent at", however shallow it is.
- At full detail, the name `inside` isn't marked as literal. It's a phrase by itself, and "inside NAME" is never just that word.
- A `}` also ends any `(` or `[` left open inside it, and each is announced as missing. Any other bracket that doesn't fit is called unmatched, and closes nothing.
- A `one_character` string may hold its own quote, as `'''` does in Ada. A quote that is its own escape stands for itself only when all of it is doubled.
- Rule 13 covers a string's escape too. And a letter that's escaped is still a letter, so the `EOF` of `\nEOF` closes nothing.
- A string that isn't multiline ends with its line, and is announced as unclosed, unless the line ends in its escape.
- A line that's discarded by an interrupt, or refused by a full queue, still counts toward open blocks and indentation. A line that's refused for another reason doesn't.
- A shutdown drops what's queued, and so does an error that closes the connection. After `malformed` or `too_long`, the phrases that had already been sent, and the error, still wait for a slow reader.
