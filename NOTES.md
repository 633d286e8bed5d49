# Notes

## Open questions
- **What is an "unmatched" bracket in a stream?** A line is spoken before the next one arrives, so the server can't know whether an opening bracket will ever be closed. It takes the safe reading: every bracket without a partner on its own line is spoken.
- **Do "the same phrases" include their columns?** She can't hear columns, so the phrases' words alone have to differ. Words that are spelled differently but sound alike, such as `sum` and `some`, count as different.
- **What is "still queued"?** The spec doesn't say how phrases are paced. An editor may ask to be sent only a few phrases ahead of its synthesizer. If it doesn't, they go as fast as it reads them.

## Rules that must always hold
1. At full detail, two different lines never give me the same phrases.
2. I hear every operator, at every level of detail.
3. I hear every bracket that has no partner on its line, at every level of detail.
4. Once my interrupt is acknowledged, I get no phrase from before it.
5. Unless I interrupt, I get every phrase once and in order, or I'm told that its line was refused.
6. Every phrase points to the columns that it came from.
