# Notes

## Open questions about the spec
- Should a space or an apostrophe between two digits join them, as in the French "1 500" and the Swiss "1'500"? Rule 11 suggests so, but only the dot and the comma were asked for, and a space also stands between two numbers. So today "500 units" is found in both.

## Rules that must always hold
1. A draft passes exactly when it has every required clause, in the template's order, no forbidden phrase, and the start of its body if the template marks one.
2. A clause is placed at the first occurrence of its phrases that counts. A later one never changes that. A mention that doesn't count never places a clause, puts one out of order, or hides a later one that counts.
3. An order violation names a clause that really is out of place, and an earlier clause of the template that it failed to follow.
4. A missing clause is reported as missing, never as out of order, and it hides no violation among the others.
5. Every occurrence of a forbidden phrase is reported once, whatever it overlaps, whatever its case or spacing, and before the body too. README.md's limits give the few spellings that aren't recognized.
6. A line number and a quotation lead me to the words in my own draft. Lines are counted from its top, wherever the body starts.
7. A draft that couldn't be checked never looks like a pass, and doesn't stop the others from being checked.
8. No list that I name is left out of the check. A command with a second template or forbidden list is refused, and checks nothing.
9. A report lists each problem once, and its heading says how many there are.
10. Hyphenating a word of a draft between two letters, at a line's end, a page break or a soft line break, and with any kind of hyphen, never changes which problems are found.
11. A clause is never placed on part of a word, even one with a hyphen or an apostrophe such as "can't", or of a number such as 1.2 or 1,500, in any script's digits.
12. A heading never places a clause in running text or on a line that ends in a page number, and no phrase places one before the body.
13. `--problems-only` never changes which problems a draft has, how they're worded, or the exit code. It hides only the drafts that pass, and only those are counted as ready for a lawyer.

## Other rules
- Two clauses that start at the same character don't increase, so the later one in the template is out of order, and only the first is ever named as the one to follow. Two on one line are ordered by where they stand in it.
- If two of a clause's phrases start at its placement, the shorter one is quoted.
- A label's number may have any script's digits and any number of parts, with whitespace beside its dots, so "4. 3 Term" has one. Its closing bracket is a round one. A run of I, V and X is letters, so "IV Term" has no label.
- A label's word needs whitespace before a letter, so "Party" isn't "Part Y", but not before a number or a bracket, as in "Section4".
- A dash or a bullet before a heading or its label keeps it from counting, and so does a dash after a heading that has no label. "…" after a heading isn't a dot.
- If a heading wraps, only its last line is looked at for a page number. A heading's own last digits can be one, so "= Schedule 1" doesn't count where a tab comes before the 1.
- A forbidden phrase that's listed twice is reported once for each occurrence. The forbidden list may be empty, but a template may not, and no two of its clauses may have the same name. A dash is enough to tell two names apart.
- A phrase's case is ignored by Unicode's default rules, so ß matches ss, and the Turkish İ and ı don't match i.
- A space beside punctuation is ignored between digits too, so "1. 2" matches "1.2", and "1, 500" matches "1,500". Whitespace between two Thai digits is ignored too, but a clause's phrase may start or end there.
- Arabic's decimal and thousands separators join two digits as a dot does. A full-width dot or comma only joins two full-width digits.
- Low quotes such as „ count as curly quotes, but « and » don't. The control character U+001E, which is Word's non-breaking hyphen, counts as a dash.
- The hyphens that make one word of two are `-`, U+2010, U+2011 and U+001E. After one that ends a line, blank lines don't end the word.
- In a script without spaces, such as Chinese or Thai, a clause's phrase may start or end at any letter, apart from the limit on "ー" in README.md. A hyphen in the middle of a line stops that, but one at a line's end doesn't, because of rule 10.
- An apostrophe only makes one word of two if neither letter is from such a script. A prime (′) and the full-width and Armenian apostrophes do that too, though they don't match `'`.
- A soft hyphen at a line's end only counts as a hyphen if it comes directly after the letter. Word's optional hyphen, U+001F, is a soft hyphen, but is quoted as U+FFFD like any control character.
- A line ends with LF, CR LF or a lone CR. A soft line break or a page break (U+000B, U+000C, U+0085, U+2028 or U+2029) is only whitespace in a draft, unless it splits a word after a hyphen. A list with one in the middle of a line is refused.
- A phrase can't begin with a dash, so a list with `-- PHRASE` or a divider such as `-----` is refused. Nor is `# -----` or `# =====` a phrase that's commented out. After a dash, a phrase may begin with `=` or `>`.
- Any comment may stand between two `>` lines, since they belong to no clause. A clause's name can't begin with `=` or `>` even behind an invisible character.
- A phrase may begin with `#`, as in `- #9 Law`. Whatever matches an apostrophe counts as a quotation mark at a phrase's ends, so a phrase between backticks is refused too.
- The marks that can't end a forbidden phrase include the full-width ones, 、 and 。, and Arabic's comma and semicolon, but not "…". Its « and » may face either way. A bullet is •, ‣, ⁃, ∙, ·, ・, a geometric shape, a dingbat, one of Word's symbol characters, or a `*` with whitespace after it.
- A draft's problems are listed by kind: a missing start of the body, missing clauses and then order violations, both in the template's order, and then forbidden phrases in the draft's order. A phrase that runs over several lines has the number of its first.
- A file with a NUL in it isn't plain text, and is refused like one that isn't UTF-8. So is one that begins as RTF, PDF, PostScript, XML or HTML does, or with `<!--`, whatever its name. So is one whose first paragraph has a line that begins with `MIME-Version:`, in any case. That paragraph starts after any whitespace, and ends at a line that has only whitespace. All this goes for the two lists too.
- The line that counts a batch has no third count, so a draft that's `NOT CHECKED` is among those "with problems". Standard error says how many there are.
- `--problems-only` may be given twice, which changes nothing. If a report can't be printed, no line counts the batch, and if that line can't be, the exit code is 2.
