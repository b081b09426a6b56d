# Notes

## Rules that must always hold
1. A draft passes exactly when it has every required clause, in the template's order, no forbidden phrase, and the start of its body if the template marks one.
2. A clause is placed at the first occurrence of its phrases that counts, and a later one never changes that. A mention that doesn't count never places a clause, puts one out of order, or hides a later one that counts.
3. A mention never counts before the body, or if it's part of a word such as "non-exclusive" or "can't", or of a number such as 1.2 or 1,500 in any script's digits. A heading never counts in running text, or on a line that ends in a page number.
4. An order violation names a clause that really is out of place, and an earlier clause of the template that it failed to follow. A missing clause is reported as missing, never as out of order, and it hides no violation among the others.
5. Every occurrence of a forbidden phrase is reported once, whatever it overlaps, whatever its case or spacing, however often it's listed, and before the body too. README.md's limits give the few spellings that aren't recognized.
6. Hyphenating a word of a draft between two letters, at a line's end, a page break or a soft line break, and with any kind of hyphen, never changes which problems are found.
7. A report lists each problem once, and its heading says how many there are. Its line numbers and quotations lead to the words in the user's own draft, whose lines are counted from its top, wherever the body starts.
8. No file that the user names is silently left out. A draft that couldn't be checked never looks like a pass, and doesn't stop the others from being checked. A command with a second template or forbidden list is refused, and checks nothing.
9. `--problems-only` never changes which problems a draft has, how they're worded, or the exit code. It hides only the drafts that pass, and only those are counted as ready for a lawyer.

## Other rules

### Files and lines
- A draft or a list isn't plain text if it has a NUL, or if it begins with `<!--` or as RTF, PDF, PostScript, XML or HTML does, whatever its name. Only a byte order mark and then spaces, tabs, line ends or page breaks may come before that beginning.
- The `MIME-Version:` of an email has to begin its line, and may be in any case. The first paragraph starts after any whitespace, and ends at a line that has only whitespace.
- A soft line break or a page break (U+000B, U+000C, U+0085, U+2028 or U+2029) doesn't end a line. In a draft it's whitespace, unless it splits a word after a hyphen. A list with one in the middle of a line is refused.

### The two lists
- A template needs at least one clause, and no two may have the same name. A dash is enough to tell two names apart.
- A phrase can't begin with a dash, so `-- PHRASE` and a divider such as `-----` are refused. Nor is `# -----` or `# =====` a phrase that's commented out. A phrase may begin with `#`, as in `- #9 Law`, and after a dash it may begin with `=` or `>`.
- Any comment may stand between two `>` lines, since they belong to no clause.
- Whatever matches an apostrophe counts as a quotation mark at a phrase's ends, so a phrase between backticks is refused.
- The marks that can't end a forbidden phrase include the full-width ones, 、 and 。, and Arabic's comma and semicolon, but not "…". Its « and » may face either way. A bullet is •, ‣, ⁃, ∙, ·, ・, a geometric shape, a dingbat, one of Word's symbol characters, or a `*` with whitespace after it.

### Matching
- Case is ignored by Unicode's default rules, so ß matches ss.
- Low quotes such as „ count as curly quotes, but « and » don't.
- Whitespace between two digits is ignored if it's beside punctuation or a Thai digit, so "1, 500" matches "1,500". A clause's phrase may still start or end there.

### Words and numbers
- The hyphens that make one word of two are `-`, U+2010, U+2011 and Word's non-breaking hyphen, U+001E, which matches like any dash. A soft hyphen only counts as one if it comes directly after the letter. After a hyphen that ends a line, blank lines don't end the word.
- In a script without spaces, a clause's phrase may start or end at any letter, apart from README.md's limit on "ー". A hyphen in the middle of a line stops that, but one at a line's end doesn't, because of rule 6. Nor does an apostrophe with such a letter, or "ー", on either side.
- A prime (′) and the full-width and Armenian apostrophes make one word of two as `'` does, though they don't match it.
- Arabic's decimal and thousands separators join two digits as a dot does. A full-width dot or comma only joins two full-width digits.

### Headings
- A label's number may have any script's digits and any number of parts, with whitespace beside its dots, so "4. 3 Term" has one. Its closing bracket is a round one. A run of I, V and X is letters, so "IV Term" has no label.
- A label's word needs whitespace before a letter, so "Party" isn't "Part Y", but not before a number or a bracket, as in "Section4".
- A dash or a bullet before a heading or its label keeps it from counting, and so does a dash after a heading that has no label. "…" after a heading isn't a dot.
- If a heading wraps, only its last line is looked at for a page number. A heading's own last digits can be one, so `= Schedule 1` doesn't count where a tab comes before the 1.

### The report
- Two clauses on one line are ordered by where they stand in it. If they start at the same character, the later one in the template is out of order, and only the first is ever named as the one to follow.
- A draft's problems are listed by kind: a missing start of the body, missing clauses, order violations, and then forbidden phrases.
- A phrase that runs over several lines has the number of its first. A control character, even Word's optional hyphen, is quoted as U+FFFD.
- Standard error says how many drafts couldn't be checked.
- `--problems-only` may be given twice, which changes nothing. If the line that counts the batch can't be printed, the exit code is 2.
