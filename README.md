# clausecheck

Checks contract drafts against the firm's template. A draft passes if it has every required clause, in order, and no forbidden phrase. Build it with `stet build -o tmp/clausecheck`, and try it:

    $ cd example
    $ ../tmp/clausecheck --template template.txt --forbidden forbidden.txt acme.txt globex.txt
    acme.txt: PASS
    globex.txt: FAIL, 4 problems
      missing: "Governing law"
        looked for heading "Governing Law" or "This Agreement is governed by"
        mentioned on line 6: "4. «Governing Law»"
      out of order: "Liability" should follow "Payment"
        line 13: "2. «Liability Cap»"
        line 17: "3. «Fees and Payment»"
      forbidden: "unlimited liability"
        line 14: "…apply to the Client, who accepts «UNLIMITED liability» for any loss."
      forbidden: "at the Supplier's sole discretion"
        line 18: "Prices may change «at the Supplier’s sole discretion»."

It exits with 0 if every draft passes, 1 if any has a problem, and 2 if something couldn't be checked. All files must be plain text in UTF-8. A draft that can't be read, isn't valid UTF-8, or is recognized as another format is listed as `NOT CHECKED`, and the others are still checked. The formats include Word, RTF, PDF, HTML, and a web archive or an email that has a `MIME-Version:` line in its first paragraph. Read the [limits](#limits) before you rely on a pass.

## Showing only the problems
With `--problems-only`, or `-p`, the drafts that pass are left out, and a last line counts the batch:

    $ ../tmp/clausecheck --problems-only --template template.txt --forbidden forbidden.txt acme.txt globex.txt
    globex.txt: FAIL, 4 problems
      missing: "Governing law"
        looked for heading "Governing Law" or "This Agreement is governed by"
        mentioned on line 6: "4. «Governing Law»"
      out of order: "Liability" should follow "Payment"
        line 13: "2. «Liability Cap»"
        line 17: "3. «Fees and Payment»"
      forbidden: "unlimited liability"
        line 14: "…apply to the Client, who accepts «UNLIMITED liability» for any loss."
      forbidden: "at the Supplier's sole discretion"
        line 18: "Prices may change «at the Supplier’s sole discretion»."
    2 drafts: 1 with problems, 1 ready for a lawyer

The other reports and the exit code are the same as without it. A draft that's `NOT CHECKED` is still shown, and is counted with those that have problems. A draft that's named twice counts twice. If the command or either list is refused, nothing is counted.

## The two lists
The template has each clause's name, in order, and below it a line for each heading or opening phrase that marks the clause. The name itself isn't searched for.

    > It is agreed

    Payment
    = Fees and Payment
    - The Client shall pay

- `= PHRASE` is a heading, and only counts where it stands as one.
- `- PHRASE` counts anywhere in the body. A clause may have both kinds, and is placed at the earliest occurrence that counts.
- `> PHRASE` marks the start of the body, which keeps out a contents page that has no page numbers. Any number of these may come before the first clause's name. The body begins where the earliest of them ends, as whole words, or the shorter if two start together. No clause's phrase counts if it starts before that, but forbidden phrases are found everywhere. If the draft has none of them, that's its first problem, and all of it is the body.

If a missing clause's phrase occurs as whole words but doesn't count, the report quotes the first such mention in the body, or else the first in the draft.

The forbidden list has only `- PHRASE` lines. It may be empty. A run takes one of each file, and refuses a second `--template` or `--forbidden`. Both files may have blank lines, and comment lines that begin with `#`.

All that follows the `-`, `=` or `>` is the phrase. These slips would turn a check off, so they're refused, with exit code 2, the file and the line:
- In either list, a phrase can't both begin and end with a quotation mark, have a `#` after whitespace, or end with a dash. `- "Fees" means` is fine, and so is `- Order#1`, which also finds "Order #1".
- A forbidden phrase can't end with a comma, semicolon, colon or dot, stand between « and », or begin with a bullet such as •. So write `- Acme Inc`, which also finds "Acme Inc." Both `- "as is" basis` and `- 100%` are fine.
- In a template, a comment can't stand between two phrases of one clause, since it may be meant as a clause's name. A phrase that's commented out, as `# - PHRASE`, `# = PHRASE` or `# > PHRASE`, is fine there.
- A phrase after `=` or `>` can't begin with either, so `=== Money ===` is refused. A clause's name can't begin with one, a `>` line can't come after a clause's name, and the forbidden list can't have either kind of line.

## How phrases match
- Case is ignored. Any run of whitespace, line breaks included, counts as one space between two words. Beside punctuation, or in a script without spaces such as Chinese, it's ignored.
- A single dash between two letters makes no difference, even with whitespace beside it. So "non-compete", "noncompete" and "non – compete" find each other, and count as one if several are listed, and "unlimited" is found where a line ends after "unlim-". That also means that "re-sign" matches "resign". A dash doesn't match a space, so list both "third party" and "third-party".
- A soft hyphen, or Word's optional hyphen (U+001F), counts as a hyphen if it ends a line between two letters. After any hyphen, a page break or a soft line break splits a word just as a line's end does, so "Non-", a page break and "exclusive" is one word.
- Curly quotes match straight ones, ´, ʼ and the backtick match an apostrophe, and dashes match hyphens. Invisible characters, such as control characters and other soft hyphens, are ignored. Accents count.
- A clause's phrase has to be whole words. A hyphen that comes directly after a letter makes one word of two, if a letter comes directly after it or first after the line's end. So "Exclusive licence" isn't found in "Non-exclusive licence". That also means that "V-PAYMENT" is one word, in which "Payment" isn't found. Any other dash ends a word, as in "Term—This", "Term - This" and "5-Term".
- An apostrophe that's directly between two letters makes one word too, except in a script without spaces. So "The Client can" isn't found in "The Client can't", nor "The Supplier" in "The Supplier's", nor "exclusivité" in "l'exclusivité". List both forms if either should count. 'Term' in single quotes is found.
- A clause's phrase can't start or end between two digits, in any script, and a dot or a comma that's directly between two digits joins them. So "Section 1" isn't found in "Section 1.2", nor "500 units" in "1,500 units". They are found in "Section 1. 2 copies" and "1, 500 units".

## Where a heading counts
A heading matches like any clause's phrase, but has to be one of these:
- Alone on its line, apart from whitespace.
- After a label that begins the line, and followed by the line's end, a dot, a colon or a dash. So "4. Term. This lasts a year" counts for "Term", but "4. Term and Renewal" doesn't.

A label is a number such as 7 or 4.3, one letter from A to Z, or a run of I, V and X. It may follow "Section", "Clause", "Article", "Part" or "§". It may stand in round brackets, or else be followed by one dot, closing bracket, colon or dash. Letters need the word or such a mark, so "a term." has no label. Case, invisible characters and extra whitespace make no difference.

A heading never counts on a line that ends in a page number. That is digits after a run of dots and whitespace that's three or more long, or has a tab or "…" in it.

A heading may wrap, and then its first line has its label and its last has what follows. A word that's hyphenated at a line's end is whole, and its line goes on.

## Limits
These are exceptions to all that's said above, and most can let a bad draft pass with no warning.

**Files and lists**
- ISO-2022-JP and UTF-7 aren't noticed, since they use only ASCII's bytes. Such a draft is checked as if it were UTF-8, and may pass with a forbidden phrase in it.
- A template's line that begins with a changed or hidden mark names a clause. That includes `– Duration` with an en dash, and a `-` or `#` that comes after an invisible character. Such a line is only refused if it has no phrase below it, repeats a name, or hides a `=` or `>`.
- A title with a bulleted list below it is one clause, so any one of its items is enough. A pass doesn't say how many clauses were looked for.
- A note or a second phrase on a forbidden line becomes part of the phrase, as in `- unlimited liability (see memo)`. So does the `>` of `-> unlimited liability`.
- A forbidden list that's empty by accident forbids nothing. A second list that has no option of its own, as when `-t templates/*` matches two files, is taken for a draft, and may even pass.

**Finding a phrase**
- Capitals that drop their accents, as in Greek and often in French, need their own line: list both "illimitée" and "ILLIMITEE". So do Turkish words with ı or İ.
- Whitespace after "ー" can hide a phrase, if a Latin letter or a digit follows: "ユーザーID" isn't found in "ユーザー ID". Nor does a clause's phrase end between those two.
- A page's header or footer, a line number, a footnote's mark, a bracket or markup such as Markdown's `**` hides a phrase if it comes in the middle of it. So export drafts without those.
- So does text that an earlier conversion damaged, such as "Supplierâ€™s" or an invisible character in place of a space, and a Korean word that's wrapped with no hyphen.
- Other look-alikes don't match, such as full-width or Cyrillic letters for Latin ones.
- A forbidden phrase is also found in part of a word or a number: "perpetual" in "perpetually" and "500 units" in "1,500 units", but also "as is" in "has issued" and "resale" in "Where - sale".

**Placing a clause**
- A `- PHRASE` counts anywhere in the body, even in a cross-reference. So use a heading, or a phrase that only the clause itself would use.
- A dash that isn't a hyphen, a space, or an apostrophe between digits ends a word or a number. So "Exclusive licence" is found in "Non–exclusive licence" with an en dash and in "Non- exclusive licence", and "500" in "1 500" and "1'500". Chinese numerals count as letters, so "五日" is found in "十五日".
- Whatever has a heading's form counts. That includes a cross-reference that's wrapped so that its line begins "Section 4. Term.", a heading in a schedule, and "4. Term. [Intentionally deleted]".
- A contents page is kept out only by its page numbers, which stop headings alone, or by a `>` phrase that comes after it. Otherwise it places the clauses, and the draft may pass whatever its body does. "Page 2", "2-3", "ii", a number after dashes and one on the next line aren't page numbers, and a `>` phrase doesn't help if a cover note has its words first.
- Only the labels above are recognized, and not "Schedule 1", "Article One", "4.3(a)", a bullet or Markdown's `#`.
- A heading that runs into its text needs a label on that line, and one that isn't part of the phrase. So "Term. This lasts" doesn't count, nor "Article 4. Term" for `= Article 4`, nor "1. Term: one year" for `= Term:`.
- A page break or a soft line break doesn't begin or end a heading's line. Any number after three spaces at a line's end is taken for a page number, as in `ARTICLE   4`. A line that ends in a letter and a hyphen joins the next word, even a heading after a blank line.
- Every clause that fails to come after all those that the template lists before it is out of order. It's told to follow whichever of them stands last in the draft. So moving the first clause to the end reports each of the others, and all of them name the first.

## What's proved
The proofs cover what the checker decides, but not how it reads the text. Before it searches, it *folds* the draft and the phrases, which evens out case, spacing, hyphenation and typography. Folding is only tested, and so is telling what's a whole word or a heading. A mistake in one of those could let a bad draft pass, even though every rule below holds.

**The findings** (src/search.stet, src/checker.stet and src/rules.stet):
- A draft passes exactly when it has every clause, in the template's order, no forbidden phrase, and the start of its body if the template marks one.
- Every occurrence of a forbidden phrase is listed, once and in the draft's order, whatever it overlaps. Nothing else is listed as one.
- The body begins after the first `>` phrase that stands as whole words, or the shorter if two start together. Without one, the whole draft is the body. Its start is reported missing exactly when the template has `>` phrases and the draft has none as whole words.
- Each clause is placed where one of its phrases first counts: in the body, as whole words, and as a heading if it's an `=` phrase.
- A clause is missing exactly when none of its phrases counts anywhere. No order violation names a missing clause.
- If a missing clause is mentioned in whole words, the mention that's picked is the first in the body, or else the first in the draft.
- A clause is out of order exactly when it doesn't start after all the clauses that the template lists before it, leaving aside missing ones. It's told to follow whichever of those stands last in the draft, and that one is never out of order itself.
- Missing clauses and order violations are each listed in the template's order, with no clause twice.

**The report** (src/report.stet and src/lines.stet):
- A draft that passes gets only its `PASS` line. One that fails gets its `FAIL` line, with the number of problems, and then one entry for each problem.
- Lines are counted correctly, whether they end with LF, CR LF or CR. That an entry gives the line of the right words is only tested.

**The command** (src/main.stet), once its options and both lists have been accepted:
- Each draft is checked and its report is printed, in the order given. Only a failure to print stops that early.
- A draft that couldn't be read gets a `NOT CHECKED` line, and never counts as a pass.
- `--problems-only` hides exactly the drafts that pass, and changes no other report.
- The line that counts the batch is printed only with that option, once and last, and never after a report that couldn't be printed. It's made from the true number of drafts and of passes.
- The exit code is 0 exactly when every draft passed and all of that output was printed.

The proofs cover runs that finish, and don't rule out a crash. They rely on what Stet's libraries claim, above all that multi_search's `find` returns the leftmost and longest match.

## What's only tested
- Folding: that case, spacing, hyphenation and typography hide no phrase, apart from the limits above.
- Whole words: that no clause is placed on part of a word or a number, as they're defined above.
- Headings: where lines begin and end, labels, what may follow, and page numbers (src/headings.stet).
- The report's wording, and all that's inside an entry: its names, and which words it quotes and gives a line for. That includes quoting the shorter of a clause's phrases if two start together.
- The wording of the line that counts the batch, and its number of drafts "with problems", which is the drafts less the passes.
- Reading the options, the drafts and the two lists, and handing those lists to the checker. That includes refusing a second list, a slip in a list, or a file that isn't plain text in UTF-8. Other formats are recognized only by how they begin, or by their first paragraph.
- Whether an exit code other than 0 is 1 or 2.

The tests compare the command's whole output with a slow model (src/model.tests), on generated drafts that have labels, page numbers, curly quotes, odd apostrophes, dashes, split words, numbers with dots, commas and Thai digits, invisible characters, separate accents, ß, page breaks and each kind of line ending. Folding is also tried on every character up to U+1FFFF, and whole words on each of those letters and digits. The scripts in test/ run the built program on real files and on very large ones.

That a quotation's span lies inside the draft is checked at run time, and the program would stop if it didn't.
