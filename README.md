# clausecheck

clausecheck is a command for paralegals who check contract drafts against the firm's template before a lawyer reads them. A draft passes if it has every required clause, in the template's order, and none of the phrases that the firm forbids. For any other draft, the command lists the problems, with line numbers and quotations.

It compares wording and doesn't understand it, so read the [limits](#limits) before you rely on a pass.

## Checking drafts
You need two lists and your drafts, all as plain text in UTF-8. The folder example/ has a set to try.

The first list is the template, example/template.txt. It names the required clauses in order. Below each name are the headings (`=`) and the phrases (`-`) that mark that clause. The `>` lines are optional, and say where the body of a contract begins, so that a contents page isn't taken for the clauses.

    # The body begins after the first of these. No clause is looked for before it.
    > It is agreed
    > Now, therefore

    # The required clauses, in order. Below each name are the headings (=) and phrases (-) that mark it.
    Definitions
    = Definitions
    - In this Agreement, the following terms

    Payment
    = Fees and Payment
    - The Client shall pay

    Liability
    = Limitation of Liability
    = Liability Cap

    Governing law
    = Governing Law
    - This Agreement is governed by

The second list, example/forbidden.txt, has the forbidden phrases.

    # Wording that the firm never accepts.
    - unlimited liability
    - at the Supplier's sole discretion

From the top of the project, build the command and check the two example drafts:

    stet build -o tmp/clausecheck
    cd example
    ../tmp/clausecheck --template template.txt --forbidden forbidden.txt acme.txt globex.txt

The check prints this report, with the words that it found between « and ». Line 6 of globex.txt is on its contents page, so that mention of Governing Law doesn't count.

    acme.txt: PASS
    globex.txt: FAIL, 4 problems
      missing: "Governing law"
        looked for heading "Governing Law" or "This Agreement is governed by"
        mentioned on line 6: "4. «Governing Law»"
      out of order: "Liability" should follow "Payment"
        line 13: "2. «Liability Cap»"
        line 17: "3. «Fees and Payment»"
      forbidden: "unlimited liability"
        line 14: "…apply to the Client, who accepts «UNLIMITED liability» for any loss."
      forbidden: "at the Supplier's sole discretion"
        line 18: "Prices may change «at the Supplier’s sole discretion»."

The command exits with 0 if every draft passes, with 1 if any has a problem, and with 2 if something couldn't be checked. A draft that can't be read or isn't plain text, such as a Word file, is listed as `NOT CHECKED`, and the others are still checked.

For a large batch, add `--problems-only`, or `-p`. It leaves out the drafts that pass, and ends with a count, which here is `2 drafts: 1 with problems, 1 ready for a lawyer`.

## What's proved and what's only tested
What the checker decides is proved, but how it reads the text is only tested. Before it searches, it *folds* the draft and the phrases, which evens out case, spacing, hyphenation and typography. A mistake in folding, or in telling a whole word or a heading, could let a bad draft pass even though every proof holds.

These things are proved of the findings:
- A draft passes exactly when it has every clause, in the template's order, no forbidden phrase, and the start of its body if the template marks one.
- Every occurrence of a forbidden phrase is listed once, in the draft's order, whatever it overlaps. Nothing else is listed as one.
- The body begins after the first `>` phrase that stands as whole words, or the shorter if two start together. Without one the whole draft is the body, and its start is reported missing exactly when the template has `>` phrases.
- Each clause is placed where one of its phrases first counts, which means in the body, as whole words, and as a heading if it's a `=` phrase. It's missing exactly when none counts. If a missing clause is mentioned in whole words, the mention that's picked is the first in the body, or else the first in the draft.
- A clause is out of order exactly when it doesn't start after all the clauses that the template lists before it, leaving aside missing ones. It's told to follow whichever of those stands last in the draft, which is never out of order itself.
- Missing clauses and order violations are each listed in the template's order, with no clause twice. No violation names a missing clause.

These are proved of the output, once the options and both lists have been accepted:
- Each draft is checked and reported in the order given, and only a failure to print stops that early.
- A draft that passes gets only its `PASS` line. One that fails gets a `FAIL` line with the number of problems, and then one entry for each. One that couldn't be read gets a `NOT CHECKED` line, and never counts as a pass.
- Lines are counted correctly, whether they end with LF, CR LF or CR.
- `--problems-only` hides exactly the drafts that pass, and changes no other report. The count is printed only with that option, once and last, and never after a report that couldn't be printed. It's made from the true number of drafts and of passes.
- The exit code is 0 exactly when every draft passed and all of that output was printed.

The proofs cover runs that finish, and don't rule out a crash. For instance, the program checks as it runs that each quotation lies inside the draft, and would stop if one didn't. The proofs also rely on what Stet's libraries claim, above all that their search returns the leftmost and longest match.

These jobs are only tested:
- Folding the text, and telling whole words and headings.
- Reading the options, the drafts and the two lists, and handing those lists to the checker. That includes refusing a second list, a slip in a list, or a file that isn't plain text.
- Wording the report and the count. That includes an entry's names, which words it quotes and gives a line for, and the number of drafts "with problems".
- Choosing between the exit codes 1 and 2.

The tests compare the command's whole output with a slow model, on generated drafts that are full of awkward spellings and layouts. They also try folding on every character up to U+1FFFF, and whole words on each of those letters and digits. The scripts in test/ run the built program on real files and on very large ones. To run it all, use `stet prove` and `stet test --scripts`.

## The finer rules

### Files and options
A run takes one `--template`, or `-t`, and one `--forbidden`, or `-f`, and refuses a second of either. Besides other encodings, the formats that aren't plain text include Word, RTF, PDF, HTML, and a web archive or an email with a `MIME-Version:` line in its first paragraph.

With `--problems-only`, a draft that's `NOT CHECKED` is still shown, and is counted with those that have problems. A draft that's named twice counts twice. Nothing is counted if the command or either list is refused.

### Writing the lists
Both lists may have blank lines, and comment lines that begin with `#`. The forbidden list otherwise has only `-` lines, and may be empty. In a template, any `>` lines come before the first clause's name. A name isn't searched for, so it needs at least one phrase below it.

All that follows the `-`, `=` or `>` is the phrase. These slips would turn a check off, so they're refused with exit code 2, the file and the line:
- No phrase can both begin and end with a quotation mark, have a `#` after whitespace, or end with a dash. `- "Fees" means` is fine, and so is `- Order#1`, which also finds "Order #1".
- A forbidden phrase can't end with a comma, semicolon, colon or dot, stand between « and », or begin with a bullet such as •. So write `- Acme Inc`, which also finds "Acme Inc."
- A comment can't stand between two phrases of one clause, since it may be meant as a clause's name. A phrase that's commented out, as `# - PHRASE`, `# = PHRASE` or `# > PHRASE`, is fine there.
- A clause's name can't begin with `=` or `>`, and nor can the phrase after one of those, so `=== Money ===` is refused.

### How phrases match
Case is ignored, and so are invisible characters such as control characters, but accents count. Curly quotes match straight ones, dashes match hyphens, and ´, ʼ and the backtick match an apostrophe. Any run of whitespace, line breaks included, counts as one space between two words. It's ignored beside punctuation, and in a script without spaces such as Chinese.

A single dash between two letters makes no difference, even with whitespace beside it. So "non-compete", "noncompete" and "non – compete" find each other, and count as one if several are listed, but "re-sign" also matches "resign". A dash doesn't match a space, so list both "third party" and "third-party".

A word is still whole if it's hyphenated at a line's end, a page break or a soft line break. In those places a soft hyphen counts as a hyphen, and so does Word's optional hyphen (U+001F).

### Where a clause counts
A forbidden phrase is found anywhere, but a clause's phrase only counts if it starts in the body and is whole words. The clause is placed at the earliest that counts, and the shorter is quoted if two start together. These marks make one word of two:
- A hyphen does, if it comes directly after a letter, and a letter comes directly after it or first after the line's end. So "Exclusive licence" isn't found in "Non-exclusive licence", nor "Payment" in "V-PAYMENT". Any other dash ends a word, as in "Term—This", "Term - This" and "5-Term".
- An apostrophe does, if it's directly between two letters of a script with spaces. So "The Client can" isn't found in "The Client can't", nor "The Supplier" in "The Supplier's". List both forms if either should count.
- A dot or a comma does, if it's directly between two digits, and digits that touch are one number in any script. So "Section 1" isn't found in "Section 1.2", nor "500 units" in "1,500 units", though it is in "1, 500 units".

A `=` phrase also has to stand as a heading. It can be alone on its line. Or it can come after a label that begins the line, and be followed by the line's end, a dot, a colon or a dash. So "4. Term. This lasts a year" counts for "Term", but "4. Term and Renewal" doesn't. If a heading wraps, its first line has the label and its last has what follows. A line that ends in a hyphenated word goes on into the next.

A label is a number such as 7 or 4.3, one letter from A to Z, or a run of I, V and X. It may follow "Section", "Clause", "Article", "Part" or "§". It may stand in round brackets, or else be followed by one dot, closing bracket, colon or dash. Letters need the word or such a mark, so "a term." has no label. Case, invisible characters and extra whitespace make no difference.

A heading never counts on a line that ends in a page number. A page number is digits after a run of dots and whitespace that's three or more long, or has a tab or "…" in it.

## Limits
These are exceptions to all that's said above.

### Limits that can let a bad draft pass
None of these gives a warning. A list can ask for less than you meant:
- A title with a bulleted list below it is one clause, so any one of its items is enough. A pass doesn't say how many clauses were looked for.
- A note or a second phrase on a forbidden line becomes part of the phrase, as in `- unlimited liability (see memo)`. So does the `>` of `-> unlimited liability`.
- A forbidden list that's empty by accident forbids nothing. A second list that has no option of its own, as when `-t templates/*` matches two files, is taken for a draft, and may even pass.

A forbidden phrase can be missed, and so can a clause's phrase:
- A page's header or footer, a line number, a footnote's mark, a bracket or markup such as Markdown's `**` hides a phrase if it comes in the middle of it. So export drafts without those.
- Text that an earlier conversion damaged hides a phrase too, such as "Supplierâ€™s" or an invisible character in place of a space. So does a Korean word that's wrapped with no hyphen.
- Capitals that drop their accents, as in Greek and often in French, need their own line, so list both "illimitée" and "ILLIMITEE". So do Turkish words with ı or İ, since those don't match i.
- Other look-alikes don't match, such as full-width or Cyrillic letters for Latin ones.
- Whitespace after "ー" can hide a phrase if a Latin letter or a digit follows, so "ユーザーID" isn't found in "ユーザー ID".
- ISO-2022-JP and UTF-7 aren't noticed, since they use only ASCII's bytes, so such a draft is read as UTF-8. Other formats are recognized only by how they begin, or by their first paragraph, so an email with no `MIME-Version:` line is read as plain text.

A clause can be found where it isn't:
- A contents page is kept out only by its page numbers, which stop headings alone, or by a `>` phrase that comes after it. Otherwise it places the clauses, and the draft may pass whatever its body does. "Page 2", "2-3", "ii", a number after dashes and one on the next line aren't page numbers, and a `>` phrase doesn't help if a cover note has its words first.
- A `-` phrase counts anywhere in the body, even in a cross-reference. So use a heading, or a phrase that only the clause itself would use.
- Whatever has a heading's form counts. That includes a cross-reference that's wrapped so that its line begins "Section 4. Term.", a heading in a schedule, and "4. Term. [Intentionally deleted]".
- A space, or a dash that isn't a hyphen, ends a word. So "Exclusive licence" is found in "Non- exclusive licence", and in "Non–exclusive licence" with an en dash.
- A space or an apostrophe between two digits doesn't join them, so "500" is found in "1 500" and "1'500". Chinese numerals count as letters, so "五日" is found in "十五日".

### Limits that can fail a sound draft, or lengthen a report
- A forbidden phrase is also found in part of a word or a number. So "perpetual" is found in "perpetually" and "500 units" in "1,500 units", but also "as is" in "has issued" and "resale" in "Where - sale".
- A template's line that begins with a changed or hidden mark names a clause. That includes `– Duration` with an en dash, and a `-` or `#` that comes after an invisible character. Such a line is only refused if it has no phrase below it, repeats a name, or hides a `=` or `>`.
- Only the labels above are recognized, and not "Schedule 1", "Article One", "4.3(a)", a bullet or Markdown's `#`.
- A heading that runs into its text needs a label on that line, and one that isn't part of the phrase. So "Term. This lasts" doesn't count, nor "Article 4. Term" for `= Article 4`, nor "1. Term: one year" for `= Term:`.
- A page break or a soft line break doesn't begin or end a heading's line. Any number after three spaces at a line's end is taken for a page number, as in `ARTICLE   4`. A line that ends in a letter and a hyphen joins the next word, even a heading after a blank line.
- A clause's phrase can't end between "ー" and a Latin letter or a digit, so "ユーザー" isn't found in "ユーザーID".
- Moving the first clause to the end of a draft reports each of the others as out of order, and all of them name the first.
