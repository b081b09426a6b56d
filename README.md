# clausecheck

Checks contract drafts against the firm's template. A draft passes if it has every required clause, in order, and no forbidden phrase. Build it with `stet build -o tmp/clausecheck`, and try it:

    $ cd example
    $ ../tmp/clausecheck --template template.txt --forbidden forbidden.txt acme.txt globex.txt
    acme.txt: PASS
    globex.txt: FAIL, 4 problems
      missing: "Governing law"
        looked for "Governing Law" or "This Agreement is governed by"
      out of order: "Liability" should follow "Payment"
        line 6: "2. «Liability Cap»"
        line 10: "3. «Fees and Payment»"
      forbidden: "unlimited liability"
        line 7: "…apply to the Client, who accepts «UNLIMITED liability» for any loss."
      forbidden: "at the Supplier's sole discretion"
        line 11: "Prices may change «at the Supplier’s sole discretion»."

It exits with 0 if every draft passes, 1 if any has a problem, and 2 if something couldn't be checked. All files must be plain text in UTF-8. A draft in another encoding, or in a format such as Word, RTF, PDF or HTML, or one that can't be read, is listed as `NOT CHECKED`, and the others are still checked.

## The two lists
The template has each clause's name, in order, and below it a line for each heading or opening phrase that marks the clause. The name itself isn't searched for.

    Payment
    - Fees and Payment
    - The Client shall pay

The forbidden list has only `- PHRASE` lines. It may be empty. A run takes one of each file, and refuses a second `--template` or `--forbidden`. Both files may have blank lines, and comment lines that begin with `#`.

All that follows a dash is the phrase. A slip that would turn a check off is refused, with exit code 2, the file and the line:
- In either list, a phrase can't both begin and end with a quotation mark, have a `#` after whitespace, or end with a dash. `- "Fees" means` is fine, and so is `- Order#1`, which also finds "Order #1".
- In a template, a comment can't stand between two phrases of one clause, since it may be meant as a clause's name. A phrase that's commented out, as `# - PHRASE`, is fine there.

## How phrases match
- Case is ignored. Any run of whitespace, line breaks included, counts as one space between two words. Beside punctuation, or in a script without spaces such as Chinese, it's ignored.
- A single dash between two letters makes no difference, even with whitespace beside it. So "non-compete", "noncompete" and "non – compete" find each other, and count as one if several are listed, and "unlimited" is found where a line ends after "unlim-". That also means that "re-sign" matches "resign". A soft hyphen that ends a line between two letters counts as a hyphen. A dash doesn't match a space, so list both "third party" and "third-party".
- Curly quotes match straight ones, ´, ʼ and the backtick match an apostrophe, and dashes match hyphens. Invisible characters, such as control characters and other soft hyphens, are ignored. Accents count.
- A clause's phrase has to be whole words. A hyphen that comes directly after a letter makes one word of two, if a letter comes directly after it or first after the line's end. So does a dot that's directly between two digits. So "Exclusive licence" isn't found in "Non-exclusive licence", nor "Section 1" in "Section 1.2". That also means that "V-PAYMENT" is one word, in which "Payment" isn't found. Any other dash or dot ends a word, as in "Term—This", "Term - This", "5-Term" and "Section 1. 2 copies".

## Limits
- A clause is placed at the first occurrence of any of its phrases, even on a contents page or in a cross-reference. A draft whose contents page is in order passes the order check whatever its body does. So choose phrases that only the clause itself would use.
- A forbidden phrase is also found in part of a word: "perpetual" in "perpetually", but also "as is" in "has issued".
- Every clause that fails to come after all those that the template lists before it is out of order. It's told to follow whichever of them stands last in the draft. So moving the first clause to the end reports each of the others, and all of them name the first.
- Other look-alikes don't match, such as full-width or Cyrillic letters for Latin ones.
- A page's header, a line number or markup such as Markdown's `**` hides a phrase if it comes in the middle of it. So export drafts without those.

## What's proved
A draft and the phrases are first *folded*, which removes the differences of case, spacing, hyphenation and typography that are listed above. These are proved for any two lists, as they were read, and any folded draft. They cover runs that finish, and don't rule out a crash.

**The findings** (src/search.stet, src/checker.stet and src/rules.stet):
- Each clause is placed at the first place where one of its phrases stands as whole words. It's listed as missing exactly when there's no such place, and is then on neither side of a violation.
- Every occurrence of a forbidden phrase is listed, once and in the draft's order, whatever it overlaps. Nothing else is listed as one.
- A draft passes exactly when every clause is placed, the placements increase in the template's order, and no forbidden phrase occurs.
- A clause has an order violation exactly when it fails to start after some earlier clause of the template. The violation names whichever of those stands last in the draft, and that one is never out of order itself.
- Missing clauses and violations are each listed in the template's order, with no clause twice.

**The report** (src/report.stet and src/lines.stet):
- It's the heading for a pass, or else the heading for a failure and then one entry for each finding. That heading is given the number of entries.
- A line number is one more than the number of line endings before the place that's quoted.

**The command** (src/main.stet), once its options and both lists have been accepted:
- Each draft is read and has its own report printed, in the order given. Only a failure to print stops that early.
- A draft that couldn't be read gets the report for that, and never counts as a pass. The exit code is 0 exactly when every draft passed and every report was printed.

The proofs rely on the claims of Stet's libraries, above all that multi_search's `find` returns the leftmost and longest match.

## What's only tested
- Folding, what counts as a whole word, and the way back from a folded phrase to its place in the draft. So it's only tested that case, spacing and hyphenation hide no phrase, that no clause is placed on part of a word or a number, and which place a line number is worked out for.
- The wording of each heading and entry, with the names and quotations in it, and that the shorter of two phrases that start together is quoted.
- Reading the options, the drafts and the two lists, and handing those lists to the checker. That includes refusing a second list, a slip in a list, or a file that isn't plain text in UTF-8. Other formats are recognized only by how they begin.
- Whether an exit code other than 0 is 1 or 2.

The tests compare the command's whole output with a slow model (src/model.tests), on generated drafts that have curly quotes, odd apostrophes, dashes, split words, dotted numbers, invisible characters, separate accents, ß and each kind of line ending. Folding is also tried on every character up to U+1FFFF. The scripts in test/ run the built program on real files and on very large ones.

That a quotation's span lies inside the draft is checked at run time, and the program would stop if it didn't.
