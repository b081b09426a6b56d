# clausecheck

Checks contract drafts against the firm's template. A draft passes if it has every required clause, in order, and no forbidden phrase. Build it with `stet build -o tmp/clausecheck`, and try it:

    $ cd example
    $ ../tmp/clausecheck --template template.txt --forbidden forbidden.txt acme.txt globex.txt
    acme.txt: PASS
    globex.txt: FAIL, 4 problems
      missing: "Governing law"
        looked for "Governing Law" or "This Agreement is governed by"
      out of order: "Liability" should follow "Payment"
        line 6: "2. «Liability Cap»"
        line 10: "3. «Fees and Payment»"
      forbidden: "unlimited liability"
        line 7: "…apply to the Client, who accepts «UNLIMITED liability» for any loss."
      forbidden: "at the Supplier's sole discretion"
        line 11: "Prices may change «at the Supplier’s sole discretion»."

It exits with 0 if every draft passes, 1 if any has a problem, and 2 if something couldn't be checked. All files must be plain text in UTF-8. A draft that isn't, or that can't be read, is listed as `NOT CHECKED`, and the others are still checked.

## The two lists
The template has each clause's name, in order, and below it a line for each heading or opening phrase that marks the clause. The name itself isn't searched for.

    Payment
    - Fees and Payment
    - The Client shall pay

The forbidden list has only `- PHRASE` lines. A run takes one of each file, and refuses a second `--template` or `--forbidden`. Both files may have blank lines, and comment lines that begin with `#`.

## How phrases match
- Case is ignored, and any run of whitespace, line breaks included, counts as one space.
- Curly quotes match straight ones, and dashes match hyphens. Invisible characters, such as soft hyphens, are ignored. Accents count.
- A clause's phrase has to be whole words. A forbidden phrase is also found in part of a word.
- A clause is placed at the first occurrence of any of its phrases, even in a table of contents or a cross-reference. So choose phrases that only the clause itself would use.

## What's proved
Given the places where the phrases were found, it's proved (in src/rules.stet) that:
- Each clause is placed at the earliest of them.
- The verdict is a pass exactly when every clause is placed, the placements increase in the template's order, and no forbidden phrase was found.
- Each order violation pairs a clause with an earlier one of the template that it doesn't start after, and every such clause gets a violation.
- A clause is listed as missing exactly when it wasn't found, and is then on neither side of a violation.
- No forbidden phrase that was found is dropped from the findings.

Finding the phrases is only tested, by examples and against a slow model on generated drafts. Reading the two lists, the choice of which earlier clause to name, the printed report with its line numbers and quotations, and the exit codes are only tested too.
