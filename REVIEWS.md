# Reviews

## 2027-01-07, at c30fea8
Tried on the built program: the edges of labels, page numbers, split words and spacing; contents pages, schedules, a cover note and a contract given twice; slips in both lists; other formats; each way to write the options, `-p` among them; links, pipes, odd file names, unreadable drafts and closed output; 5,000 drafts in a batch, 20,000 clauses, a 177 MB draft (3 s) and a million of each awkward thing. 60,000 random drafts kept their problems when they were hyphenated, put in capitals, or given separate accents or CR LF. Those and 4,000 random templates caused no crash. Nothing was slow, and nothing was wrong with `--problems-only`.

Below, `\n` is a line's end and `<U+200B>` is that one character. Each run is `clausecheck -t template -f forbidden draft`.

### Bugs, worst first
**1. A web archive or an HTML page, as a browser saves it, passes with a forbidden phrase in it.**
- Template: `Payment\n- The Client shall pay\n`. Forbidden list: `- unlimited liability\n`. Draft:

      From: <Saved by Blink>
      MIME-Version: 1.0
      Content-Type: text/html

      <html><body><p>The Client shall pay. It accepts unlimited&nbsp;liability.</p></body></html>

  That first line is how Chrome and Edge begin a web archive. A second draft has the line `<!-- saved from url=(0014)about:internet -->` and then the same `<html>` line.
- Right: `NOT CHECKED` and exit code 2, for each. README.md says that of a draft in HTML, and NOTES.md of a file that begins as HTML or a web archive does. Without its first line, each draft gets that answer.
- Seen: `PASS` and exit code 0. With `-p` both are hidden, and counted as ready for a lawyer.

**2. In Japanese, a space or a line's end after "ー" hides a forbidden phrase, if a Latin letter follows.**
- The same template. Forbidden list: `- ユーザーID\n` ("user ID"). Draft: `The Client shall pay.\nユーザー\nID`, or the same with `ユーザー ID`.
- Right: one forbidden phrase, on line 2. README.md says that whitespace is ignored in a script without spaces, and `- ユーザID` is found in both `ユーザ\nID` and `ユーザ ID`.
- Seen: `PASS` and exit code 0.
- Likewise, a clause with `- ユーザー` is reported missing from `ユーザーID` and from `ユーザー1名`, though NOTES.md lets its phrase end at any letter in such a script.

**3. An invisible character before a phrase's dash turns the phrase into a required clause, and a sound draft fails.**
- Template: `Term\n= Term\n<U+200B>- Duration\n- This lasts\n`. An empty forbidden list. Draft: `1. Term\n`.
- Right: `PASS`, as without the U+200B, or else a refusal that names line 3, as there is for the same character before `=`. The template shows only one clause.
- Seen: exit code 1, with `missing: "- Duration"` and `looked for "This lasts"`. A dash that a word processor has changed, as in `– Duration`, does the same.

### For the owner to decide
README.md or NOTES.md allows each of these. All were seen.

A bad draft passes, with no warning:
- **A contents page stands in for the body,** if the template has no `>` line. With `= Term` and `= Fees`, a draft whose body has no Term passes if its contents lines look like `1. Term ..... Page 2`, `1. Term ..... 2-3`, `1. Term ..... ii` or `1. Term ------ 2`, or have the page number on the next line. A `-` phrase counts even on a line that ends `..... 2`. A `>` line doesn't help if a cover note has its words first, as in "I hope it is agreed now".
- **Another document supplies a clause.** A contract with no Fees clause passes if a form of subcontract in its schedule has `2. Fees`, or if a cross-reference is wrapped so that a line begins `Section 9. Fees.`
- **Punctuation that's copied into the forbidden list turns that check off.** `- "unlimited liability",`, `- “unlimited liability”.`, `- «unlimited liability»`, `- unlimited liability;` and `- • unlimited liability` are all accepted, and none finds "accepts unlimited liability for loss". Should they be refused, as `- "unlimited liability"` is?
- **Something in the middle hides a forbidden phrase:** a page's footer (`unlimited\nPage 3 of 9\nliability`), a footnote's mark (`unlimited¹ liability`), `unlimited [liability]`, `**unlimited** liability`, `unlimited-liability`, or a Cyrillic і. Of these, the footer is the likeliest in text that came from a PDF.
- **So do some split words:** Word's optional hyphen at a line's end (`unlim<U+001F>\nited liability`), and a soft hyphen before a soft line break or a page break.
- **A clause is placed on its opposite, or on part of a number.** `- Exclusive licence` is found in `Non–exclusive licence` (an en dash) and in `Non- exclusive licence`. `- 500 units` is found in `1,500 units`.

A sound draft fails:
- **A heading isn't counted** beside a page break or a soft line break with no line's end (`One year.<U+000C>2. Fees`), or if its line ends in three spaces and a number (`1. Term. This Agreement runs until December 31,   2027`). `= Article 4` isn't found in `ARTICLE   4`, though SPEC.md ignores runs of whitespace.
- **A line that ends in a hyphen swallows the next heading.** `as follows-\n\nTERM` has no Term, and no mention is shown to explain why.
- **A forbidden phrase is found across words:** "as is" in `has issued`, and "resale" in `Where - sale`.

## 2027-01-07, at 70ed747
The code is as it was in the review above, so its three bugs stand. This one looked elsewhere, on the built program:
- 34,000 drafts built from a known answer, in 17 languages, with contents pages, labels, repeated clauses, odd whitespace and split words. Every problem, line number and quoted phrase was right.
- Every script's digits, apostrophes inside words, encodings that can pass for UTF-8, byte order marks in the lists, and quotations from lines with no ordinary spaces.
- File names that look like options or aren't UTF-8, a list or a report among the drafts, a draft cut off inside a character, few file handles, and a full or closed standard error.
- Forbidden lists of up to 100,000 phrases (6 s), and phrases that nearly match everywhere. Only contrived input was slow: the worst took 27 s, with a million spaces inside a clause's phrase that 3,000 violations quote. Nothing crashed.

The notation is as above.

### Bugs, worst first
**4. A clause is placed on part of a number in Thai, Lao, Khmer or Burmese digits, and a bad draft passes.**
- Template: `Scope\n- ข้อ ๑\n` ("Clause 1"). An empty forbidden list. Draft: `ข้อ ๑๒\n` ("Clause 12").
- Right: `missing: "Scope"` and exit code 1, by rule 11 of NOTES.md. That is the answer for `- ข้อ 1` in `ข้อ 12`, and for `- ข้อ ๑` in `ข้อ ๑.๒`. NOTES.md lets a phrase in these scripts end at any letter, but these are digits.
- Seen: `PASS` and exit code 0.
- Likewise at a phrase's start: `- ๕ วัน` ("5 days") and `= ๕ วัน` are both found in `๑๕ วัน` ("15 days").

**5. A clause is placed on the part of a word before its apostrophe, even where the word means the opposite.**
- Template: `Exit\n- The Client can\n`. An empty forbidden list. Draft: `The Client can't terminate.\n`, with a straight or a curly apostrophe.
- Right: `missing: "Exit"` and exit code 1, as for `The Client cannot terminate.` README.md says that a clause's phrase has to be whole words, and rule 11 that it's never placed on part of one. Neither says that an apostrophe ends a word.
- Seen: `PASS` and exit code 0.
- `- The Supplier` is also placed on `The Supplier’s`. An owner could want that, or `- exclusivité` in `l'exclusivité`, so those aren't counted as bugs.

**6. A draft in ISO-2022-JP or UTF-7 is checked as if it were UTF-8, and passes with a forbidden phrase in it.**
- Template: `Payment\n- The Client shall pay\n`. Forbidden list: `- 無限責任\n` ("unlimited liability"). Draft: `The Client shall pay.\n無限責任\n` in ISO-2022-JP, the traditional encoding of Japanese email. Its second line is `<U+001B>$BL58B@UG$<U+001B>(B`.
- Right: `NOT CHECKED` and exit code 2. README.md says that of a draft in another encoding, and the same draft gets that answer in Shift JIS and EUC-JP.
- Seen: `PASS` and exit code 0.
- Likewise, `- Supplier's sole discretion` isn't found in UTF-7's `Supplier+IBk-s sole discretion`. Both encodings use only ASCII's bytes, so the owner may prefer to have README.md name them as a limit.

Two more inputs for the bugs above:
- Bug 1: a saved email passes too. Use its template and list, with `From: a@example.com\nMIME-Version: 1.0\nContent-Transfer-Encoding: quoted-printable\n\nThe Client shall pay.\nunlim=\nited liability`.
- Bug 3: a comment turns into a required clause too. With `Term\n= Term\n<U+200B># Old\n- This lasts\n`, the draft `1. Term\n` is missing "# Old".

### For the owner to decide
README.md or NOTES.md allows each of these. All were seen, and none is in the list above.

A bad draft passes, with no warning:
- **A template that's a title and a bulleted list asks for only one of its items.** `Required clauses\n- Definitions\n- Payment\n- Governing Law\n` is one clause with three phrases, so the draft `1. Payment` passes. A pass doesn't say how many clauses were looked for.
- **A second list is taken for a draft if it has no option of its own,** as when `-t templates/*` matches two files. With `-p -t first second -f forbidden draft`, a draft that lacks a clause of `second` gave `2 drafts: 0 with problems, 2 ready for a lawyer`. A template, or an earlier report, can itself pass as a draft, since it quotes the `-` phrases.
- **A forbidden list that's empty by accident** looks the same as one that's meant to be, as with `-f <(cat misspelt)`.
- **A note or a second phrase on a forbidden line turns that check off:** `- unlimited liability (see memo)`, `- unlimited liability, sole discretion`, and `-> unlimited liability`.
- **Capitals hide a forbidden phrase in some languages,** and a clause on liability is often in capitals. Greek drops its accents there, and French often does, so `- απεριόριστη ευθύνη` isn't found in `ΑΠΕΡΙΟΡΙΣΤΗ ΕΥΘΥΝΗ`, nor `- responsabilité illimitée` in `RESPONSABILITE ILLIMITEE`. Nor is the Turkish `- sınırsız sorumluluk` found in `SINIRSIZ SORUMLULUK`.
- **So does text that an earlier conversion damaged:** `Supplierâ€™s` or `Supplier<U+FFFD>s` for "Supplier's", a U+200B in place of a space, and the radical U+2F00 for 一. So does a Korean word that's wrapped with no hyphen (`무한\n책임`).
- **A clause that was struck out still counts** if its heading stays, as in `1. Term. [Intentionally deleted]`.
- **A wrapped entry on a contents page places a clause.** `= Term` counts in `1. Term\n   and Renewal ..... 2`.
- **Chinese numerals count as letters,** so `- 五日` ("5 days") is found in `十五日` ("15 days").

A sound draft fails, though the report shows the mention:
- **A heading that's written with its own label or colon** doesn't count if its line goes on: `= Article 4` in `Article 4. Term`, and `= Term:` in `1. Term: one year`.
- **Nor does a heading that runs into its text with no label on that line,** as in `Term. This lasts` and `1.\nTerm. This lasts`.
