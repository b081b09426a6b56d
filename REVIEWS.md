# Reviews

## 2027-01-07, at c30fea8
Tried on the built program: the edges of labels, page numbers, split words and spacing; contents pages, schedules, a cover note and a contract given twice; slips in both lists; other formats; each way to write the options, `-p` among them; links, pipes, odd file names, unreadable drafts and closed output; 5,000 drafts in a batch, 20,000 clauses, a 177 MB draft (3 s) and a million of each awkward thing. 60,000 random drafts kept their problems when they were hyphenated, put in capitals, or given separate accents or CR LF. Those and 4,000 random templates caused no crash. Nothing was slow, and nothing was wrong with `--problems-only`.

Below, `\n` is a line's end and `<U+200B>` is that one character. Each run is `clausecheck -t template -f forbidden draft`.

### Bugs, worst first
**1. A web archive or an HTML page, as a browser saves it, passes with a forbidden phrase in it.**
- Template: `Payment\n- The Client shall pay\n`. Forbidden list: `- unlimited liability\n`. Draft:

      From: <Saved by Blink>
      MIME-Version: 1.0
      Content-Type: text/html

      <html><body><p>The Client shall pay. It accepts unlimited&nbsp;liability.</p></body></html>

  That first line is how Chrome and Edge begin a web archive. A second draft has the line `<!-- saved from url=(0014)about:internet -->` and then the same `<html>` line.
- Right: `NOT CHECKED` and exit code 2, for each. README.md says that of a draft in HTML, and NOTES.md of a file that begins as HTML or a web archive does. Without its first line, each draft gets that answer.
- Seen: `PASS` and exit code 0. With `-p` both are hidden, and counted as ready for a lawyer.

**2. In Japanese, a space or a line's end after "ー" hides a forbidden phrase, if a Latin letter follows.**
- The same template. Forbidden list: `- ユーザーID\n` ("user ID"). Draft: `The Client shall pay.\nユーザー\nID`, or the same with `ユーザー ID`.
- Right: one forbidden phrase, on line 2. README.md says that whitespace is ignored in a script without spaces, and `- ユーザID` is found in both `ユーザ\nID` and `ユーザ ID`.
- Seen: `PASS` and exit code 0.
- Likewise, a clause with `- ユーザー` is reported missing from `ユーザーID` and from `ユーザー1名`, though NOTES.md lets its phrase end at any letter in such a script.

**3. An invisible character before a phrase's dash turns the phrase into a required clause, and a sound draft fails.**
- Template: `Term\n= Term\n<U+200B>- Duration\n- This lasts\n`. An empty forbidden list. Draft: `1. Term\n`.
- Right: `PASS`, as without the U+200B, or else a refusal that names line 3, as there is for the same character before `=`. The template shows only one clause.
- Seen: exit code 1, with `missing: "- Duration"` and `looked for "This lasts"`. A dash that a word processor has changed, as in `– Duration`, does the same.

### For the owner to decide
README.md or NOTES.md allows each of these. All were seen.

A bad draft passes, with no warning:
- **A contents page stands in for the body,** if the template has no `>` line. With `= Term` and `= Fees`, a draft whose body has no Term passes if its contents lines look like `1. Term ..... Page 2`, `1. Term ..... 2-3`, `1. Term ..... ii` or `1. Term ------ 2`, or have the page number on the next line. A `-` phrase counts even on a line that ends `..... 2`. A `>` line doesn't help if a cover note has its words first, as in "I hope it is agreed now".
- **Another document supplies a clause.** A contract with no Fees clause passes if a form of subcontract in its schedule has `2. Fees`, or if a cross-reference is wrapped so that a line begins `Section 9. Fees.`
- **Punctuation that's copied into the forbidden list turns that check off.** `- "unlimited liability",`, `- “unlimited liability”.`, `- «unlimited liability»`, `- unlimited liability;` and `- • unlimited liability` are all accepted, and none finds "accepts unlimited liability for loss". Should they be refused, as `- "unlimited liability"` is?
- **Something in the middle hides a forbidden phrase:** a page's footer (`unlimited\nPage 3 of 9\nliability`), a footnote's mark (`unlimited¹ liability`), `unlimited [liability]`, `**unlimited** liability`, `unlimited-liability`, or a Cyrillic і. Of these, the footer is the likeliest in text that came from a PDF.
- **So do some split words:** Word's optional hyphen at a line's end (`unlim<U+001F>\nited liability`), and a soft hyphen before a soft line break or a page break.
- **A clause is placed on its opposite, or on part of a number.** `- Exclusive licence` is found in `Non–exclusive licence` (an en dash) and in `Non- exclusive licence`. `- 500 units` is found in `1,500 units`.

A sound draft fails:
- **A heading isn't counted** beside a page break or a soft line break with no line's end (`One year.<U+000C>2. Fees`), or if its line ends in three spaces and a number (`1. Term. This Agreement runs until December 31,   2027`). `= Article 4` isn't found in `ARTICLE   4`, though SPEC.md ignores runs of whitespace.
- **A line that ends in a hyphen swallows the next heading.** `as follows-\n\nTERM` has no Term, and no mention is shown to explain why.
- **A forbidden phrase is found across words:** "as is" in `has issued`, and "resale" in `Where - sale`.
