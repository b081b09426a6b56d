import sim
import server/scenarios { write_file }
import ./command { check_files, not_plain_text, sound_draft, success, unchecked, with_tool }

test "a draft in Windows-1252 or UTF-16 isn't checked" with scenarios {
  with_tool(() => {
    for bytes in [concat(["Term", [0xa0], "Governing law"]), copy "T\0e\0r\0m\0".bytes] {
      write_file("other", bytes)
      expect check_files("other") == unchecked("1 of 1", "other: {not_plain_text}")
    }
  })
}

test "a draft in RTF isn't passed as if it were plain text" with scenarios {
  with_tool(() => {
    write_file("rich", `{\rtf1\ansi Term\par Governing law\par A per\-petual licence\par}`)
    expect check_files("rich") == unchecked("1 of 1", "rich: {not_plain_text}")
  })
}

// How the formats that a word processor saves as text begin, and plain drafts that resemble them.
table Opening | text: Str                                    | is_plain: Bool = false {
  rtf         | "\{\\rtf1\\ansi\\deff0"
  pdf         | "%PDF-1.4"
  postscript  | "%!PS-Adobe-3.0"
  word_xml    | `<?xml version="1.0" encoding="UTF-8"?>`
  html        | "<!DOCTYPE html>"
  word_html   | `<html xmlns:o="urn:schemas-microsoft-com:office">`
  old_html    | "<HTML>"
  web_archive | "MIME-Version: 1.0"
  saved_page  | "<!-- saved from url=(0014)about:internet -->"
  memo        | "From: Acme Ltd"                             | true
  name        | "<Client's name>"                            | true
  field       | "\{Client}"                                  | true
  percentage  | "% of fees"                                  | true
  mention     | `Deliver it as <html>, %PDF-1.4 or {\rtf1}.` | true
}

test "a draft in another format isn't checked, but one that only resembles it is" with scenarios {
  with_tool(() => {
    for opening in Opening.all {
      for margin in ["", "\u{feff}", "\r\n  ", "\u{feff}\n"] {
        write_file("draft", "{margin}{opening.text}\n{sound_draft}")
        expect check_files("draft")
          == if opening.is_plain {
            success()
          } else {
            unchecked("1 of 1", "draft: {not_plain_text}")
          }
      }
    }
  })
}

test "only ASCII whitespace may come before a format's opening" with scenarios {
  with_tool(() => {
    for margin in ["\u{a0}", "\u{2028}", " \u{feff}"] {
      write_file("draft", "{margin}<html>\n{sound_draft}")
      expect check_files("draft") == success()
    }
  })
}

test "a saved web page or email isn't checked, but a memo is" with scenarios {
  with_tool(() => {
    page = "<html><body><p>The Client shall pay. It accepts unlimited&nbsp;liability.</p></body></html>\n"
    write_file("template", "Payment\n- The Client shall pay\n")
    write_file("forbidden", "- unlimited liability\n")
    write_file(
      "archive",
      "From: <Saved by Blink>\r\nSubject: Draft\r\nMIME-Version: 1.0\r\n"
        + "Content-Type: text/html\r\n\r\n{page}",
    )
    write_file("page", "<!-- saved from url=(0014)about:internet -->\n{page}")
    write_file(
      "mail",
      "From: a@example.com\nMime-Version: 1.0\nContent-Transfer-Encoding: quoted-printable\n\n"
        + "The Client shall pay.\nunlim=\nited liability\n",
    )
    write_file("memo", "From: Acme Ltd\nTo: Globex\n\nThe Client shall pay.\n")
    write_file("blank", "<Client name>\nThe Client shall pay.\n")
    write_file("annex", "The Client shall pay.\n\nEach message has the header\nMIME-Version: 1.0\n")
    expect check_files("-p archive page mail memo blank annex") == unchecked(
      "3 of 6",
      """
        archive: {not_plain_text}
        page: {not_plain_text}
        mail: {not_plain_text}
        6 drafts: 3 with problems, 3 ready for a lawyer
        """,
    )
  })
}

// The lines of a message's header, which may come in any order, and those of a memo.
table Header | text: Str                           | is_mime: Bool = false {
  sender     | "From: <Saved by Blink>"
  subject    | "Subject: Résiliation 条"
  folded     | "\tby mail.example.com"
  mention    | "Subject: MIME-Version: 1.0"
  near_miss  | "MIME-Versions differ"
  usual      | "MIME-Version: 1.0"                 | true
  lower      | "mime-version:1.0"                  | true
  mixed      | "Mime-Version: 1.0 (Mac OS X Mail)" | true
}

test "a message is told by its header, wherever in it MIME-Version is, and never by its body" (
  header: List<Header>,
  body: List<Header>,
) with scenarios {
  with_tool(() => {
    end = sim.one_of(["\n", "\r\n", "\r"])
    margin = sim.one_of(["", "\u{feff}", "\r\n  ", "\u{a0}\n"])
    blank = sim.one_of(["", " \t", "\u{a0}"])
    top = if header.is_empty() { "Term" } else { header.map(line => line.text).join(end) }
    below = body.map(line => "{line.text}{end}").join("")
    draft = "{margin}{top}{end}{blank}{end}{below}Term{end}Fees{end}Governing law"
    write_file("draft", draft)
    expect check_files("draft")
      == if header.any(line => line.is_mime) {
        unchecked("1 of 1", "draft: {not_plain_text}")
      } else {
        success()
      }
  })
}
