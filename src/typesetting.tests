// Text comes from manuscripts and phones, which set the same words in different characters. What
// reads the same has to be taken as the same, wherever the app compares it.
import calls { Seen }
import test_tabs { css }
import text_search
import server/scenarios
import ../share/pronunciation
import ../share/typography
import ./main { play }
import ./manuscript
import ./names
import ./revisions
import ./roadside { Answers }
import ./helpers/accounts { signed_in }
import ./helpers/pasting { add_name, outline, paste_text }
import ./helpers/recording { lines_of, mark_page }
import ./helpers/team { approval, case_seen_by, refusal }

type Picks = [u8; 24]

const spaces: [Str] = [" ", "  ", "\n", " \r\n", "\t", "\u{a0}", "\u{202f}", "\u{2009}"]
const apostrophes: [Str] = ["'", "’", "‘", "ʼ", "\u{2bb}", "‛", "′"]
const quotes: [Str] = ["\"", "“", "”", "„", "\u{2033}"]
const dashes: [Str] = ["-", "\u{2010}", "\u{2011}", "–", "—", "\u{2212}"]

const ligatures: [(Str, Str)] = [
  ("ffi", "ﬃ"), ("ffl", "ﬄ"), ("ff", "ﬀ"), ("fi", "ﬁ"), ("fl", "ﬂ"), ("st", "ﬅ"), ("st", "ﬆ"),
]

// Most letters are followed by nothing, and the rest by something that can't be seen.
const unseen: [Str] = ["", "", "", "", "", "\u{ad}", "\u{200b}", "\u{2060}", "\u{200e}"]

// Sets the text in other characters, without changing how it reads.
fn typeset(text: Str, picks: Picks) -> Text {
  var joined = Text(text), set = ""
  for at, (letters, ligature) in ligatures {
    if picks[at] % 2 == 0 { joined = joined.replace(letters, ligature) }
  }

  for c in joined.chars {
    pick = Int(picks[set.size % picks.size])
    set.add(match c {
      ' ' => spaces[pick % spaces.size]
      '\'' => apostrophes[pick % apostrophes.size]
      '"' => quotes[pick % quotes.size]
      '-' => dashes[pick % dashes.size]
      'ô' if pick % 2 == 1 => "o\u{302}"
      else => "{c}{unseen[pick % unseen.size]}"
    })
  }

  set
}

test "a pronunciation is the same however it's typeset" (picks: Picks) {
  expect pronunciation.heard(typeset("'am l'n-gwô stiff", picks), 1)
    == pronunciation.Pronunciation { syllables: ["'am", "l'n", "gwô", "stiff"], stress: 1 }
}

test "a name is in the book once, and is found in its lines, however each is typeset" (
  first: Picks,
  second: Picks,
) with scenarios {
  play(() => {
    (admin, name) = (signed_in("admin"), "St Bee's-le-Môr")
    admin.send(Server.manuscript.add_chapter("Setting Out"))
    admin.send(Server.manuscript.add_place(typeset(name, first), :hamlet))
    expect refusal(admin, Server.manuscript.add_place(typeset(name, second), :hamlet))
      == "That name is in the book already."

    id = copy admin.send(Server.names.list())[0].id
    expect refusal(admin, Server.manuscript.add_line(1, id, 1, typeset("To {name}.", second))) == ""
    expect refusal(admin, Server.manuscript.add_line(1, id, 1, typeset("To St Bee's.", second)))
      .starts_with("That line doesn't mention")

    // A name that's spelled differently may be another place.
    for other in ["St Bees-le-Môr", "St Bee's-le-Mor", "St Bee's le Môr"] {
      expect refusal(admin, Server.manuscript.add_place(typeset(other, second), :hamlet)) == ""
    }
  })
}

// The search for mentions has its own idea of these marks. If it took one that the rest of the app
// didn't, two names could share a word.
test "any character that's searched as an apostrophe, a quote or a dash is compared as one" {
  for code in 0..=0xffff {
    c = Char.of(code) else continue
    mark = text_search.fold("{c}")
    if mark is "'" | "\"" | "-" { expect typography.plain("{c}") == mark }
  }
}

const stiff_text = `"It's a stiff, baffling walk to Sheffield's Môr - at first." Off to Westcliff.`
const stiff_names: [Str] = ["Sheffield's Môr", "Westcliff"]

test "a text's lines are found and kept, however it and its names are typeset" (
  names: Picks,
  first: Picks,
  second: Picks,
) with scenarios {
  play(() => {
    crew = team.assemble()
    for name in stiff_names { add_name(crew.producer, typeset(name, names)) }
    _ = paste_text(crew, 7, "[p. 1] {typeset(stiff_text, first)}")
    marked = mark_page(crew, 7, 1)
    expect outline(paste_text(crew, 7, "[p. 1] {typeset(stiff_text, second)}"))
      == "kept 2, new [], removed [], left []"
    expect lines_of(crew, 7) == marked
    for name in stiff_names {
      expect refusal(crew.producer, Server.manuscript.add_place(typeset(name, second), :hill))
        == "That name is in the book already."
    }
  })
}

test "æ and œ are letters, and not typesetting" with scenarios {
  play(() => {
    (crew, (joined, apart)) = (team.assemble(), each(("æ", "ae"), ("œ", "oe")))
    _ = paste_text(crew, 7, "[p. 1] Quernhowe is C{apart}sar's.")
    expect outline(paste_text(crew, 7, "[p. 1] Quernhowe is C{joined}sar's."))
      == "kept 0, new [1], removed [1], left []"
    for letters in [joined, apart] { add_name(crew.producer, "C{letters}r") }
  })
}

test "answers that read the same aren't an edit, however they're typeset" (
  first: Picks,
  second: Picks,
) with scenarios {
  answers = [first, second].map(picks => Answers {
    sounds: typeset("l'n-stiff", picks),
    stress: 0,
    source: typeset(`Fay's "first" mate - at the office `, picks),
  })

  play(() => {
    crew = team.assemble()
    id = crew.researcher.send(Server.roadside.submit(crew.place_id("Quernhowe"), answers[0]))
    crew.author.send(approval(crew.author, id))
    (approved, seen) = (case_seen_by(crew.author, id), Seen.of(revisions.Response.author_approved))
    crew.researcher.send(Server.revisions.save(id, seen, Seen.of(0), answers[1]))
    expect case_seen_by(crew.author, id) == approved
  })
}

// What may come directly before or after a name.
const joiners: [Str] = ["s", "B", "7", "ô", "ж", "山", "٣"]
const dividers: [Str] = ["", " ", "-", "'", ",", "(", "”", "_"]

// Each place in a line has the name written differently, to show which are in bold.
const spellings: [Str] = ["Ure's Môr", "URE'S MOR", "ure's môr"]

test "a line mentions a name, in bold, just where no letter or digit touches it" (
  sides: [(u8, u8); 3],
  picks: Picks,
) with scenarios, test_tabs {
  set_time_limit(2m)
  neighbors = joiners + dividers
  var words = List<Text>(), mentions = List<Text>()
  for at, (left, right) in sides {
    (before, after) = (neighbors[left % neighbors.size], neighbors[right % neighbors.size])
    words.push("{before}{spellings[at]}{after}")
    if dividers.has(before) and dividers.has(after) { mentions.push(spellings[at]) }
  }

  play(() => {
    admin = signed_in("admin")
    admin.send(Server.manuscript.add_chapter("Setting Out"))
    admin.send(Server.manuscript.add_place(spellings[0], :water))
    id = copy admin.send(Server.names.list())[0].id
    told = refusal(admin, Server.manuscript.add_line(1, id, 1, typeset(words.join(" "), picks)))
    expect told == if mentions.is_empty() { "That line doesn't mention Ure's Môr." } else { "" }
    expect admin.open_tab("/chapters/1").texts(css(".quotation b")).map(it => typography.plain(it))
      == mentions
  })
}
