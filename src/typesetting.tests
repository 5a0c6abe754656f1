// Text comes from manuscripts and phones, which set the same words in different characters. What
// reads the same has to be taken as the same, wherever the app compares it.
import test_tabs { css }
import server/scenarios
import ../share/pronunciation
import ../share/typography
import ./account { signed_in }
import ./main { play }
import ./manuscript
import ./names
import ./team { refusal }

type Picks = [u8; 24]

const spaces: [Str] = [" ", "  ", "\n", " \r\n", "\t", "\u{a0}", "\u{202f}", "\u{2009}"]
const apostrophes: [Str] = ["'", "’", "‘", "ʼ"]
const dashes: [Str] = ["-", "\u{2010}", "\u{2011}", "–", "—"]

// Most letters are followed by nothing, and the rest by something that can't be seen.
const unseen: [Str] = ["", "", "", "", "", "\u{ad}", "\u{200b}", "\u{2060}", "\u{200e}"]

// Sets the text in other characters, without changing how it reads.
fn typeset(text: Str, picks: Picks) -> Text {
  var set = ""
  for c in text.chars {
    pick = Int(picks[set.size % picks.size])
    set.add(match c {
      ' ' => spaces[pick % spaces.size]
      '\'' => apostrophes[pick % apostrophes.size]
      '-' => dashes[pick % dashes.size]
      'ô' if pick % 2 == 1 => "o\u{302}"
      else => "{c}{unseen[pick % unseen.size]}"
    })
  }

  set
}

test "a pronunciation is the same however it's typeset" (picks: Picks) {
  expect pronunciation.heard(typeset("'am l'n-gwô", picks), 1)
    == pronunciation.Pronunciation { syllables: ["'am", "l'n", "gwô"], stress: 1 }
}

test "a name is in the book once, and is found in its lines, however each is typeset" (
  first: Picks,
  second: Picks,
) with scenarios {
  play(() => {
    (admin, name) = (signed_in("admin"), "St Bee's-le-Môr")
    admin.send(Server.manuscript.add_chapter("Setting Out"))
    admin.send(Server.manuscript.add_place(typeset(name, first), :hamlet))
    expect refusal(admin, Server.manuscript.add_place(typeset(name, second), :hamlet))
      == "That name is in the book already."

    id = copy admin.send(Server.names.list())[0].id
    expect refusal(admin, Server.manuscript.add_line(1, id, 1, typeset("To {name}.", second))) == ""
    expect refusal(admin, Server.manuscript.add_line(1, id, 1, typeset("To St Bee's.", second)))
      .starts_with("That line doesn't mention")

    // A name that's spelled differently may be another place.
    for other in ["St Bees-le-Môr", "St Bee's-le-Mor", "St Bee's le Môr"] {
      expect refusal(admin, Server.manuscript.add_place(typeset(other, second), :hamlet)) == ""
    }
  })
}

// What may come directly before or after a name.
const joiners: [Str] = ["s", "B", "7", "ô", "ж", "山", "٣"]
const dividers: [Str] = ["", " ", "-", "'", ",", "(", "”", "_"]

// Each place in a line has the name written differently, to show which are in bold.
const spellings: [Str] = ["Ure's Môr", "URE'S MOR", "ure's môr"]

test "a line mentions a name, in bold, just where no letter or digit touches it" (
  sides: [(u8, u8); 3],
  picks: Picks,
) with scenarios, test_tabs {
  set_time_limit(2m)
  neighbors = joiners + dividers
  var words = List<Text>(), mentions = List<Text>()
  for at, (left, right) in sides {
    (before, after) = (neighbors[left % neighbors.size], neighbors[right % neighbors.size])
    words.push("{before}{spellings[at]}{after}")
    if dividers.has(before) and dividers.has(after) { mentions.push(spellings[at]) }
  }

  play(() => {
    admin = signed_in("admin")
    admin.send(Server.manuscript.add_chapter("Setting Out"))
    admin.send(Server.manuscript.add_place(spellings[0], :water))
    id = copy admin.send(Server.names.list())[0].id
    told = refusal(admin, Server.manuscript.add_line(1, id, 1, typeset(words.join(" "), picks)))
    expect told == if mentions.is_empty() { "That line doesn't mention Ure's Môr." } else { "" }
    expect admin.open_tab("/chapters/1").texts(css(".quotation b")).map(it => typography.plain(it))
      == mentions
  })
}
