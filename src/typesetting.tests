// Text comes from manuscripts and phones, which set the same words in different characters. What
// reads the same has to be taken as the same, wherever the app compares it.
import server/scenarios
import ../share/pronunciation
import ./account { signed_in }
import ./main { play }
import ./manuscript
import ./names
import ./team { refusal }

type Picks = [u8; 24]

const spaces: [Str] = [" ", "  ", "\n", " \r\n", "\t", "\u{a0}", "\u{202f}", "\u{2009}"]
const apostrophes: [Str] = ["'", "’", "‘", "ʼ"]
const dashes: [Str] = ["-", "\u{2010}", "\u{2011}", "–", "—"]

// Most letters are followed by nothing, and the rest by something that can't be seen.
const unseen: [Str] = ["", "", "", "", "", "\u{ad}", "\u{200b}", "\u{2060}", "\u{200e}"]

// Sets the text in other characters, without changing how it reads.
fn typeset(text: Str, picks: Picks) -> Text {
  var set = ""
  for c in text.chars {
    pick = Int(picks[set.size % picks.size])
    set.add(match c {
      ' ' => spaces[pick % spaces.size]
      '\'' => apostrophes[pick % apostrophes.size]
      '-' => dashes[pick % dashes.size]
      'ô' if pick % 2 == 1 => "o\u{302}"
      else => "{c}{unseen[pick % unseen.size]}"
    })
  }

  set
}

test "a pronunciation is the same however it's typeset" (picks: Picks) {
  expect pronunciation.heard(typeset("'am l'n-gwô", picks), 1)
    == pronunciation.Pronunciation { syllables: ["'am", "l'n", "gwô"], stress: 1 }
}

test "a name is in the book once, and is found in its lines, however each is typeset" (
  first: Picks,
  second: Picks,
) with scenarios {
  play(() => {
    (admin, name) = (signed_in("admin"), "St Bee's-le-Môr")
    admin.send(Server.manuscript.add_chapter("Setting Out"))
    admin.send(Server.manuscript.add_place(typeset(name, first), :hamlet))
    expect refusal(admin, Server.manuscript.add_place(typeset(name, second), :hamlet))
      == "That name is in the book already."

    id = copy admin.send(Server.names.list())[0].id
    expect refusal(admin, Server.manuscript.add_line(1, id, 1, typeset("To {name}.", second))) == ""
    expect refusal(admin, Server.manuscript.add_line(1, id, 1, typeset("To St Bee's.", second)))
      .starts_with("That line doesn't mention")

    // A name that's spelled differently may be another place.
    for other in ["St Bees-le-Môr", "St Bee's-le-Mor", "St Bee's le Môr"] {
      expect refusal(admin, Server.manuscript.add_place(typeset(other, second), :hamlet)) == ""
    }
  })
}
