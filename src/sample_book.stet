// An invented walking memoir, part of which has been recorded. None of its places is real.
import ./book { PlaceKind }

pub const title = "The Salt Road Home"

// In the order that the walk reaches them.
pub const places: [(Str, PlaceKind)] = [
  ("Ulverhaugh", :village),
  ("Keigh Fell", :hill),
  ("Marlsthwaite", :hamlet),
  ("Yeault Water", :water),
  ("Cholverley", :village),
  ("Brougha Pike", :hill),
  ("Wymersham", :hamlet),
  ("Thrupwistle Cross", :landmark),
  ("Pen Gwaelog", :hill),
  ("Sleaghyll", :hamlet),
  ("Quernhowe", :hill),
  ("Saltmarishe", :village),
]

// Each line has its page, and mentions one of the places.
pub data Chapter { title: Text, lines: List<(Int, Text)> }

pub const chapters: List<Chapter> = [
  Chapter {
    title: "A Door Left on the Latch",
    lines: [
      (3, "I left Ulverhaugh on a Tuesday, because nobody would expect it of a Tuesday."),
      (4, "My mother had lived in Ulverhaugh for eighty years and never once seen the sea."),
      (7, "Keigh Fell stood at the end of the street, as it does in all her photographs."),
      (9, "By ten the bells of Ulverhaugh were something I had to stop and listen for."),
      (14, "At Marlsthwaite a woman filled my bottle and asked what I had done."),
    ],
  },
  Chapter {
    title: "What the Sheep Know",
    lines: [
      (19, "There are three false summits on Keigh Fell, and I believed in every one."),
      (22, "From the cairn I could cover Ulverhaugh with my thumb."),
      (23, "The five roofs of Marlsthwaite had gone under the rain."),
      (27, "I came off Keigh Fell mostly sitting down."),
      (31, "Somewhere below, Yeault Water was clearing its throat."),
    ],
  },
  Chapter {
    title: "The Ford",
    lines: [
      (36, "The map shows stepping stones across Yeault Water, and so there once were."),
      (38, "Yeault Water kept my left boot."),
      (41, "I limped into Cholverley just as the shop was turning its sign."),
      (45, "Everyone in Cholverley had a dead uncle with feet my size."),
      (49, "They told me to keep Brougha Pike on my right and my hopes modest."),
    ],
  },
  Chapter {
    title: "Borrowed Boots",
    lines: [
      (54, "A dog from Cholverley came with me for six miles, on business of its own."),
      (57, "Brougha Pike wore its cloud like a hat it had been told to keep on."),
      (60, "The carters from Ulverhaugh used to rest here, and one of them was ours."),
      (63, "Wymersham is a chapel, a farm and a grudge."),
      (66, "Nobody in Wymersham had heard of Ulverhaugh, forty miles behind me."),
    ],
  },
  Chapter {
    title: "Where the Carters Prayed",
    lines: [
      (72, "I was out of Wymersham before the hens."),
      (75, "Thrupwistle Cross has a hollow in its top, where they left a pinch of salt."),
      (80, "I had only a packet of crisps, and Thrupwistle Cross got the corner of it."),
      (84, "Looking back, I saw the whole of Brougha Pike for the first time."),
      (88, "Ahead lay Pen Gwaelog, and another language."),
    ],
  },
  Chapter {
    title: "Over the Border, Twice",
    lines: [
      (93, "The border wanders over Pen Gwaelog like a man looking for his keys."),
      (97, "I slept in a barn at Sleaghyll, by permission of a girl of nine."),
      (101, "In Sleaghyll they still call the west wind the carter's wind."),
      (106, "Quernhowe is hardly a hill at all, but it is the last."),
    ],
  },
  Chapter {
    title: "Salt",
    lines: [
      (112, "From the top of Quernhowe there was a line too straight to be land."),
      (116, "Saltmarishe smells of rope, vinegar and low tide."),
      (121, "I opened the tin on the slipway at Saltmarishe, with the wind behind me."),
      (124, "Then I asked about buses to Ulverhaugh."),
    ],
  },
]

// The narrator has read up to and including this page.
pub const last_recorded_page = 75

// How the narrator said each name, from the given page on. Ulverhaugh drifts in chapter 4, and
// nobody noted how Wymersham or Thrupwistle Cross was said.
pub const studio_log: [(Str, Int, Str)] = [
  ("Ulverhaugh", 1, "UL-ver-haw"),
  ("Ulverhaugh", 54, "OOL-ver-huff"),
  ("Keigh Fell", 1, "KEE-fel"),
  ("Marlsthwaite", 1, "MARLZ-thwayt"),
  ("Yeault Water", 1, "YOLT-waw-ter"),
  ("Cholverley", 1, "CHOL-ver-lee"),
  ("Brougha Pike", 1, "BROH-uh-pyke"),
]
