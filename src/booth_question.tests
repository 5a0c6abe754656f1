// The narrator's question. The program can't know when a line was read, so a press has to ask about
// each name that has a pronunciation and no matching line in the chapter, or that has changed on
// the open screen. It mustn't ask about any other, and saves nothing before it's answered.
import test_tabs { BrowserTab }
import server/scenarios { wait }
import ./book { Page }
import ./chapters { ScriptLine }
import ./main { play }
import ./manuscript
import ./helpers/recording { asked_names, say_how_read }
import ./helpers/team { Team }

with scenarios, test_tabs

// A screen with several lines to mark. `changing` is the name in the last button, and in no other.
data Screen { address: Text, chapter: Int, buttons: List<Text>, changing: Text }

const screens: List<Screen> = [
  Screen {
    address: "/chapters/6",
    chapter: 6,
    buttons: [
      "Mark recorded: Pen Gwaelog on page 93",
      "Mark recorded: Sleaghyll on page 97",
      "Mark recorded: Quernhowe on page 106",
    ],
    changing: "Quernhowe",
  },
  Screen {
    address: "/retakes",
    chapter: 1,
    buttons: [
      "Mark retaken: Ulverhaugh on page 3",
      "Mark retaken: Ulverhaugh on page 4",
      "Mark retaken: Marlsthwaite on page 14",
    ],
    changing: "Marlsthwaite",
  },
  // The change makes two other lines of this chapter match.
  Screen {
    address: "/chapters/4",
    chapter: 4,
    buttons: [
      "Mark recorded: Wymersham on page 67",
      "Mark recorded: Wymersham on page 68",
      "Mark recorded: Ulverhaugh on page 69",
    ],
    changing: "Ulverhaugh",
  },
]

type OwnWork = nothing_yet | marked | marked_and_undone
type Approval = never_comes | before_own_work | after_own_work
type Break = short | long | reload
type Button = other_line | changing_line | all_lines

fn lines_on(crew: Team, screen: Screen) -> List<ScriptLine> {
  crew.narrator.send(Server.chapters.script(screen.chapter)).lines
}

fn work(tab: BrowserTab, screen: Screen, own_work: OwnWork) {
  if own_work is :nothing_yet { return }
  tab.click(screen.buttons[0])
  say_how_read(tab)
  if own_work is :marked_and_undone { tab.click("Undo") }
}

// Presses a button, and returns the lines that it's for.
fn press_on(
  tab: BrowserTab,
  screen: Screen,
  press: Button,
  lines: [ScriptLine],
) -> List<ScriptLine> {
  if press is :all_lines {
    is_retake = screen.address == "/retakes"
    due = lines.filter(line => line.progress == if is_retake { :retake } else { :to_record })
    tab.click(
      if is_retake { "Mark all retaken in chapter 1" } else { "Mark {due.size} lines recorded" }
    )
    return due
  }

  button = screen.buttons[if press is :other_line { 1 } else { 2 }]
  tab.click(button)
  lines.filter(line => button.ends_with("{line.name} on page {line.page}"))
}

test "a press asks about just the names that may have been read in another way" {
  set_time_limit(10m)
  play(() => {
    crew = team.assemble()
    for (name, page) in [("Wymersham", 67), ("Wymersham", 68), ("Ulverhaugh", 69)] {
      crew.producer.send(Server.manuscript.add_line(4, crew.place_id(name), Page(page), name))
    }

    crew.settle("Ulverhaugh", "UH-ver-uh")
    crew.settle("Marlsthwaite", "MAR-slit")
    screen = screens[each(0..3)]
    tab = crew.narrator.open_tab(screen.address)

    (approval, pause) = (Approval.all[each(0..3)], Break.all[each(0..3)])
    if approval is :before_own_work { crew.settle(screen.changing, "OOL-ver-huff") }
    wait(if pause is :long { 15m } else { 15s })
    work(tab, screen, OwnWork.all[each(0..3)])
    if approval is :after_own_work { crew.settle(screen.changing, "OOL-ver-huff") }
    wait(15s)
    if pause is :reload { tab.reload() }

    before = lines_on(crew, screen)
    pressed = press_on(tab, screen, Button.all[each(0..3)], before)
    has_seen_change = approval is not :never_comes and pause is not :reload
    doubtful = pressed.filter(line => {
      has_match = before.any(other => other.name == line.name and other.progress is :good)
      (line.say is not none and not has_match) or (has_seen_change and line.name == screen.changing)
    })

    expect (lines_on(crew, screen) == before) == not doubtful.is_empty()
    expect asked_names(tab).sorted() == Set.of(doubtful.map(line => line.name)).keys().sorted()

    say_how_read(tab)
    for at, line in lines_on(crew, screen) {
      is_pressed = pressed.has(before[at])
      expect if is_pressed { line.progress is :good | :provisional } else { line == before[at] }
    }
  })
}
