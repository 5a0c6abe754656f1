// The narrator's screen refreshes by itself, perhaps after a line has been read aloud. So a press
// has to be stopped if, and only if, someone else has changed what it would mark.
import test_tabs { BrowserTab }
import server/scenarios { wait }
import ./chapters
import ./main { play }
import ./team { Team }

with scenarios, test_tabs

// A screen with several lines to mark. `changing` is the name in the last button, and in no other.
data Screen { address: Text, chapter: Int, buttons: List<Text>, changing: Text }

const screens: List<Screen> = [
  Screen {
    address: "/chapters/6",
    chapter: 6,
    buttons: [
      "Mark recorded: Pen Gwaelog on page 93",
      "Mark recorded: Sleaghyll on page 97",
      "Mark recorded: Quernhowe on page 106",
    ],
    changing: "Quernhowe",
  },
  Screen {
    address: "/retakes",
    chapter: 1,
    buttons: [
      "Mark retaken: Ulverhaugh on page 3",
      "Mark retaken: Ulverhaugh on page 4",
      "Mark retaken: Marlsthwaite on page 14",
    ],
    changing: "Marlsthwaite",
  },
]

type OwnWork = nothing_yet | marked | marked_and_undone
type Approval = never_comes | before_own_work | after_own_work
type Press = other_line | changing_line | all_lines

fn left_to_mark(crew: Team, screen: Screen) -> Int {
  lines = crew.narrator.send(Server.chapters.script(screen.chapter)).lines
  lines.count(line => line.progress is :to_record | :retake)
}

fn work(tab: BrowserTab, screen: Screen, own_work: OwnWork) {
  if own_work is not :nothing_yet { tab.click(screen.buttons[0]) }
  if own_work is :marked_and_undone { tab.click("Undo") }
}

test "a press is stopped just when a line's pronunciation has changed under the narrator's eyes" {
  set_time_limit(5m)
  play(() => {
    crew = team.assemble()
    crew.settle("Ulverhaugh", "UH-ver-uh")
    crew.settle("Marlsthwaite", "MAR-slit")
    screen = screens[each(0, 1)]
    tab = crew.narrator.open_tab(screen.address)

    (approval, pause) = (Approval.all[each(0..3)], each(15s, 15m))
    if approval is :before_own_work { crew.settle(screen.changing, "NOO-way") }
    wait(pause)
    work(tab, screen, OwnWork.all[each(0..3)])
    if approval is :after_own_work { crew.settle(screen.changing, "NOO-way") }
    wait(15s)

    (left, press) = (left_to_mark(crew, screen), Press.all[each(0..3)])
    tab.click(match press {
      :other_line => screen.buttons[1]
      :changing_line => screen.buttons[2]
      :all_lines if screen.chapter == 6 => "Mark {left} lines recorded"
      :all_lines => "Mark all retaken in chapter 1"
    })

    is_stopped = approval is not :never_comes and press is not :other_line
    marked = if is_stopped { 0 } else if press is :all_lines { left } else { 1 }
    expect left_to_mark(crew, screen) == left - marked
  })
}
