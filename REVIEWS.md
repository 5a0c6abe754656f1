# Reviews

## 2027-01-09, at ba3f07b

**What I tried.** I read the server, the page and the claims, and played about 70 scenes, a few in Chromium. They covered corrections with and without texts, stale screens, reloads, lost replies, changes of role, unsent answers, searches and odd typesetting. Against the built server I tried a stranger, each role, a repeated call, 40 races of three callers for one spelling, a kill and a restart, and texts of about 100,000 characters, with one press marking 19,998 lines. No call took over half a second, nothing panicked, and I found no way to skip an approval or to show the narrator a request. I didn't run the gate.

Each case starts from the sample book. A chapter's "own sentences" are those of its lines in the sample, each after a marker for its page.

### Bugs, worst first

**1. An unsent edit can turn into a pronunciation that the researcher never gave.**
- Input: she has Quernhowe pending as KWER-noo. On her phone she edits it to KWOR-nuh, as far as "Is this right?", and goes back to her list without sending. On a laptop she changes just the stress, to kwer-NOO, and sends that. On the phone she opens Quernhowe from "Not sent yet", presses Next three times, and sends it.
- Right: her answers are still KWOR-nuh, and Send is stopped because she has edited the request elsewhere. README.md at this commit says that an edit is saved as typed, and refused if she has edited it elsewhere meanwhile. Rule 12 keeps her unsent answers.
- Seen: the phone has kwor-NUH, with its own syllables and the laptop's stress. The read-back shows that, but the only notice is "You typed this earlier, and it hasn't been saved." The first Send goes through, and the author gets kwor-NUH. If the phone stays on "Is this right?" instead, the first Send is stopped, but her answer also becomes kwor-NUH, which the second Send saves.

**2. A correction that was saved says that it may not have been, if a text has the name.**
- Input: the producer pastes chapter 6's own sentences. At "Edit the book" she corrects Quernhowe to Quernhow, and saves the preview. The network is fine, and nobody else does anything.
- Right: the form closes with no warning, as it does before the text is pasted. The correction is saved, and the ticket has her told otherwise only when it isn't.
- Seen: the name is Quernhow, and the page says "This page has changed, and your text may not have been saved. You had typed: “Quernhow”". That's still there 30 seconds later, in Chromium too. Correcting it to QUERNHOWE, which needs no preview, does the same. So in a book with pasted texts, an ordinary correction ends in a false warning. She gets those same words when a correction really is lost, as when someone has just removed the name.

**3. A Turkish name can be in the book twice, in different capitals, with two pronunciations.**
- Input: the producer adds Kızılcahamam, gives chapter 7 the text "[p. 1] We came to Kızılcahamam.", and adds KIZILCAHAMAM. Each is then approved with a pronunciation of its own.
- Right: the second is refused with "That name is in the book already.", as STRASSE is after Straße. The ticket and rule 17 say that a name is in the book once, whatever its capitals.
- Seen: both are added. The narrator's chapter has that sentence twice, once as kuh-zul-JA-ha-mam and once as KIZ-il-ka-ham-am. Diyarbakır and DİYARBAKIR are both accepted too, and so is correcting a name to izmir when İzmir is in the book.

### For the owner to decide
README.md or NOTES.md names each of these, so I don't count them as bugs. I saw each, and each could hurt. The first two are the open questions in NOTES.md.

1. **After a correction, the narrator can only remove a retake whose sentence is still in the book.** Approve Ulverhaugh as UL-ver-haw, paste the own sentences of chapters 1, 4 and 7, and correct it to Ulverhalgh. Pages 3, 4, 9, 60 and 66 say "No longer in the text", and page 124 has no line. The only button for the retakes on 60 and 66 is "Off the tape", which removes them. The ticket's case 2 keeps all of these as ordinary lines, where they were typed.
2. **Correcting a name and correcting it back can record a line that nobody read.** Paste chapter 5's own sentences, and correct Pen Gwaelog to Pen Gwaelod and back. Page 88 goes from "To record" to "Recorded", with no Undo, and becomes a retake once the name is approved. The preview says so, but the ticket says that what's on tape stays as it is.
3. **Cutting the first of two equal sentences gives its take to the second.** Approve Quernhowe, and give chapter 7 "[p. 1] On to Quernhowe! [p. 5] On to Quernhowe!". The narrator answers "No, or not sure" for page 5, and "Yes" for page 1. The producer rewords page 1. Page 5 now says "Matches", and its retake is "No longer in the text". That follows "repeats pair up in order", but to the narrator it breaks rule 11, and the doubtful take can ship.
4. **A line that's marked late can match without a question.** Approve Saltmarishe, and mark page 121 with "Yes". Page 116 then matches at one press, even if it was read before the approval.
5. **A missed mention has no line or retake, and nothing says so.** "Quern-" and "howe" on two rows, "at[p. 2]Quernhowe", and "Quernhowe3" with a footnote's number each gave no line. Text from a PDF can have the first and the last.
6. **Whether a new line is on tape is a guess, which can be wrong either way.** A first text for chapter 5 with a new mention on page 90 has it "Recorded", though the narrator has only reached page 75. A mention that a later text adds to chapter 1, which is wholly recorded, is "To record", and so is in no list of retakes or cost.
7. **A name that's added by mistake can be there for good.** With "Hope springs eternal." in chapter 2's text, adding Hope puts that line on tape. The name then can't be removed, and approving it makes the line a retake.
