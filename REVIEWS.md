# Reviews

## 2027-01-09, at ba3f07b

**What I tried.** I read the server, the page and the claims, and played about 70 scenes, a few in Chromium. They covered corrections with and without texts, stale screens, reloads, lost replies, changes of role, unsent answers, searches and odd typesetting. Against the built server I tried a stranger, each role, a repeated call, 40 races of three callers for one spelling, a kill and a restart, and texts of about 100,000 characters, with one press marking 19,998 lines. No call took over half a second, nothing panicked, and I found no way to skip an approval or to show the narrator a request. I didn't run the gate.

Each case starts from the sample book. A chapter's "own sentences" are those of its lines in the sample, each after a marker for its page.

### Bugs, worst first

**1. An unsent edit can turn into a pronunciation that the researcher never gave.**
- Input: she has Quernhowe pending as KWER-noo. On her phone she edits it to KWOR-nuh, as far as "Is this right?", and goes back to her list without sending. On a laptop she changes just the stress, to kwer-NOO, and sends that. On the phone she opens Quernhowe from "Not sent yet", presses Next three times, and sends it.
- Right: her answers are still KWOR-nuh, and Send is stopped because she has edited the request elsewhere. README.md at this commit says that an edit is saved as typed, and refused if she has edited it elsewhere meanwhile. Rule 12 keeps her unsent answers.
- Seen: the phone has kwor-NUH, with its own syllables and the laptop's stress. The read-back shows that, but the only notice is "You typed this earlier, and it hasn't been saved." The first Send goes through, and the author gets kwor-NUH. If the phone stays on "Is this right?" instead, the first Send is stopped, but her answer also becomes kwor-NUH, which the second Send saves.

**2. A correction that was saved says that it may not have been, if a text has the name.**
- Input: the producer pastes chapter 6's own sentences. At "Edit the book" she corrects Quernhowe to Quernhow, and saves the preview. The network is fine, and nobody else does anything.
- Right: the form closes with no warning, as it does before the text is pasted. The correction is saved, and the ticket has her told otherwise only when it isn't.
- Seen: the name is Quernhow, and the page says "This page has changed, and your text may not have been saved. You had typed: “Quernhow”". That's still there 30 seconds later, in Chromium too. Correcting it to QUERNHOWE, which needs no preview, does the same. So in a book with pasted texts, an ordinary correction ends in a false warning. She gets those same words when a correction really is lost, as when someone has just removed the name.

**3. A Turkish name can be in the book twice, in different capitals, with two pronunciations.**
- Input: the producer adds Kızılcahamam, gives chapter 7 the text "[p. 1] We came to Kızılcahamam.", and adds KIZILCAHAMAM. Each is then approved with a pronunciation of its own.
- Right: the second is refused with "That name is in the book already.", as STRASSE is after Straße. The ticket and rule 17 say that a name is in the book once, whatever its capitals.
- Seen: both are added. The narrator's chapter has that sentence twice, once as kuh-zul-JA-ha-mam and once as KIZ-il-ka-ham-am. Diyarbakır and DİYARBAKIR are both accepted too, and so is correcting a name to izmir when İzmir is in the book.

### For the owner to decide
README.md or NOTES.md names each of these, so I don't count them as bugs. I saw each, and each could hurt. The first two are the open questions in NOTES.md.

1. **After a correction, the narrator can only remove a retake whose sentence is still in the book.** Approve Ulverhaugh as UL-ver-haw, paste the own sentences of chapters 1, 4 and 7, and correct it to Ulverhalgh. Pages 3, 4, 9, 60 and 66 say "No longer in the text", and page 124 has no line. The only button for the retakes on 60 and 66 is "Off the tape", which removes them. The ticket's case 2 keeps all of these as ordinary lines, where they were typed.
2. **Correcting a name and correcting it back can record a line that nobody read.** Paste chapter 5's own sentences, and correct Pen Gwaelog to Pen Gwaelod and back. Page 88 goes from "To record" to "Recorded", with no Undo, and becomes a retake once the name is approved. The preview says so, but the ticket says that what's on tape stays as it is.
3. **Cutting the first of two equal sentences gives its take to the second.** Approve Quernhowe, and give chapter 7 "[p. 1] On to Quernhowe! [p. 5] On to Quernhowe!". The narrator answers "No, or not sure" for page 5, and "Yes" for page 1. The producer rewords page 1. Page 5 now says "Matches", and its retake is "No longer in the text". That follows "repeats pair up in order", but to the narrator it breaks rule 11, and the doubtful take can ship.
4. **A line that's marked late can match without a question.** Approve Saltmarishe, and mark page 121 with "Yes". Page 116 then matches at one press, even if it was read before the approval.
5. **A missed mention has no line or retake, and nothing says so.** "Quern-" and "howe" on two rows, "at[p. 2]Quernhowe", and "Quernhowe3" with a footnote's number each gave no line. Text from a PDF can have the first and the last.
6. **Whether a new line is on tape is a guess, which can be wrong either way.** A first text for chapter 5 with a new mention on page 90 has it "Recorded", though the narrator has only reached page 75. A mention that a later text adds to chapter 1, which is wholly recorded, is "To record", and so is in no list of retakes or cost.
7. **A name that's added by mistake can be there for good.** With "Hope springs eternal." in chapter 2's text, adding Hope puts that line on tape. The name then can't be removed, and approving it makes the line a retake.

## 2027-01-09, at b081bf2

**What I tried.** The code is the same as in the review above, so its findings aren't repeated. I read the server and the page, and looked where that review didn't.
- The page against the built server in Chromium: a small phone in dark mode, a signal that goes during a Send, leaving a page after a press, and a book of 400 names and 4,488 retakes. The slowest step took 5 seconds.
- Scenes of invitations, an ended session, leaving a revised text unsaved, slow and lost replies to the narrator's and the producer's presses, and about 3,500 random steps across the five roles.
- The built server: data from the first release (572b7bf), a journal cut short, two servers on one folder, a changed ADMIN_EMAIL, 40 races of two admins demoting each other, and 1,500 random names and texts in odd characters.

Nothing panicked, and I found no lost data and no way past a role. I didn't run the gate, or try a release or a backup. Each case starts from the sample book, and "own sentences" means what it does above.

### Bugs, worst first

**1. A ligature, as text from a PDF can have, makes the same sentence another line.**
- Input: approve Marlsthwaite as MARLZ-thwayt, so that page 14 matches. Paste chapter 1's own sentences, with the "fi" of "filled" as the one character ﬁ (U+FB01).
- Right: all five lines are kept, and page 14 still matches. NOTES.md says that words are compared as they read, and no word, capital or punctuation mark has changed. The app does take Shefﬁeld for Sheffield in a name.
- Seen: page 14 is there twice. The take that matches is "No longer in the text", and its twin needs a retake, so the narrator is called back for nothing. The preview lists both, and they look alike. If the name is approved as MAR-slit and the ligature comes in a second text, the real retake can only be taken "Off the tape", and its twin is "To record".

**2. A name can be in the book twice, with two pronunciations, by the way that its apostrophe is set.**
- Input: add Kaʻena, with an ʻokina (U+02BB). Give chapter 7 the text "[p. 1] We came to Kaʻena." Add Ka‘ena, with a curly quote (U+2018), or Ka'ena. Approve one as kah-EH-nah and the other as KAY-nah.
- Right: the second is refused with "That name is in the book already.", as Ka'ena is after Ka’ena. NOTES.md compares text as it reads, whichever way its apostrophes curl and whichever dash it has. The app itself finds both names in that one word.
- Seen: both are added and approved, and the sentence has a line for each. The same happens with Pen-y-ghent and Pen−y−ghent, which has minus signs (U+2212). This is like bug 3 above, but has nothing to do with capitals.

**3. On a phone, a refused Send can show nothing.**
- Input: in a window of 390 by 664, the researcher opens "Fix and send again" for Quernhowe. The author returned it with "Please ask another local" and this note: "My mother always said it with a long first syllable, and so did the carters. Could you ask someone older, perhaps at the chapel or the farm below the hill? Thanks." She gets to "Is this right?" with KWOR-nuh, told by "Ann at the farm". Another researcher sends a request for Quernhowe, and then she presses Send.
- Right: she sees "A request for Quernhowe is already waiting for approval.", as she does when the note is short. A note may have 500 characters, and this has 163.
- Seen: in Chromium the screen looks the same after the press as before it. The refusal is out of sight, behind Back and Send, and nothing suggests scrolling. At 360 by 640, "There's news of this request" was hidden in the same way.

**4. The narrator is told that a saved mark may not have been saved.**
- Input: the narrator presses "Mark recorded" on page 93, and sees "Marked 1 line as recorded." Three seconds later they reload the page or close the tab. The network is fine.
- Right: no warning, as after an author's approval, or once the notice with Undo has gone. The mark is saved.
- Seen: a reload asks "Leave site?", and then says "Your last change may not have been saved before you left. Please check." After closing the tab, that warning greets them 12 hours later. Chromium does the same for "Mark retaken" and "Mark all retaken". Signing out in those ten seconds waits, with "Please keep this page open while your changes are sent." So ending the day on a mark gives a false alarm, and this is the one that users will meet most.

**5. A space after who told her clears the author's approval.**
- Input: Quernhowe is KWER-noo, told by "Tom at the ford", and has the author's approval. The researcher opens Edit, and sends it with only a space added after "ford", as a phone's keyboard adds after a suggested word.
- Right: the approval stays. NOTES.md says that saving without a change isn't an edit, and that text is compared as it reads, whatever extra spaces it has.
- Seen: it's back with the author. Its history says "Rhona changed it to KWER-noo, told by Tom at the ford . Any approval was cleared".

**6. With no signal, the researcher's list is white on black.**
- Input: on a phone that's set to dark, a Send fails for lack of a signal. She's told that her answers are in her list, and presses Back four times to get there.
- Right: whatever she's shown is black on white, as NOTES.md says of a researcher's screens, and as it is when she opens a name with no signal.
- Seen: "The server can't be reached" is white on black, with a small gray button, in Chromium too. That's at the roadside, where SPEC.md asks for large, dark type.

**7. A page marker with a space after its bracket is taken for words.**
- Input: give chapter 7 "[p. 112] We left Quernhowe. [ p. 116 ] Saltmarishe smells of rope."
- Right: the second line is "Saltmarishe smells of rope.", on page 116. README.md says that [p. 93] is a marker "with any spaces".
- Seen: the text is accepted, and that line is "116 ] Saltmarishe smells of rope.", on page 112.

### For the owner to decide
NOTES.md can be read as allowing each of these. I saw each, and each could hurt.

1. **A retake shows only one of its sentence's names.** Approve Wymersham as WIM-zum and mark page 66, then approve Ulverhaugh as UL-ver-haw. Among the retakes, "Nobody in Wymersham had heard of Ulverhaugh…" has only UL-ver-haw under it. The narrator reads the whole sentence again and is asked only about Ulverhaugh, and Wymersham's line still says "Matches". So a retake can spoil another name unnoticed.
2. **A typed sentence gets a line only for the name that was chosen.** "From Quernhowe I could see Saltmarishe.", added for Quernhowe, gives Saltmarishe no line, and so can never give it a retake. Nothing says to add it again. NOTES.md says that a sentence with two names has a line for each, which here is left to the producer.
3. **A request that has just been returned can be missing from "Returned to you".** Her first request for Quernhowe is returned, and a second is approved. She sends the first again, and it's returned again. Her list goes by the newer request, and has Quernhowe under "Approved".
