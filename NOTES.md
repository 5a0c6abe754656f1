# Notes

## Open questions about the spec
None.

## Rules that always hold
Everyone signs in, and has one role.

| Role | May see | May do |
|-|-|-|
| Waiting for a role | Their own name | Nothing |
| Researcher | The book, and their own requests | Make a request, and edit or withdraw their own |
| Author | The book, and every request | Give the first approval, or return a request that's waiting for it |
| Producer | The book, its chapters' texts, every request, and how many lines each would have retaken | Give the final approval, or return a request that's waiting for it. Edit the book |
| Narrator | The book | Mark lines as recorded or retaken, and confirm that one which is no longer in the text is off the tape |
| Admin | What a producer sees, and everyone's accounts | Give roles, load the sample book, and edit the book |

"The book" is its chapters, names and lines, the pronunciations in force, and the retakes. Editing it includes pasting a chapter's text, and correcting a name.

1. Only a researcher makes a request. It goes to the author, and then to the producer, and neither can be skipped.
2. Nobody approves their own request, and nobody gives both approvals.
3. A name has at most one pronunciation in force. It gets there only by final approval, which always puts it there.
4. The narrator sees only approved pronunciations, and nothing of any request.
5. Editing a pending request clears its approvals.
6. Returning a request leaves the pronunciation in force, and its retakes, as they were.
7. Only whoever made a request can edit or withdraw it. Once it's approved or withdrawn, it never changes.
8. A name has at most one request pending.
9. Every recorded line either says its name in the way that's in force, or is listed as a retake. So a take that nobody noted is a retake once a pronunciation is in force. A name with nothing in force has no retakes.
10. Nobody approves, returns or records something other than what their screen showed, and no edit undoes an approval or a return that its screen didn't show.
11. A line never says "Matches" after the narrator answered "No, or not sure" for it, until it's marked again or that mark is undone.
12. Unsent answers stay in the researcher's list until they're sent, she discards them, or six months pass without her opening them. Nobody else sees them.
13. In a chapter with a text, every mention of every name has its line, in whichever order the names and texts came. Any other line there is on tape, and marked "No longer in the text".
14. Saving a text or a name never loses a retake, changes how an existing line is on tape, or makes a new line match.
15. Saving the same text again changes nothing.
16. Correcting a name never changes a pronunciation in force, or loses a request, an approval or a retake.
17. A name is in the book once, whatever its capitals or typesetting.
18. What a researcher sends is the answers that she gave, and never a mix of two edits.
19. Typesetting never makes the same words count as changed.
20. Whatever stops a press, its reason is in sight without scrolling, in a window as small as 360 by 640.
21. A change that the app knows is saved is never called doubtful, and never holds up leaving or signing out. Leaving while one is unanswered is asked about, unless it's a Send that the phone has kept.

## Other rules
- A pronunciation has 1 to 8 syllables of up to 12 letters or apostrophes, and exactly one is stressed. Spaces and dashes both divide syllables, and capitals are ignored.
- Two pronunciations are the same only if their syllables and their stress are.
- A request for the pronunciation that's already in force is refused.
- A request is returned with a reason from a short list, and a note. The note is required if the reason is "Something else".
- A returned request isn't pending. Its researcher can send it again, changed or not, and it starts over with the author.
- If she makes a new request for a name in place of a returned one, her list of names goes by the new one. The old one stays under Requests until she withdraws it.
- An approval stands if all that its screen showed is true again by then, whatever has happened in between.
- Saving a pending request without changing anything isn't an edit, so its approval stays. Nor is changing just the spaces or the typesetting of who told her.
- The author isn't shown what a request would cost in retakes, and can't give that as a reason, since they judge only whether it's right.
- Someone whose role changes can still edit or withdraw a request that they made, unless they become a narrator or lose their role.
- A researcher's list begins with "Not sent yet", which has each name for which this phone holds unsent answers of hers, finished or not, for a request or an edit. That name is in no other group meanwhile. An edit counts once she has changed something or pressed Send.
- An edit's sounds, stress and who told her stay together, as they were when she opened it and as she changed them. If she has edited the request elsewhere since then, even back to what it was, her first Send saves nothing and says so. The next saves what's read back to her.
- An unsent edit from before rule 18 doesn't say what it began from. It opens over the request as that is now, and its first Send is stopped if the request has ever been edited.
- She opens unsent answers from that group, and sends them under the usual rules. She discards them there, after confirming, even if they can no longer be sent. If their name has left the book, they're listed as "A name that has been removed".
- A Send that fails for lack of a signal tells her that her answers are kept, unless the phone couldn't store them. Opening a name needs a signal, and nothing is sent by itself.
- If the signal went in the middle of a Send, and the app is next opened days later, it can't tell whether the answers arrived. They stay under "Not sent yet", and she's asked when she opens them.
- A researcher's screens are black on white, even on a phone that's set to dark.
- A line belongs to one name, and neither that nor its words ever change. A sentence with two names in it has a line for each.
- Before a mark or a retake is saved, the narrator is asked about each name in the press that has a pronunciation in force, unless a line with that name in that chapter already matches. One question lists each such name once, with its pronunciation and the day that was approved, newest approval first. Each needs an answer, and cancelling saves nothing of the press.
- "Yes", or not being asked, marks a name's lines as said in the way that's in force. "No, or not sure" marks them as on tape in a way that nobody noted, whatever was there before, so they need a retake.
- If a name's pronunciation changes while a button that marks it is on the narrator's screen, even back to what it was, or a line joins those that one button marks, that name is always in the question. If it has no pronunciation in force, the only choices are "Yes" and cancelling. A button that the change itself brought, as for a new retake, follows the usual rule.
- A press can be undone from its notice straight afterwards, whatever the answers. Later, a line's own row undoes its latest mark, but a retake's row offers no Undo.
- What was on tape before a mark isn't shown to the narrator, since it may never have been approved.
- If an earlier pronunciation is approved again, the lines that still have it stop being retakes.
- Text is compared as it reads, whichever way its apostrophes and quotes curl, whichever dash it has, and whatever line breaks, extra spaces or invisible characters were pasted with it. An okina or a prime reads as an apostrophe, and a minus sign as a dash. A ligature from U+FB00 to U+FB06 reads as its separate letters, but æ and œ don't.
- Two places with one name share a pronunciation. Two spellings are two names, as Newtown and New Town are. Rule 17 is applied when a name is added or corrected, so a book keeps any pair that an earlier release let in.
- The sample book, chapters and their texts can't be removed, and a recorded line can't be removed by hand.
- A name can be removed with all its lines, typed or found, after confirming, unless it was ever asked about or one of them is on tape. That's refused if its spelling or its number of lines has changed since it was shown.
- A line that's typed has to mention its name, whatever its capitals and accents. It does so only where no letter or digit comes directly before or after the name, and only those places are in bold. A line that was saved without such a place stays, with nothing in bold.
- A new chapter goes at the end, and can be renamed.
- The sample book can be loaded only while there are no chapters and no names.

### A chapter's text
- A text has up to 100,000 characters. A marker such as [p. 93] begins a page from 1 to 9999, even in mid-sentence, and is no part of the words. The text begins with one, and pages rise. A row that has only a marker isn't blank.
- A sentence ends at a blank line. It also ends after a full stop, question mark or exclamation mark, with any closing quotes or brackets, where a space or line break follows, unless a small letter comes next. It has up to 2,000 characters, once its markers and extra spaces are out.
- A text that breaks those rules is refused, with where, and what was typed is kept.
- Each sentence gives one line for each name that it mentions, even inside a longer name. In a text, a mention wholly in small letters doesn't count, and isn't in bold, if the name has a capital.
- A mention that runs across a sentence's end, even a blank line, takes both sentences as its line. Mentions of one name that share a sentence share a line, so "From St. Bride's we went back to St. Bride's." is one line, whole.
- A line's page is the one on which it begins. Lines are listed in the text's order, and within a sentence by where each name first comes, the shorter first.
- Adding a name finds its lines in every text. A chapter with a text has no lines added or removed by hand.
- A line whose name and words are found again keeps what's on tape and its Undo, and takes its new page. Repeats pair up in the order that they're listed. Words are compared as they read, and the line keeps its own typesetting.
- A line that isn't found is removed, unless it's on tape. Then it stays, listed last and marked "No longer in the text", and counts as before in retakes and costs. It's still one of its chapter's lines, but a request's screen doesn't quote it. It can't be marked or undone, and "Mark all retaken" leaves it out. The narrator can confirm that it's off the tape, which removes it. If a later text has it again, it's an ordinary line.
- A new line from a chapter's first text, or for a new name or spelling, counts as on tape in a way that nobody noted if any line of that chapter is on tape, even one that's no longer in the text. Every other new line is "To record".
- A preview comes before saving a text, or a name that a text mentions. It lists the lines that would be new, and says which count as on tape. A text's also lists those that would be removed or left on tape, including any that were left before, and counts those kept. Cancelling saves nothing.
- If any of that has changed by the time it's confirmed, or someone else has changed a text that it's about, nothing is saved and there's a fresh preview. The preview also warns if the text that it would replace has changed since she began typing.

### Correcting a name
- A name's spelling and kind can be corrected at any time. The new spelling follows the rules for a new name, but may differ from the old in just its capitals or accents. A refusal keeps what was typed.
- It's still the same name, with its pronunciation and day of approval, its requests and any unsent answers. Every screen has the new spelling and kind, even for older requests, and the old spelling is free for a new name.
- A line's words aren't rewritten, and bold goes by the new spelling. In a chapter with no text, all of the name's lines stay.
- In a chapter with a text, a new spelling has the name's lines found again, by the rules above. So a line that has only the old spelling is removed, or left on tape as "No longer in the text", and a new spelling's lines count as on tape as a new name's do. A preview comes first if any line would be new, removed or left on tape.
- Saving without a change does nothing. If the spelling or the kind is no longer what it was when she began typing, nothing is saved, and she's told.
- An approval, a return, a mark or an undo is stopped if its screen showed the name as it was before a correction. A researcher's answers aren't.
