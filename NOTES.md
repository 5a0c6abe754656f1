# Notes

## Open questions about the spec
None.

## Rules that always hold
Everyone signs in, and has one role.

| Role | May see | May do |
|-|-|-|
| Waiting for a role | Their own name | Nothing |
| Researcher | The book, and their own requests | Make a request, and edit or withdraw their own |
| Author | The book, and every request | Give the first approval, or return a request that's waiting for it |
| Producer | The book, its chapters' texts, every request, and how many lines each would have retaken | Give the final approval, or return a request that's waiting for it. Edit the book |
| Narrator | The book | Mark lines as recorded or retaken, and confirm that one which is no longer in the text is off the tape |
| Admin | What a producer sees, and everyone's accounts | Give roles, load the sample book, and edit the book |

"The book" is its chapters, names and lines, the pronunciations in force, and the retakes. Editing it includes pasting a chapter's text, and correcting a name.

1. Only a researcher makes a request. It goes to the author, and then to the producer, and neither can be skipped.
2. Nobody approves their own request, and nobody gives both approvals.
3. A name has at most one pronunciation in force. It gets there only by final approval, which always puts it there.
4. The narrator sees only approved pronunciations. So they see nothing of any request, nor how a line was on tape before a mark.
5. Editing a pending request clears its approvals. Saving the same answers isn't an edit.
6. Returning a request leaves the pronunciation in force, and its retakes, as they were.
7. Only whoever made a request can edit or withdraw it. Once it's approved or withdrawn, it never changes.
8. A name has at most one request pending.
9. Once a name has a pronunciation in force, its retakes are just the lines that are on tape in another way, or in a way that nobody noted. A name with nothing in force has no retakes.
10. Nobody approves, returns, marks or undoes something other than what their screen showed, down to the name's spelling. No edit undoes an approval or a return that its screen didn't show.
11. A line never says "Matches" after the narrator answered "No, or not sure" for it, until it's marked again or that mark is undone.
12. A researcher's unsent answers stay in her list, just as she gave them and never mixed with another edit, until they're sent, she discards them, or six months pass without her opening them. Nobody else sees them.
13. In a chapter with a text, every mention of every name has its line, in whichever order the names and texts came. Any other line there is on tape, and marked "No longer in the text".
14. Saving a text, a name or a correction never loses a retake, a request or an approval, changes a pronunciation in force or how an existing line is on tape, or makes a new line match. Saving the same one again changes nothing.
15. Names, lines, syllables and who told her are compared as they read, so typesetting never counts as a change. That covers curly apostrophes and quotes, the okina and primes, any dash or a minus sign, the ligatures from U+FB00 to U+FB06, line breaks, extra spaces and invisible characters.
16. A name is in the book once, whatever its capitals.
17. Whatever stops a press, its reason is in sight without scrolling, in a window as small as 360 by 640.
18. A change that the app knows is saved is never called doubtful, and never holds up leaving or signing out. Leaving while one is unanswered is asked about, unless it's a Send that the phone has kept.

## Other rules

### Requests
- A pronunciation has 1 to 8 syllables of up to 12 letters or apostrophes, and exactly one is stressed. Spaces and dashes both divide syllables, and capitals are ignored. Two pronunciations are the same only if their syllables and their stress are.
- A request for the pronunciation that's already in force is refused.
- A request is returned with a reason from a short list, and a note. The note is required if the reason is "Something else". The author can't give the retakes as a reason.
- A returned request isn't pending. Its researcher can send it again, changed or not, and it starts over with the author. If she makes a new request in its place, it stays under Requests until she withdraws it.
- An approval stands if all that its screen showed is true again by then, whatever has happened in between.
- Someone whose role changes can still edit or withdraw a request that they made, unless they become a narrator or lose their role.

### At the roadside
- A researcher's screens are black on white, even on a phone that's set to dark.
- Her list has the names in the order that the book first mentions them, and then those with no lines.
- "Who told you?" offers the last three different people whom her requests name, newest first.
- "Not sent yet" has each name with unsent answers on this phone, finished or not, and that name is in no other group meanwhile. An edit counts once she has changed something or pressed Send. She can discard them after confirming, even if they can no longer be sent. If their name has left the book, they're listed as "A name that has been removed".
- If she has edited a request elsewhere since an unsent edit began, even back to what it was, her first Send saves nothing and says so. The next saves what's read back to her.
- A Send that fails for lack of a signal tells her that her answers are kept, unless the phone couldn't store them. If the signal went in the middle of it, and the app is next opened days later, they stay under "Not sent yet", and she's asked whether they arrived when she opens them.

### Recording
- Before a mark or a retake is saved, the narrator is asked about each name in the press that has a pronunciation in force, unless a line with that name in that chapter already matches. One question lists each such name once, with its pronunciation and the day that was approved, newest approval first. Each needs an answer, and cancelling saves nothing of the press.
- "Yes", or not being asked, marks a name's lines as said in the way that's in force. "No, or not sure" marks them as on tape in a way that nobody noted, whatever was there before.
- If a name's pronunciation changes while a button that marks it is on the narrator's screen, even back to what it was, or a line joins those that one button marks, that name is always in the question. If it has no pronunciation in force, the only choices are "Yes" and cancelling. A button that the change itself brought, as for a new retake, follows the usual rule.
- The latest press has a notice, from which it can be undone, whatever the answers. Later, a line's own row undoes its latest mark, but a retake's row offers no Undo.

### The book
- The sample book can be loaded only while there are no chapters and no names.
- A new chapter goes at the end, and can be renamed. Chapters and their texts can't be removed.
- Two places with one name share a pronunciation. Two spellings are two names, as Newtown and New Town are.
- A name can be removed with all its lines, after confirming, unless it was ever asked about or one of them is on tape. That's refused if its spelling or its number of lines has changed since it was shown.
- A line belongs to one name, and neither that nor its words ever change.
- A line is added or removed by hand only in a chapter with no text, and a recorded one can't be removed.
- A line that's typed has to mention its name. A mention is the name's present spelling, whatever its capitals and accents, with no letter or digit directly before or after it. Only mentions are in bold.

### A chapter's text
- A text has up to 100,000 characters. A marker begins a page from 1 to 9999, even in mid-sentence, and is no part of the words. The text begins with one, and pages rise. A row that has only a marker isn't blank.
- A sentence ends at a blank line. It also ends after a full stop, question mark or exclamation mark, with any closing quotes or brackets, where a space or line break follows, unless a small letter comes next. It has up to 2,000 characters, once its markers and extra spaces are out.
- A text that breaks those rules is refused, with where, and what was typed is kept.
- Each of its sentences gives one line for each name that it mentions.
- A mention that runs across a sentence's end, even a blank line, takes both sentences as its line. Mentions of one name that share a sentence share a line, so "From St. Bride's we went back to St. Bride's." is one line, whole.
- A line's page is the one on which it begins. Lines are listed in the text's order, and within a sentence by where each name first comes, the shorter first.
- A line whose name and words are found again keeps its Undo and its own typesetting, and takes its new page.
- A line that isn't found is removed, unless it's on tape. Then it's listed last, as "No longer in the text", and counts in its chapter's lines, retakes and costs, but a request's screen doesn't quote it. It can't be marked or undone, and "Mark all retaken" leaves it out. If a later text has it again, it's an ordinary line.
- A line that's no longer in the text counts too, when a new line goes by whether its chapter has any on tape.

### Previews and corrections
- A preview comes before saving any text, and before a new name or a correction that would have a line added, removed or left on tape. It lists those lines, including any that were left before, and says which new ones count as on tape. A text's also counts those kept. Cancelling saves nothing.
- If any of that has changed by the time it's confirmed, or someone else has changed a text that it's about, nothing is saved and there's a fresh preview. The preview also warns if the text that it would replace has changed since she began typing.
- A corrected spelling follows the rules for a new name, but may differ from the old in just its capitals or accents. A refusal keeps what was typed.
- Every screen has the corrected spelling and kind, even for older requests, and the old spelling is free for a new name.
- If the spelling or the kind is no longer what it was when she began typing, nothing is saved, and she's told.
