# Sayso

Sayso keeps the place names in an audiobook sounding the same from start to finish. A researcher sends how the locals say a name, from the roadside and with one thumb. The author judges whether it's right. The producer sees how many lines are already recorded another way, and gives final approval. The narrator then gets the pronunciation, and the chapters to retake. NOTES.md has the rules.

## Starting it
    ADMIN_EMAIL=you@example.com ADMIN_PASSWORD=a-long-password stet run --watch

That needs Node 22.15 or later. Open http://127.0.0.1:8081, sign in as that admin, and load the sample book. It can't be removed, so skip that on a server that's for a real book. At People, invite a researcher, an author, a producer and a narrator. Their invitations are printed in the terminal. Anyone can also join by themselves, and sees nothing until an admin gives them a role. Admins can demote or disable each other.

## Entering your own book
A producer or an admin presses "Enter your own" or "Edit the book", and adds the chapters and the names. A *line* is a sentence that mentions a name, and it's what the narrator records.

They can type a chapter's lines, or open the chapter and press "Paste the text". Each page of a text begins with a marker such as [p. 93], and a preview shows what saving would do. From then on that chapter's lines come from its text, and a new name's are found by themselves. If a line is on tape but leaves the text, it stays as "No longer in the text" until the narrator confirms that it's off the tape, which removes it.

Pressing Correct beside a name changes its spelling or its kind, at any time. The name keeps its pronunciation, its requests, any unsent answers and its lines in chapters with no text. No text is rewritten, so a text's lines are found again by the new spelling.

## Limits
**At the roadside**
- Opening a name and sending it both need a signal, and nothing is sent by itself. Unsent answers stay on that phone, under "Not sent yet" at the top of the researcher's list.
- With no signal, going back to her list gives an error page. On a phone that's set to dark, that is white on black, with a small button.
- Her list goes by her newest request for a name. So if she sends an older one again and it's returned, it can be missing from "Returned to you". It's still under Requests.
- An unsent edit from an early release doesn't record what it began from. It opens over the request as that is now, and its first Send is stopped if the request has ever been edited.
- The app hasn't been tried on a real phone in real sunlight.

**What's on tape**
- The app can't know when a line was read, so it asks the narrator how a name was read. Once one line in a chapter matches, it stops asking, so a line that was read before the approval and is marked late is taken to match too.
- One answer covers all of a name's lines in a press. If they were read in different ways, answer "No, or not sure".
- A retake shows only one of its sentence's names. The narrator reads the whole sentence again, but isn't shown or asked about any other, so a retake can spoil that name unnoticed.
- The app can't know how far the narrator has read. If any line of a chapter is on tape, all the new lines of its first text, or of a new name or spelling, count as on tape in a way that nobody noted, even on pages that haven't been reached. They say "Recorded", or need a retake if their name has a pronunciation, and there's no Undo for that.
- Every other new line is "To record", even if it has been read, and so is in no list of retakes or cost. That includes each new line of a later text, even where only a comma changed, so paste a chapter whole.
- Equal sentences pair up in order. So if the first of two is cut or reworded, its take passes to the second, which can then say "Matches" though the narrator wasn't sure of it.

**Sentences**
- An abbreviation ends a sentence unless a small letter comes next, so "Mr. Hale met us at Cark" gives the line "Hale met us at Cark". A name that spans the break, as St. Bride's does, joins the two parts for its own line only.
- Nothing ends at "…", a colon, or another script's stop such as "。", or at a stop that's followed by a footnote's number. A heading with no stop needs a blank line after it. So does a sentence that's followed by a small letter.
- Only [p. 93], with any spaces round its number or a capital P, is a marker. [ p. 93], [p. iv] and [pp. 3-4] are words. A marker isn't a space, so "Pen[p. 4]Gwaelog" reads "PenGwaelog", and a blank line beside one still ends the sentence.
- Changing any word, capital or punctuation mark in a sentence makes it another line. Typesetting isn't a change, but æ for ae is, and so are œ for oe and … for three stops.
- Each line holds its own copy of its sentence, so only a contrived text meets the server's limits. One press marks up to 8 MB of lines, which is over 20,000 ordinary ones. With 400 names in each of 50 sentences of 2,000 characters, a text was saved, but the preview of rewording them all was refused as too large.

**Mentions**
- Mentions go by spelling, and not by meaning. "Hope springs eternal" mentions Hope, "Keigh Fell" mentions Keigh, and names that differ only in their accents mention each other. Such a line can't be removed while the text has it.
- A text's mention is missed if it's misspelled, has letters or a footnote's number added as in "Ulverhaughs" or "Quernhowe3", is hyphenated across a row, or is wholly in small letters when the name has a capital. It then has no line and no retake, and nothing says so. A place that isn't among the names has no lines either.
- A typed sentence gets a line for only the name that was chosen. If it has two names, add it once for each.

**Names**
- Accents count, so Môn and Mon are two names. The app can't know a name's language, so it counts I, i, İ and ı as one letter, and two Turkish names that differ only in those can't both be added. A book keeps any such pair that an earlier release let in.
- A name that's added by mistake can be there for good. If a chapter that has been begun mentions it in its text, that line counts as on tape at once, and the name can't be removed.
- After a correction, a text's line that has only the old spelling is removed, or left on tape as "No longer in the text". Its sentence is still in the book, but if it needs a retake, the narrator can only take it off the tape.
- Correcting the name back restores the lines that were on tape. The removed ones come back as new lines, which may count as on tape though nobody read them.

## What's proved
`stet prove` shows all of this about the server, for any saved rows and any arguments. It takes the store's own code and sign-in on trust, and says nothing of a call that panics. Three limits apply throughout.
- Nothing is proved about the page, such as what it shows, what it sends back, or the unsent answers that it keeps.
- The proofs are about lines, and what the app has noted of the tape. A mention that has no line gets no retake. Dividing a text into sentences, finding its mentions and telling which words read the same are only tested.
- Each proof says what's true if a call goes through. That it does go through is only tested, apart from what's under "Valid work is accepted".

**No change to the saved data can break these rules,** even by code that's added later. Each is also checked at run time, on every change.
- A request begins with a researcher, and is approved by an author and then by a producer. Nobody approves their own, or gives both approvals.
- Only final approval changes a name's pronunciation, and it always puts the approved one in force. A name can't have two.
- Only whoever made a request edits or withdraws it, and an edit clears its approvals. An approved or withdrawn request never changes.
- A request that's made or sent again is the only one pending for its name.
- Returning a request changes nothing that's in force or on tape.
- Only a producer or an admin edits the book or its texts, except that the narrator can remove a line that's no longer in the text. Such a line is always on tape. A line keeps its words, and always belongs to the same name, though that name's spelling may be corrected. Its chapter and its name stay in the book.
- Once there's a book, only the narrator changes what's on tape, by marking a line with what's in force or as not noted, by undoing a mark, or by removing such a line. The one exception is that a new line from a chapter's first text, or for a new name or spelling, may begin on tape as not noted.

The rest is proved of the calls that the server has today. A new one needs claims of its own.

**Who may see what**
- Each role is allowed just the kinds of action that NOTES.md gives it. No query of the book, its texts or requests answers a role that may not use it, so someone with no role gets none of them. That only an admin manages people is only tested.
- A request is opened for an author, a producer, an admin or its own researcher, and never for a narrator. The compiler checks that no query can look inside one in another way.
- A request's review has its cost only for a producer or an admin. What's on tape makes no difference to an author's review.

**The lists that people act on.** Some details are only tested: the chapters' titles, the order of a chapter's lines, which lines offer Undo, and the kinds and days of approval in the pronunciation list. So are the lists of requests, and the researcher's list of names.
- The narrator's retakes have every line whose name has a pronunciation in force, and that's on tape in another way or in a way that nobody noted. They have no other line.
- A chapter's screen has all of its lines. Every chapter and every name is listed, with exact counts, and a name with just the chapters that have a line for it.
- The producer gets a cost for each pending request. Its figures are exact: in total, for each chapter, and for each way under "On tape as".

**Saving a text, a name or a correction**
- No retake is lost, though its line may be marked as no longer in the text, and then can't be marked retaken.
- A line that stays keeps what's on tape and its Undo, one that goes wasn't on tape, and no new line matches.
- After a text is saved, each line that's found in it is in the chapter, on its page. Any other there is on tape, and marked as no longer in the text. No other chapter's lines change.
- A new name gets each line that's found for it in every text, and no existing line changes.
- A correction changes only that name and its lines, and so no pronunciation, request, approval or text. Its lines change only if the spelling does, and only in chapters with a text. There, it has each line that's found for the new spelling, and any other is on tape and marked as no longer in the text.
- A name is in the book once. What's proved is that the check for a duplicate looks at every other name. It's only tested that adding and correcting use that check, and that it ignores capitals and typesetting.
- A new line from a first text, or for a new name, counts as on tape just if its chapter had a line on tape. A line that's new in a revised text never does. For a corrected spelling, that rule is only tested.
- Removing a name removes just its own lines, none of which is on tape, and only if its spelling and their number are as they were shown.
- It's only tested that a line which is found again is kept, and isn't replaced or doubled, and that saving the same text again changes nothing. It's also only tested that a repeated sentence's takes pair up in order, and that a chapter with a text has no lines added or removed by hand.

**What the narrator can learn.** These say nothing of how long a reply takes.
- Every pronunciation in the list, in a chapter or among the retakes is the one in force for its name.
- Adding or changing a request makes no difference to the reply or the refusal when a narrator reads the book, marks a line, undoes a mark, takes a line off the tape, or tries to open a request.
- A recorded line looks the same in whichever way it's on tape, unless that's the way in force. That no other part of a reply gives the tape away is only tested.

**Nobody acts on something other than what their screen showed.** The server goes by what the page says that it showed. The narrator's question, and the warning when something changes on an open screen, are only tested.
- An approval or a return goes through only if the name, its kind, the proposal, its status, the pronunciation in force and any cost are still as they were shown. It changes no other request, and final approval puts in force the pronunciation that was shown.
- A mark or an undo goes through only if each line's words, pronunciation and progress are still as they were shown. A mark records the pronunciation that was shown, unless the narrator answered "No, or not sure". An undo brings back what was there before, and no other line changes.
- A marked line matches only if the narrator answered "Yes" for its name, or a line with that name in that chapter already matched. After "No, or not sure" it's on tape as not noted, which matches no pronunciation, and has a mark to undo.
- A line that's no longer in the text can't be marked or undone. Taking it off the tape goes through only if it's still as it was shown, and removes no other.
- A text is saved only if a fresh preview has the same fingerprint as the one that was confirmed. It's only tested that a preview lists the right lines, that any change to them changes its fingerprint, and that a name or a correction is checked in the same way.
- A correction is saved only if the name still has the spelling and the kind that she began from.
- An edit goes through only if its screen showed any approval or return that it would undo. It's saved with all the answers that were sent, and only over the version of the request that the page names. If they read the same as a pending request's, that stays as it was, with its approval. Counting the versions is only tested, and so is that the page keeps her answers together.
- A withdrawal goes through only if the proposal is still as it was shown.

**Valid work is accepted**
- A researcher's request is taken unless its name isn't in the book, has one pending or is already said that way, or the syllables can't be read. It's saved with her syllables, her stress and who told her. Reading the syllables from what she typed is only tested.
- An author or a producer who opens a request on their turn is offered its approval, unless they made it or gave its first approval. An approval from an up-to-date screen goes through.

## What's only tested
Besides what's named above, `stet test` covers the screens, accounts, people acting at once, lost replies and crashes. The race tests try only about ten orders each. The tests of double taps and of fitting a phone need Chromium.
- Nine people make random moves on a book with three names, and every list and figure is compared with a plain model after each. They ask, edit, withdraw, approve, return, record, undo, add and remove lines and change roles, also out of turn and from stale screens.
- Texts and names are saved, revised, corrected and removed in random orders, among marks and approvals and often from stale previews. Every line and preview is compared with a second model, whose sentences and mentions were worked out by hand.
- test/large_book.py, which needs Python 3, gives the built server 400 names and 30 texts of 60,000 characters. It times previewing and saving a name, the longest texts and corrections of a name with 20,000 lines, and compares everything after a restart.
- Scenes are played twice with a different secret, and every route has to tell the narrator the same. The secret is a request that's waiting, returned, edited, sent again or withdrawn, or how a line is on tape. What a text says between its lines is kept from the researcher and the author too.
- The narrator presses each button after every order of their own marks, an approval, a long wait and a reload, and has to be asked about just the names that NOTES.md says.
- A request, an edit and a resend are each left unsent at each stage, and have to stay under "Not sent yet" whatever then happens to the name. Another researcher on the same phone mustn't see them.
- An edit of each answer waits on a phone, in five ways, while she edits the request on a laptop. Its read-back mustn't change, one Send has to be stopped, and the next has to save it.
- In a window of 360 by 640, eight reasons for a stopped Send each have to be in sight and uncovered, under the longest note. So does a lost signal, for each kind of press that changes the book or a request.
- After each of those presses is saved, nothing may doubt it, even after a lost reply or on leaving at once. Leaving before it's answered has to be asked about, except for a Send, which the phone keeps.
- Names, lines, texts, syllables and who told her are set in random spaces, apostrophes, quotes, dashes, ligatures and invisible characters, and have to be taken as the same. A name is also set between random letters, digits and punctuation, and has to be found and put in bold just where it stands alone.

## Finding your way
- src/state.stet has the saved data and lists the rules, which are in request_rules.stet and book_rules.stet. src/access.stet says who may do what, src/takes.stet works out the retakes, share/typography.stet says what text reads the same, and share/mentions.stet finds a name in a line.
- src/sentences.stet divides a text, finding.stet finds its lines, and line_plans.stet fits the saved lines to those.
- roadside, revisions, reviews, booth, texts and manuscript.stet have the mutations, and site/src/ has the screens.
- Most claims are on the queries and mutations, and compare them with book_spec.stet. The others are in request_claims.stet, text_claims.stet and privacy.stet. The models are in team_model.tests and text_model.tests. Add a new button that saves to presses.tests, which has it tried with no signal and before leaving.
- Run `stet accept` after changing a saved type.

The pronunciation list is Stet's data table, and the dialogs, toasts and menus are its widgets. The other lists are rows of links or of prose, with no columns to sort. The researcher picks a name from large buttons and not from a combobox, whose small popup needs the keyboard. There are no tabs, since each screen shows one thing. A chapter's text is prose, so it's edited in a plain field and not in code_view's. Its preview isn't a diff_view, since it lists lines and what's on tape, and not changed words.

## Putting it online
Stet's pages are experimental, and `stet doc KNOWN.pages` lists their known bugs.

For a hosting service, run `stet release --verify --target x86_64-linux-gnu` and then `stet deploy docker`, which adds a Dockerfile and out/backup. Ship everything in out/, and give it these settings. `stet doc DEPLOY BACKUPS` has the rest.
- HOST=0.0.0.0 serves other machines, and PORT is 8080 by default. HOSTS lists the names that people call it by, separated by commas, such as notes.example.com or a router's nas.lan or nas.fritz.box. The server refuses any other, apart from an address or a local name such as localhost.
- STET_BEHIND_PROXY=https says that a proxy in front of it handles TLS. With no proxy, as on a local network, set it to `none`. Passwords and cookies then travel unencrypted.
- DATA is the folder that it saves in, which has to be on a disk that lasts. After the first start, set DATA_THERE=1, so that it won't start empty if that disk is missing. Back it up with `out/backup --from FOLDER --to NEW_FOLDER`, and never with cp.
- ADMIN_EMAIL and ADMIN_PASSWORD add an admin. Use an address that's yours, since its mail can reset the password. If no admin can sign in, a new address adds another.
- SMTP is the mail relay's HOST:PORT, and SMTP_LOGIN is user:password@HOST if it needs a login. MAIL_FROM is the sender's address, and SITE_URL is where a mail's links lead.
