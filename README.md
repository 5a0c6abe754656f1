# Sayso

Sayso keeps the place names in an audiobook sounding the same from start to finish. A researcher sends how the locals say a name, from the roadside and with one thumb. The author judges whether it's right. The producer sees how many lines are already recorded another way, and gives final approval. The narrator then gets the pronunciation, and the chapters to retake. NOTES.md has the rules.

## Trying it
Start the server in this folder. That needs Node 22.15 or later, and saves its data in data/.

    ADMIN_EMAIL=you@example.com ADMIN_PASSWORD=a-long-password stet run

1. Open http://127.0.0.1:8080, and sign in with that address and password. Press "Load the sample book". It can't be removed, so don't do this on a server that's for a real book.
2. At People, invite researcher@example.com, author@example.com, producer@example.com and narrator@example.com, each with a name and that role. No mail is sent, and the terminal prints a link for each. To become one of them, open their link, set the password a-long-password, press "Sign in with it", and sign in with their address.
3. As the researcher, press Ulverhaugh. Type "ul ver haw", tap "ul" as the stressed syllable, and say that "The postman" told you, pressing Next after each. Then press Send.
4. As the author, open Ulverhaugh, and press Approve.
5. As the producer, open Ulverhaugh. It says "2 lines already recorded another way". Press "Give final approval".
6. As the narrator, you see "Chapter 4 needs retakes", with UL-ver-haw under the lines on pages 60 and 66. Press "Mark all retaken", Yes and Save, and no chapter needs a retake.

Anyone can also join by themselves, and sees nothing until an admin gives them a role. Admins can demote or disable each other.

## Entering your own book
A producer or an admin presses "Enter your own" or "Edit the book", and adds the chapters and the names. A *line* is a sentence that mentions a name, and it's what the narrator records.

They can type a chapter's lines, or open the chapter and press "Paste the text". Each page of a text begins with a marker such as [p. 93], and a preview shows what saving would do. From then on that chapter's lines come from its text, and a new name's are found by themselves. If a line is on tape but leaves the text, it stays as "No longer in the text" until the narrator confirms that it's off the tape, which removes it.

Pressing Correct beside a name changes its spelling or its kind, at any time. The name keeps its pronunciation, its requests, any unsent answers and its lines in chapters with no text. No text is rewritten, so a text's lines are found again by the new spelling.

## Limits
**At the roadside**
- Opening a name and sending it both need a signal, and nothing is sent by itself. Unsent answers stay on that phone, under "Not sent yet" at the top of the researcher's list.
- With no signal, going back to her list gives an error page. On a phone that's set to dark, that is white on black, with a small button.
- Her list goes by her newest request for a name. So if she sends an older one again and it's returned, it can be missing from "Returned to you". It's still under Requests.
- An unsent edit from an early release doesn't record what it began from. It opens over the request as that is now, and its first Send is stopped if the request has ever been edited.
- The app hasn't been tried on a real phone in real sunlight.

**What's on tape**
- The app can't know when a line was read, so it asks the narrator how a name was read. Once one line in a chapter matches, it stops asking, so a line that was read before the approval and is marked late is taken to match too.
- One answer covers all of a name's lines in a press. If they were read in different ways, answer "No, or not sure".
- A retake shows only one of its sentence's names. The narrator reads the whole sentence again, but isn't shown or asked about any other, so a retake can spoil that name unnoticed.
- The app can't know how far the narrator has read. If any line of a chapter is on tape, all the new lines of its first text, or of a new name or spelling, count as on tape in a way that nobody noted, even on pages that haven't been reached. They say "Recorded", or need a retake if their name has a pronunciation, and there's no Undo for that.
- Every other new line is "To record", even if it has been read, and so is in no list of retakes or cost. That includes each new line of a later text, even where only a comma changed, so paste a chapter whole.
- Equal sentences pair up in order. So if the first of two is cut or reworded, its take passes to the second, which can then say "Matches" though the narrator wasn't sure of it.

**Sentences**
- An abbreviation ends a sentence unless a small letter comes next, so "Mr. Hale met us at Cark" gives the line "Hale met us at Cark". A name that spans the break, as St. Bride's does, joins the two parts for its own line only.
- Nothing ends at "…", a colon, or another script's stop such as "。", or at a stop that's followed by a footnote's number. A heading with no stop needs a blank line after it. So does a sentence that's followed by a small letter.
- Only [p. 93], with any spaces round its number or a capital P, is a marker. [ p. 93], [p. iv] and [pp. 3-4] are words. A marker isn't a space, so "Pen[p. 4]Gwaelog" reads "PenGwaelog", and a blank line beside one still ends the sentence.
- Changing any word, capital or punctuation mark in a sentence makes it another line. Typesetting isn't a change, but æ for ae is, and so are œ for oe and … for three stops.
- Each line holds its own copy of its sentence, so only a contrived text meets the server's limits. One press marks up to 8 MB of lines, which is over 20,000 ordinary ones. With 400 names in each of 50 sentences of 2,000 characters, a text was saved, but the preview of rewording them all was refused as too large.

**Mentions**
- Mentions go by spelling, and not by meaning. "Hope springs eternal" mentions Hope, "Keigh Fell" mentions Keigh, and names that differ only in their accents mention each other. Such a line can't be removed while the text has it.
- A text's mention is missed if it's misspelled, has letters or a footnote's number added as in "Ulverhaughs" or "Quernhowe3", is hyphenated across a row, or is wholly in small letters when the name has a capital. It then has no line and no retake, and nothing says so. A place that isn't among the names has no lines either.
- A typed sentence gets a line for only the name that was chosen. If it has two names, add it once for each.

**Names**
- Accents count, so Môn and Mon are two names. The app can't know a name's language, so it counts I, i, İ and ı as one letter, and two Turkish names that differ only in those can't both be added. A book keeps any such pair that an earlier release let in.
- A name that's added by mistake can be there for good. If a chapter that has been begun mentions it in its text, that line counts as on tape at once, and the name can't be removed.
- After a correction, a text's line that has only the old spelling is removed, or left on tape as "No longer in the text". Its sentence is still in the book, but if it needs a retake, the narrator can only take it off the tape.
- Correcting the name back restores the lines that were on tape. The removed ones come back as new lines, which may count as on tape though nobody read them.

## What's proved
`stet prove` shows these things about the server, for any saved data and any arguments. It takes Stet's store and sign-in on trust, and says nothing of a call that panics.

No change to the saved data can break these rules, which are also checked on every change.
- A request begins with a researcher, and is approved by an author and then by a producer. Nobody approves their own, or gives both approvals.
- Only final approval changes a name's pronunciation, and it always puts the approved one in force. A return changes nothing that's in force or on tape.
- Only whoever made a request edits or withdraws it, and an edit clears its approvals. An approved or withdrawn request never changes, and a name never gets a second one pending.
- Only a producer or an admin edits the book, except that the narrator can remove a line that's no longer in the text. Only the narrator changes how an existing line is on tape.

These hold for the calls that the server has today.
- No query of the book, its texts or requests answers a role that may not use it. Only a producer or an admin is given a request's cost.
- The narrator's lists have only pronunciations that are in force. Until its final approval, a request makes no difference to the replies when the narrator reads the book, marks a line or undoes a mark.
- The retakes are exactly the lines whose name has a pronunciation in force, and that are on tape in another way or in a way that nobody noted. The figures in the producer's cost are exact.
- An approval or a return goes through only if the name, the proposal, its status and any cost's figures are still as the page says that it showed them. A mark or an undo is checked in the same way, on each line's words, pronunciation and progress. An edit never undoes an approval or a return that the page didn't report.
- A marked line matches only if the narrator answered "Yes", or a line with that name in that chapter already matched.
- Saving a text, a name or a correction never loses a retake, or makes a new line match. Once a text is saved, its chapter has each line that was found in it, and any other is on tape and marked as no longer in the text.
- A researcher's request is accepted unless its name is missing, has one pending or is already said that way, or its syllables can't be read. An approval goes through from an up-to-date screen that offers it.

## What's only tested
`stet test --scripts` checks the rest by examples and random inputs. Some of the tests need Chromium or Python 3.
- **The page.** Nothing is proved about what it shows or sends, the narrator's question, or unsent answers. Scenes play these with lost replies, a lost signal, two devices and a small phone.
- **Reading text.** Dividing a text into sentences, finding its mentions, reading syllables, and telling which words or names are the same are tested, also in random typesetting. The proofs are about the lines that this finds.
- **Previews and pairing.** Tests check that a preview lists the right lines and is refused once they change, and that a line which is found again is kept and not doubled.
- **Everything else that a call does.** That includes accounts, the lists of requests, the order of lines, and that other valid work is accepted. Random moves by a whole team are compared with plain models.
- **Secrets in other replies.** Scenes are played twice with a different request, take or text, and the narrator has to be told the same.
- **Races, crashes and size.** People act at once, in only about ten orders each, and the server is killed in the middle of a save. test/large_book.py times a book of 400 names and 30 long chapters.

## Finding your way
- src/state.stet has the saved data and lists its rules, which are in request_rules.stet and book_rules.stet. access.stet says who may do what, takes.stet which lines need retakes, and costs.stet what a request would cost.
- share/typography.stet says what counts as the same text or the same name, and share/mentions.stet finds a name in a line.
- src/sentences.stet divides a text, and finding.stet finds its lines. pairing.stet pairs those with the saved lines, line_plans.stet plans the changes, and line_saving.stet makes them.
- The mutations on requests and the book are in roadside, revisions, reviews, booth, texts, manuscript and sample.stet.
- site/src/ has the screens. There, previewing.stet previews and saves a name, a correction or a text, and edit_start.stet says what an unsent edit began from.
- Most claims are on the functions that they describe, and compare them with book_spec.stet or plan_spec.stet. The others are in request_claims.stet, text_claims.stet and privacy.stet.
- The tests' shared helpers are in src/helpers/. Add a new button that saves to presses.tests there, which has it tried with no signal and before leaving. The models are in team_model.tests, text_model.tests and sample_model.tests, and readme.tests plays the example above.
- Run `stet accept` after changing a saved type.
- `stet run --watch` rebuilds the page as you edit, and serves it at http://127.0.0.1:8081. The links that it prints still say 8080, so change their port.

The pronunciation list is Stet's data table, and the dialogs, toasts and menus are its widgets. The other lists are rows of links or of prose, with no columns to sort. The researcher picks a name from large buttons and not from a combobox, whose small popup needs the keyboard. There are no tabs, since each screen shows one thing. A chapter's text is prose, so it's edited in a plain field and not in code_view's. Its preview isn't a diff_view, since it lists lines and what's on tape, and not changed words.

## Putting it online
Stet's pages are experimental, and `stet doc KNOWN.pages` lists their known bugs.

For a hosting service, run `stet release --verify --target x86_64-linux-gnu` and then `stet deploy docker`, which adds a Dockerfile and out/backup. Ship everything in out/, and give it these settings. `stet doc DEPLOY BACKUPS` has the rest.
- HOST=0.0.0.0 serves other machines, and PORT is 8080 by default. HOSTS lists the names that people call it by, separated by commas, such as notes.example.com or a router's nas.lan or nas.fritz.box. The server refuses any other, apart from an address or a local name such as localhost.
- STET_BEHIND_PROXY=https says that a proxy in front of it handles TLS. With no proxy, as on a local network, set it to `none`. Passwords and cookies then travel unencrypted.
- DATA is the folder that it saves in, which has to be on a disk that lasts. After the first start, set DATA_THERE=1, so that it won't start empty if that disk is missing. Back it up with `out/backup --from FOLDER --to NEW_FOLDER`, and never with cp.
- ADMIN_EMAIL and ADMIN_PASSWORD add an admin. Use an address that's yours, since its mail can reset the password. If no admin can sign in, a new address adds another.
- SMTP is the mail relay's HOST:PORT, and SMTP_LOGIN is user:password@HOST if it needs a login. MAIL_FROM is the sender's address, and SITE_URL is where a mail's links lead.
