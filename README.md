# Sayso

Sayso keeps the place names in an audiobook sounding the same from start to finish. A researcher sends how the locals say a name, from the roadside and with one thumb. The author judges whether it's right. The producer sees how many lines are already recorded another way, and gives final approval. The narrator then gets the pronunciation, and the chapters to retake. NOTES.md has the rules.

## Starting it
    ADMIN_EMAIL=you@example.com ADMIN_PASSWORD=a-long-password stet run --watch

That needs Node 22.15 or later. Open http://127.0.0.1:8081, sign in as that admin, and load the sample book. It can't be removed, so skip that on a server that's for a real book. At People, invite a researcher, an author, a producer and a narrator. Their invitations are printed in the terminal. Anyone can also join by themselves, and sees nothing until an admin gives them a role. Admins can demote or disable each other.

The roadside screens need a signal to open a name and to send it. Answers that she hasn't sent stay on the phone, under "Not sent yet" at the top of her list, where she opens them to send them, or discards them. The phone erases any that nobody has opened for six months.

The app can't know when a line was read. So it asks the narrator how a name was read, unless a line with that name in that chapter already matches. That has a limit: once one line matches, another that was read before the approval, and is marked late, is taken to match too. One answer also covers all of a name's lines in the press, so if they were read in different ways, answer "No, or not sure".

## What's proved
`stet prove` shows all of this about the server, for any saved rows and any arguments. It takes the store's own code and sign-in on trust, and says nothing of a call that panics. Nothing is proved about the page.

**No mutation can break these rules,** even one that's added later. Each is also checked at run time, on every change.
- A request begins with a researcher, and is approved by an author and then by a producer. Nobody approves their own, or gives both approvals.
- Only final approval changes a name's pronunciation, and it always puts the approved one in force. A name can't have two. That the same name can't be entered twice is only tested.
- Only whoever made a request edits or withdraws it, and an edit clears its approvals. An approved or withdrawn request never changes.
- A request that's made or sent again is the only one pending for its name.
- Returning a request changes nothing that's in force or on tape.
- Only a producer or an admin edits the book. A line never changes its name or its words, and its chapter and its name stay in the book.
- Once there's a book, only the narrator changes what's on tape, by marking a line with what's in force or as not noted, or by undoing a mark.

The rest is proved of today's queries and mutations. A new one needs claims of its own.

**Who may see what**
- Each role is allowed just the kinds of action that NOTES.md gives it. No query of the book or of requests answers a role that may not use it, so someone with no role gets none of them. That only an admin manages people is only tested.
- A request is opened for an author, a producer, an admin or its own researcher, and never for a narrator. The compiler checks that no query can look inside one in another way.
- A request's review has its cost only for a producer or an admin. What's on tape makes no difference to an author's review.

**The lists that people act on.** Each is compared with the whole table of lines, whenever its query answers. That it does answer is only tested, and so are the chapters' titles, the order of a chapter's lines, and which lines offer Undo. The lists of requests, and the researcher's list of names, are only tested.
- The narrator's retakes have every line whose name has a pronunciation in force, and that's on tape in another way or in a way that nobody noted. They have no other line.
- A chapter's screen has all of its lines. Every chapter and every name is listed, with exact counts, and a name with just the chapters that mention it.
- The producer gets a cost for each pending request. Its figures are exact: in total, for each chapter, and for each way under "On tape as".

**What the narrator can learn.** These say nothing of how long a reply takes.
- Every pronunciation in the list, in a chapter or among the retakes is the one in force for its name.
- Adding or changing a request makes no difference to the reply or the refusal when a narrator reads the book, marks a line, undoes a mark, or tries to open a request.
- A recorded line looks the same in whichever way it's on tape, unless that's the way in force. That no other part of a reply gives the tape away is only tested.

**Nobody acts on something other than what their screen showed.** That the page sends back what it showed is only tested, and so are the narrator's question and the warning when something changes on an open screen.
- An approval or a return goes through only if the proposal, its status, the pronunciation in force and any cost are still as they were shown. It changes no other request, and final approval puts in force the pronunciation that was shown.
- A mark or an undo goes through only if each line's words, pronunciation and progress are still as they were shown. A mark records the pronunciation that was shown, unless the narrator answered "No, or not sure". An undo brings back what was there before, and no other line changes.
- A marked line matches only if the narrator answered "Yes" for its name, or a line with that name in that chapter already matched. After "No, or not sure" it's on tape as not noted, which matches no pronunciation, and has a mark to undo.
- An edit goes through only if its screen showed any approval or return that it would undo. That it's saved as typed, and refused if she has edited it elsewhere meanwhile, is only tested.
- A withdrawal goes through only if the proposal is still as it was shown.

**Valid work is accepted.** A researcher's request is taken, and saved as she typed it, unless its name isn't in the book, has one pending or is already said that way, or the syllables can't be read. An author or a producer is offered a decision whenever it's their turn, apart from the two exceptions in the first rule, and an approval from an up-to-date screen goes through. That the other mutations accept what they should is only tested.

## What's only tested
Besides what's named above, `stet test` covers the screens, reading typed syllables, accounts, people acting at once, lost replies and crashes. The race tests try only about ten orders each. The tests of double taps and of fitting a phone need Chromium.
- Nine people make random moves on a book with three names, and every list and figure is compared with a plain model after each. They ask, edit, withdraw, approve, return, record, undo, add and remove lines and change roles, also out of turn and from stale screens.
- Scenes are played twice with a different secret, and every route has to tell the narrator the same. The secret is a request that's waiting, returned, edited, sent again or withdrawn, or how a line is on tape.
- The narrator presses each button after every order of their own marks, an approval, a long wait and a reload, and has to be asked about just the names that NOTES.md says.
- A request, an edit and a resend are each left unsent at each stage, and have to stay under "Not sent yet" whatever then happens to the name. Another researcher on the same phone mustn't see them.
- Names, lines and syllables are set in random spaces, apostrophes, dashes and invisible characters, and have to be taken as the same. A name is also set between random letters, digits and punctuation, and has to be found and put in bold just where it stands alone.

The app hasn't been tried on a real phone in real sunlight.

## Finding your way
- src/state.stet has the saved data and lists the rules, which are in request_rules.stet and book_rules.stet. src/access.stet says who may do what, src/takes.stet works out the retakes, share/typography.stet says what text reads the same, and share/mentions.stet finds a name in a line.
- roadside, revisions, reviews, booth and manuscript.stet have the mutations, and site/src/ has the screens.
- Most claims are on the queries and mutations, and compare them with book_spec.stet. The others are in request_claims.stet and privacy.stet. The model is in team_model.tests.
- Run `stet accept` after changing a saved type.

The pronunciation list is Stet's data table, and the dialogs, toasts and menus are its widgets. The other lists are rows of links or of prose, with no columns to sort. The researcher picks a name from large buttons and not from a combobox, whose small popup needs the keyboard. There are no tabs, since each screen shows one thing.

## Putting it online
Stet's pages are experimental, and `stet doc KNOWN.pages` lists their known bugs.

For a hosting service, run `stet release --verify --target x86_64-linux-gnu` and then `stet deploy docker`, which adds a Dockerfile and out/backup. Ship everything in out/, and give it these settings. `stet doc DEPLOY BACKUPS` has the rest.
- HOST=0.0.0.0 serves other machines, and PORT is 8080 by default. HOSTS lists the names that people call it by, separated by commas, such as notes.example.com or a router's nas.lan or nas.fritz.box. The server refuses any other, apart from an address or a local name such as localhost.
- STET_BEHIND_PROXY=https says that a proxy in front of it handles TLS. With no proxy, as on a local network, set it to `none`. Passwords and cookies then travel unencrypted.
- DATA is the folder that it saves in, which has to be on a disk that lasts. After the first start, set DATA_THERE=1, so that it won't start empty if that disk is missing. Back it up with `out/backup --from FOLDER --to NEW_FOLDER`, and never with cp.
- ADMIN_EMAIL and ADMIN_PASSWORD add an admin. Use an address that's yours, since its mail can reset the password. If no admin can sign in, a new address adds another.
- SMTP is the mail relay's HOST:PORT, and SMTP_LOGIN is user:password@HOST if it needs a login. MAIL_FROM is the sender's address, and SITE_URL is where a mail's links lead.
