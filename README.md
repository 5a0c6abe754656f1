# Sayso

Sayso keeps the place names in an audiobook sounding the same from start to finish. A researcher sends how the locals say a name, from the roadside and with one thumb. The author judges whether it's right. The producer sees how many lines are already recorded another way, and gives final approval. The narrator then gets the pronunciation, and the chapters to retake. NOTES.md has the rules.

## Starting it
    ADMIN_EMAIL=you@example.com ADMIN_PASSWORD=a-long-password stet run --watch

That needs Node 22.15 or later. Open http://127.0.0.1:8081, sign in as that admin, and load the sample book. At People, invite a researcher, an author, a producer and a narrator. Their invitations are printed in the terminal. Anyone can also join by themselves, and sees nothing until an admin gives them a role. Admins can demote or disable each other.

The roadside screens need a signal to open a name and to send it. Answers that couldn't be sent stay on the phone as a draft, and she opens the name again to send them.

## What's proved
`stet prove` shows that no mutation can break these rules, taking the store's own code on trust. Each is also checked on every change.
- A request begins with a researcher, and is approved by an author and then by a producer. Nobody approves their own, or gives both approvals.
- Only final approval changes a name's pronunciation, and it always puts the approved one in force. A name can't have two, since they're saved by name.
- Only whoever made a request edits or withdraws it, and an edit clears its approvals. An approved or withdrawn request never changes.
- Returning a request changes nothing that's in force or on tape.
- Only a producer or an admin edits the book. Once there's a book, only the narrator changes what's on tape, by marking a line with what's in force or by undoing a mark.

It also proves these, about the functions that decide. That each query and screen uses them properly is only tested.
- A request is opened for an author, a producer, an admin or its own researcher, and never for a narrator. The compiler checks that no query can look inside one in another way.
- An author or a producer is allowed to decide whenever it's their turn, apart from the two exceptions above.
- A line is a retake just when its name has a pronunciation in force, and it's on tape in another way or in a way that nobody noted. The producer's count of those is exact, in total and for each chapter. Finding a name's lines is only tested.

## What's only tested
`stet test` covers the screens and their figures, reading typed syllables, one pending request for each name, screens that are out of date, people acting at once, lost replies and crashes. It compares the whole flow with a plain model, and checks that the narrator's replies are the same with an unapproved request and without one. The app hasn't been tried on a real phone in real sunlight.

## Finding your way
- src/state.stet has the saved data and lists the rules, which are in request_rules.stet and book_rules.stet. src/access.stet says who may do what, and src/takes.stet works out the retakes.
- roadside, revisions, reviews, booth and manuscript.stet have the mutations, and site/src/ has the screens.
- Run `stet accept` after changing a saved type.

The pronunciation list is Stet's data table, and the dialogs, toasts and menus are its widgets. The other lists are rows of links or of prose, with no columns to sort. The researcher picks a name from large buttons and not from a combobox, whose small popup needs the keyboard. There are no tabs, since each screen shows one thing.

## Putting it online
Stet's pages are experimental, and `stet doc KNOWN.pages` lists their known bugs.

For a hosting service, run `stet release --verify --target x86_64-linux-gnu` and then `stet deploy docker`, which adds a Dockerfile and out/backup. Ship everything in out/, and give it these settings. `stet doc DEPLOY BACKUPS` has the rest.
- HOST=0.0.0.0 serves other machines, and PORT is 8080 by default. HOSTS lists the names that people call it by, separated by commas, such as notes.example.com or a router's nas.lan or nas.fritz.box. The server refuses any other, apart from an address or a local name such as localhost.
- STET_BEHIND_PROXY=https says that a proxy in front of it handles TLS. With no proxy, as on a local network, set it to `none`. Passwords and cookies then travel unencrypted.
- DATA is the folder that it saves in, which has to be on a disk that lasts. After the first start, set DATA_THERE=1, so that it won't start empty if that disk is missing. Back it up with `out/backup --from FOLDER --to NEW_FOLDER`, and never with cp.
- ADMIN_EMAIL and ADMIN_PASSWORD add an admin. Use an address that's yours, since its mail can reset the password. If no admin can sign in, a new address adds another.
- SMTP is the mail relay's HOST:PORT, and SMTP_LOGIN is user:password@HOST if it needs a login. MAIL_FROM is the sender's address, and SITE_URL is where a mail's links lead.
