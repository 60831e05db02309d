# One Memory Each Week

This is a memoir app for a grandmother and her family. Relatives send her questions, and she sees one prompt at a time: a question, or an invitation to write about her most thinly covered decade. She dates each memory by its year or from another memory, and ticks who may read it. Each relative gets a personal book in the order that she lived it, to read or print.

## Try it
You need Stet, and Node 22.15 or later. This serves the app at http://127.0.0.1:8081, and prints the mail that it would send:

    stet run --watch

Open that address in two browsers, or in an ordinary window and a private one. One is for Rose, the grandmother, and the other is for her granddaughter Lena.

1. **Rose starts her memoir.** Press "Create an account". Enter rose@example.com, the name Rose and the password "plum dumplings 1950", and press "Join". Enter the code that the server prints, and press "Join" again. Give 1942 as the year you were born, and press "Start my memoir".
2. **Lena joins the family.** As Rose, go to "Family" and copy the link. Open it in Lena's browser, create an account for Lena with lena@example.com in the same way, and press "Ask to join the family". As Rose, press "Let in", and then "Let them in".
3. **Lena asks a question.** Press "Open your book", and then "Ask a question". Type "Why did you leave the farm?", pick "Homes and moving", and press "Send the question".
4. **Rose answers it.** Go to "This week", where the question is now her prompt, and press "Write my answer". Write "We went to town by cart.", with the title "The move" and the year 1960. Tick Lena, and press "Save this memory".
5. **Rose dates a second memory from the first.** Press "Write any memory you like", and write "We sold buttons.", with the title "The shop". Choose "Count from another memory", enter 2 years, and pick "The move (1960)". Tick Lena, and press "Save this memory".
6. **Rose corrects the first date.** Go to "Your book", and press "Change" under "The move". Make the year 1961. The form says that the shop will move from 1962 to 1963. Press "Save the changes".
7. **Lena reads her book.** Press "Read your book". Both memories have moved, and its chapters say:

```
My teens
1961 · age 19
The move
Lena asked: Why did you leave the farm?
We went to town by cart.

My twenties
1963 · age 21 · 2 years after “The move”
The shop
We sold buttons.
```

Rose can also add a month to a date, put the memories of one date in order, close a subject for good, and stop one person's questions. Lena gets a hint about which decade to ask about. NOTES.md has the rules.

## What's proved
`stet prove` proves the rules below for every input. All but the last are about what the server saves and sends.

- **Her words are saved exactly.** Writing or changing a memory saves just the words, the date and the readers that her form sent, and leaves the words and readers of the others alone. Nobody else can change her memories, and nothing that's done to an account does.
- **Only she chooses the readers.** Ticking or removing a relative changes no words or dates, and nobody else's ticks. A change to an out-of-date copy of a memory is refused, and a change adds no reader unless the form says that she ticked them since she last unticked or removed them. That the form only says so of a box that she ticked is only tested.
- **A relative's book has just their memories,** once each, with the saved words and dates, in the order of her own book. No date in it comes after a later one.
- **A hidden memory makes no difference** to a relative's book, shelf, hint or list of questions. They see no change when she writes, corrects or deletes one, except that answering a question stops it waiting, and a correction can move a memory of theirs that's dated from it.
- **Every counted date agrees with the memory that it's counted from,** and no memory is dated from itself, even through others. A correction moves no memory that isn't dated from that one, and deleting a memory moves none. Finding which ones are dated from it is only tested.
- **A swap exchanges just those two memories,** and changes nothing but the order. A new memory, or one whose date comes out different, goes last among those of its date.
- **Her prompt is a question** whenever one is waiting that she hasn't put off in the last seven days, unless she has just answered two. Otherwise it's an invitation to her thinnest decade. A question that's declined, or marked as answered, never returns. Whose turn it is, counting her answers, and that her answer marks its question are only tested.
- **A relative's hint names the thinnest decade of their own book,** and only years from her birth to the present.
- **A closed subject stays closed.** No question can be sent on it, and no question or suggestion that's tagged with it is in a prompt, a hint or a book.
- **Only a relative asks a question,** and nobody changes its words or the name that's saved with it. Someone whose questions she has stopped can't send one, and has none waiting.
- **Only she lets someone into her family,** and not once its count is 200. Removing a relative isn't refused, and they can then neither read nor ask. That the count is of just those in the family is only tested.
- **The page lets nobody in, and turns nobody away, until she has said yes** in a dialog. What the dialog says is only tested.

The proofs trust Stet's store and sign-in, and the code in src/state.stet that saves a memory. They say nothing of a call that crashes. Where a rule says that something isn't refused, it leaves out the server's limits on memory, time and the size of a change, and the checks below.

Some rules aren't proved, but are checked on every change, which isn't saved if it breaks one. A memory's readers are in the family, each untick and removal is counted, every memory has a date, nobody sets someone else's name, and only she turns her reminders on or off.

## What's only tested
`stet test` runs the tests, and with `--scripts` it tries the built server too.

- **What the page shows and sends is tested** by scenes that use it as a person would. They cover unfinished writing and its ticks, lost replies, old screens, restarts and narrow windows. src/readme.tests follows the example above.
- **That a fair request goes through is tested** in src/routes.tests, which plays generated steps on the server and on a plain model, and compares the books, prompts and hints.
- **That no other route gives a secret away is tested** in src/access.tests, which keeps two families apart, and compares every route's replies with a secret and without it. test/hidden_timing.py checks that hidden text doesn't slow a relative's queries.
- **The smaller jobs are tested,** such as working out the present date, wording a date, spelling out an address, telling whether two memories are neighbors, the reminders and the accounts.
- **A full memoir, a full family and older data are tested** on the built server by the scripts in test/. Older unfinished writing is reopened in the scenes.

## Limits
**People**
- The app goes by a question's tag, and can't tell what it's really about. So a relative can raise a closed subject by tagging it as another. She can then stop that person's questions.
- Anyone can change their name, so a relative can ask under another's. Her prompt shows the asker's email address, but the books print only the name.
- She tells people apart by their addresses, and plain letters can look alike, as "rn" and "m" do. The app doesn't catch that.
- "Remove" asks by name alone, even if two relatives have that name. Removing the wrong one unticks them everywhere.
- A hint counts only that relative's book. So it may say "no memories yet" of a decade that she has written about for others, or keeps to herself.
- If a correction moves two of a relative's memories at once, they may guess that a hidden one links them.
- Anyone who can reach the site can create an account. There's no quota on accounts, on asking to join, or on questions that have been declined.
- There's no admin, and nobody can take over a memoir when she can no longer keep it. Her relatives keep the books that she gave them.

**Her writing**
- Unfinished writing stays only in her browser, for six months (182 days) after she last types in it, and is then erased. Just opening it doesn't renew that, and clearing the browser's data erases it sooner. The limit is Stet's, and has no setting.
- Unfinished writing is kept as plain text, even after she signs out. The app doesn't show it to the next person, but on a shared device they could find it in the browser's storage.
- An old edit and a newer save can combine into a date that she gave in neither. If she changes "2 years after" to 3 without saving, and saves "2 months after" on another device, then saving the first form gives "3 months after". The form shows that date, but doesn't ask.
- "Discard" and "Use theirs" are Stet's buttons, which the page knows by their English labels. If a browser translates them, they erase her writing without asking.
- "This week" still says "It's in your book" after she deletes that memory.
- The server's data isn't encrypted, so whoever can read its folder can read every memory.

**Size**
- A memory has a title of up to 120 characters and a text of up to 50,000. A memoir holds 2,000 memories, with 30 MB of text in all, which is about five million words of English.
- A family holds 200 relatives. Each can have ten questions waiting, of up to 500 characters each.
- With a full family and a full memoir, her book took about five seconds to open. A relative's queries load all her dates, at some 15 ns each, and everyone's questions, so hidden ones do add a little time.
- Stet's pages are experimental, and this one has been tried only in Chromium.

## Finding your way
- src/ is the server, where most files export what the page calls. site/ is the page, which starts in site/src/app.stet. Both sides use share/.
- src/state.stet has what's saved, and src/rules.stet what every change must obey. src/access.stet says who may see what, and is the only place where a query can open a memory. src/main.stet lists who may open one, and who may change one.
- src/timeline.stet works out dates and their order, and src/turns.stet the next question. src/invitations.stet picks the decade for her prompt or a relative's hint, by the measure in src/coverage.stet.
- src/ticks.stet and site/src/reader_fields.stet keep an unfinished edit from giving a memory back to someone she has unticked. site/src/unfinished.stet has what she's told and asked about unfinished writing.
- Some files are only for proofs. src/timeline_proofs.stet says what a change to the dates should do, src/plain_book.stet what a book should hold, src/kept.stet what a change leaves alone, and src/hidden.stet what a relative can't tell.
- The page uses Stet's look, dialogs, menus, toasts, avatars, drafts and searchable select. Readers are checkboxes, and not the combobox's MultiSelect, so that she sees who's left out as well as who's in. Her book is ordered by two buttons, and not by extra/sortable, since a memory only ever passes one neighbor, and may be many screens long to drag.

## Putting it online
For a hosting service, run `stet release --verify --target x86_64-linux-gnu` and then `stet deploy docker`, which adds a Dockerfile and out/backup. Ship everything in out/, and give it these settings. `stet doc DEPLOY BACKUPS` has the rest.
- HOST=0.0.0.0 serves other machines, and PORT is 8080 by default. HOSTS lists the names that people call it by, separated by commas, such as notes.example.com or a router's nas.lan or nas.fritz.box. The server refuses any other, apart from an address or a local name such as localhost.
- STET_BEHIND_PROXY=https says that a proxy in front of it handles TLS. With no proxy, as on a local network, set it to `none`. Passwords and cookies then travel unencrypted.
- DATA is the folder that it saves in, which has to be on a disk that lasts. After the first start, set DATA_THERE=1, so that it won't start empty if that disk is missing. Back it up with `out/backup --from FOLDER --to NEW_FOLDER`, and never with cp.
- SMTP is the mail relay's HOST:PORT, and SMTP_LOGIN is user:password@HOST if it needs a login. MAIL_FROM is the sender's address, and SITE_URL is where a mail's links lead. Without these the server starts, but nobody can join. To try a built server, SMTP=log prints each mail instead.
