# One Memory Each Week

A memoir app for a grandmother and her family. Relatives send her questions. She sees one prompt at a time, either a question or an invitation to write about her thinnest decade. She dates each memory by year or from another one, and ticks who may read it. Each relative gets a personal book in life order, to read or print.

    stet run --watch    # serves it at http://127.0.0.1:8081, and prints the mail that it would send
    stet test           # runs the tests, and with --scripts tries the built server too
    stet prove          # proves the claims

It needs Node 22.15 or later. Create an account, enter the code that's printed, and start a memoir. Then open the link under Family in another browser, join as a relative, and let yourself in. NOTES.md has the rules and the open questions.

## What's proved
These are about what the server saves and sends, in calls that succeed. They take Stet's store and sign-in on trust.

- **A relative's book** has every memory that was chosen for them and no others, with the saved title, text and year, in order of year. Only someone in the family gets one.
- **Writing or changing a memory** saves exactly the words, the date and the readers that she gave. Nobody else can write, change or delete her memories. Ticking memories on one relative's screen is only tested.
- **Correcting a date** moves whatever is dated from that memory by the same number of years, and nothing else. The timeline refuses a date only for an unknown memory, a circle, or a year that's out of range.
- **No memory is dated from itself,** even through others.
- **A closed subject** stays closed, and no question can be sent on it. No question or suggestion that's tagged with it is in her prompt, on her writing screen or in her book.
- **The thinnest decade** is the one chosen, of those she has lived, from the years that it's given. Gathering those years is only tested.
- **The next question** is one that's still waiting, and there is one whenever any is ready. Gathering the questions, whose turn it is, and when an invitation comes instead, are only tested.
- **Only she lets someone into her family.** Only a relative asks a question, in their own name, and nobody changes its words.

Two more rules are checked on every change, and not proved: a memory's readers are in the family, and every memory has a date.

## What's only tested
- That no other reply gives a hidden memory away, as by a count, a refusal, a question's status or the title that a date is counted from. src/access.tests plays scenes with a secret and without it, and compares the replies. It doesn't compare how long they take.
- The reminders, the limits and the accounts.
- All that the page shows. Its tests read back the books, the prompts and the map, and cover lost replies, old screens, simultaneous calls and restarts.

## Finding your way
- src/state.stet has what's saved, and src/rules.stet what every change must obey. src/access.stet says who may see what, and is the only place where a query can open a memory.
- src/timeline.stet works out dates, src/turns.stet the next question, and src/coverage.stet the thinnest decade. Most other files in src/ export what the page calls.
- site/ is the page, which starts in site/src/app.stet. Both sides use share/.
- The page uses Stet's look, dialogs, menus, toasts, avatars, drafts and searchable select. Readers are checkboxes, and not the combobox's MultiSelect, so that she sees who's left out as well as who's in.

## Putting it online
Stet's pages are experimental.

For a hosting service, run `stet release --verify --target x86_64-linux-gnu` and then `stet deploy docker`, which adds a Dockerfile and out/backup. Ship everything in out/, and give it these settings. `stet doc DEPLOY BACKUPS` has the rest.
- HOST=0.0.0.0 serves other machines, and PORT is 8080 by default. HOSTS lists the names that people call it by, separated by commas, such as notes.example.com or a router's nas.lan or nas.fritz.box. The server refuses any other, apart from an address or a local name such as localhost.
- STET_BEHIND_PROXY=https says that a proxy in front of it handles TLS. With no proxy, as on a local network, set it to `none`. Passwords and cookies then travel unencrypted.
- DATA is the folder that it saves in, which has to be on a disk that lasts. After the first start, set DATA_THERE=1, so that it won't start empty if that disk is missing. Back it up with `out/backup --from FOLDER --to NEW_FOLDER`, and never with cp.
- SMTP is the mail relay's HOST:PORT, and SMTP_LOGIN is user:password@HOST if it needs a login. MAIL_FROM is the sender's address, and SITE_URL is where a mail's links lead. Without these the server starts, but nobody can join. To try a built server, SMTP=log prints each mail instead.

Anyone who can reach the site can create an account, and there's no admin. Whoever can read DATA can read every memory, since it isn't encrypted.
