# One Memory Each Week

A memoir app for a grandmother and her family. Relatives send her questions. She sees one prompt at a time, either a question or an invitation to write about her thinnest decade. She dates each memory by year, with a month if she likes, or in years or months from another one. She puts those of one date in order, and ticks who may read each. Each relative gets a personal book in life order, to read or print, and a hint to ask about the decade that's thinnest in it.

She can close a subject for good, but the app goes by a question's tag, and can't tell what it's really about. So a relative can still raise a closed subject by tagging it as another. She can then stop that person's questions, which leaves them their book.

She tells people apart by their email addresses, so each character outside ASCII is spelled out for her, as in lena@ex[U+0430]mple.com. Plain letters can look alike too, as "rn" and "m" do, and the app doesn't catch that.

Writing that she hasn't saved stays only in her browser, for six months (182 days) after she last types in it, and is then erased. Typing in it again renews that, but just opening it doesn't. The limit is that of Stet's drafts, and has no setting. Clearing the browser's data erases it sooner.

    stet run --watch    # serves it at http://127.0.0.1:8081, and prints the mail that it would send
    stet test           # runs the tests, and with --scripts tries the built server too
    stet prove          # proves the claims

It needs Node 22.15 or later. Create an account, enter the code that's printed, and start a memoir. Then open the link under Family in another browser, join as a relative, and let yourself in. NOTES.md has the rules.

## What's proved
Four things apply to all the rules below:
- All but one of the proofs are about what the server saves and sends. Otherwise, what the page shows, and what it sends when she presses a button, are only tested.
- That a fair request goes through is only tested. Where a rule says that something isn't refused, it leaves out the checks in the next section, and the server's limits on memory, time and the size of a change.
- Working out the present year and month is only tested.
- The proofs trust Stet's store and sign-in, including that a refused call saves nothing and that ids sort in the order they were made. They say nothing of a call that crashes.

**Her words and her readers**
- **Writing or changing a memory** saves exactly the words, the date and the readers that her form sent. Nobody else can write, change, move or delete her memories.
- **A change to an out-of-date copy of a memory** is refused. But the page first combines her unfinished edit with any that was saved since, and may do so without asking. That isn't proved.
- **A change gives a memory to nobody new** unless the form says that she ticked them since she last unticked or removed them. That goes by a count of her unticks, which is checked on every change. That the form only says so of a box that she ticked is only tested.
- **Writing, changing or deleting one memory** leaves the words and the readers of every other as they were.
- **Ticking, catching up and removing a relative** change only what that one person may read, and no words or dates. A tick changes just that memory, and her screen's ticks are the saved ones. Catching up, which is the button "Tick what everyone else can read", adds just the memories that she was shown, and never one that she keeps to herself. That they're the ones everyone else can read is only tested.
- **No other action changes a memory,** its readers or its date. That includes joining, signing in or out, and changing or resetting a password. The proof trusts src/state.stet, which has the code that saves them.

**The books**
- **A relative's book** has every memory that was chosen for them, once, and no others. Each has its saved title, text and date, and they run from the earliest to the latest. Only someone in the family gets a book. Her own book is the same, with all her memories, and every book is in the order of hers.
- **A year runs** early, January to June, mid, July to December, late, and then memories with only a year. That each month has its right name is only tested.
- **A page names the memory that it's dated from** only if that's in the same book, and has the question that was saved with it unless the subject is closed. The wording, as in "5 months after", is only tested.
- **The shelf** has a cover for each family that they're in, which counts just their memories and names the newest.
- **A hidden memory makes no difference** to a relative's book, their shelf, their hint, their list of questions or the page behind her link, nor to whether or how sending or taking back a question is refused. Finding their memories opens no hidden one.
- **A relative sees no change** in any of those when she writes, corrects or deletes a hidden memory, ticks a memory for someone else, or swaps two that they can't both read. There are two exceptions. Answering a question stops it waiting, and correcting a hidden memory can move one of theirs that's dated from it.

**Dates**
- **Every counted date agrees with the memory that it's counted from,** in months or in calendar years. One that's counted in years has just the month or part that she gave it.
- **Correcting a date** keeps what she said of every other memory, and moves none that isn't dated from that one. Finding which ones are dated from it is only tested.
- **A date is refused** only if it counts more than 400 years or 120 months, is counted from an unknown memory, makes a circle, puts a memory before 1800 or in the future, or leaves months counted from a date with no month. The limits on a count, and which memory a refusal names, are only tested.
- **Deleting a memory** leaves every other with its whole date and its place, and only those that were counted directly from it are then dated outright.
- **No memory is dated from itself,** even through others.

**Order**
- **A new memory, or one whose date comes out different,** goes last among those of its date. Several that arrive together keep the order they had, and a correction leaves the rest in theirs.
- **A swap** exchanges just those two memories, and is refused unless they're neighbors of one date, in the order that she gave. Telling whether two are neighbors is only tested. A swap changes nothing but the order.

**Prompts and questions**
- **Her prompt is a question** whenever one is waiting that she hasn't put off in the last seven days, unless she has just answered two in a row. It's in its asker's words, with their address spelled out. The spelling itself is only tested. Whose turn it is, and counting her answers, are only tested.
- **A question that's declined, or marked as answered,** is never her prompt again. That her answer marks it, and is saved with it, is only tested. Answering, declining, putting off or taking back one question touches no other.
- **Any other prompt is an invitation** to the thinnest decade that she has lived, going by her saved dates.
- **A relative's hint** names the thinnest decade of their own book, with its count, and only years from her birth to the present. Everyone in the family gets one, unless their questions are stopped, and nobody else does. Seeing it saves nothing. Which place to start it offers is only tested.
- **A closed subject** stays closed, and no question can be sent on it. Closing it closes no other. No question or suggestion that's tagged with it is in her prompt, on her writing screen, in a relative's hint or in any book. The asker picks the tag, so a question's words may still be about it.
- **While she has stopped someone's questions,** they can't send one, they have none waiting, and none of theirs is on her prompt or her writing screen. Only she starts or ends a stop. Doing so changes no page of any book, nobody else's questions and nobody's place in a family. Letting in, turning away and removing leave a stop as it was. That none of her other actions ends one is only tested.
- **Only a relative asks a question,** from their own account. It's saved as they sent it, under the name that they had then, and nobody changes its words or that name. Her prompt and the books give that name, or their present one if the question is from before names were kept. Anyone can take another's name, and the books give no address.
- **A relative's list** has only their own questions, and says "Answered" just when the answer is in their book.
- **Only she lets someone into her family.** Letting in, turning away and removing each change just the person she names. The address that's saved for them is the one they sign in with, and it never changes.
- **The page lets nobody in, and turns nobody away, until she has said yes** in a dialog. That the dialog has their name and address, and that a double press can't answer it, are only tested.
- **Removing a relative isn't refused.** They're then unticked everywhere, and can't read or ask.
- **Nobody is let in once her family's count is 200,** and that's the only reason to refuse someone who has asked. That the count is of just those in the family is only tested. Letting in someone who is already in changes nothing.

## What's checked on every change
These aren't proved, but a change that broke one wouldn't be saved: a memory's readers are in the family, each untick and removal is counted, every memory has a date and no others do, nobody sets someone else's name, and only she turns her reminders on or off. Nobody else can delay them, apart from the job that sends them. Each address is also checked to be plain ASCII as it's spelled out for her.

## What's only tested
- That the server accepts what it should. src/routes.tests plays generated steps, with restarts, on the server and on a plain model. After each, it compares whether the call was accepted, the books, the prompt and the hints. She counts in years and months, and swaps memories. Its relatives also rename themselves and take questions back, she stops and allows their questions, and everyone signs out and in and changes and resets their password.
- That no other route gives a hidden memory away, that an answer for others looks like a declined question, that a reader can't tell why one memory of theirs moved, and that relatives can't see one another's questions or stops. src/access.tests plays scenes with a secret and without it, and compares the replies of every route, including a password reset that succeeds. test/hidden_timing.py checks that 28 MB of hidden text doesn't slow a relative's queries. They do still load all her dates, which takes some 15 ns for each memory, and everyone's questions.
- That a storyteller's screens show nothing from another family. src/access.tests tries each route.
- The names and addresses of a memory's readers on her screens, the dates and order in her other lists, the preview of what a correction will move, and that a removed relative's questions are set aside.
- That "Use this question" only fills the form, asks before replacing their words, and leaves the cursor at the end, and that a hint keeps up to date and leaves the form alone. src/hints.tests has those.
- That no two addresses are spelled alike, that each of her screens spells them out, and that their owners still join, get their code and sign in.
- That an unfinished change drops an old tick, says so, and keeps her words. src/sharing.tests mixes one with generated ticks, unticks, removals and reloads.
- That unfinished writing lasts as long as she's told, and that no one press erases it. src/unfinished.tests tries each form. "Discard" and "Use theirs" are Stet's buttons, which the page knows by their English labels, so they won't ask first if a browser translates them.
- That the top bar fits, which src/top_bar.tests tries from 360 to 1,441 pixels wide, in Chromium with the fonts that it has.
- The reminders, the limits and the accounts. test/long_memoir.py checks that a full memoir can still be read, shared and taken away from someone. test/full_family.py and test/full_family_escaped.py do that with 200 relatives and the longest names. How a browser copes at that size was tried by hand: her book took about five seconds to open. So was removing someone from an older family of 598.
- That older data still opens. test/older_memoir.py starts the server on a memoir that was saved before there were months, and src/memories.tests reopens writing that was begun then. src/sharing.tests reopens a change from before unticks were counted. All are in test/older/. test/month_chain.py corrects a chain of 2,000 months.
- All that the page shows. Its tests read back the books, the prompts and the map, and cover keeping her place on a phone, lost replies, old screens, simultaneous calls and restarts.

## Finding your way
- src/state.stet has what's saved, and src/rules.stet what every change must obey. src/access.stet says who may see what, and is the only place where a query can open a memory.
- src/main.stet lists who may open a memory, and who may change one.
- src/timeline.stet works out dates and their order, src/turns.stet the next question, and src/coverage.stet the thinnest decade, for her invitations and for the hints in src/hints.stet. Most other files in src/ export what the page calls.
- src/addresses.stet spells out an address, and site/src/unfinished.stet has what she's told and asked about unfinished writing.
- Some files are only for proofs. src/timeline_proofs.stet says what a change to the dates should do, src/plain_book.stet says what a book should hold, src/kept.stet what a change leaves alone, and src/hidden.stet, with its lemmas, what a relative can't tell.
- site/ is the page, which starts in site/src/app.stet. Both sides use share/.
- The page uses Stet's look, dialogs, menus, toasts, avatars, drafts and searchable select. Readers are checkboxes, and not the combobox's MultiSelect, so that she sees who's left out as well as who's in. Her book is ordered by two buttons, and not by extra/sortable, since a memory only ever passes one neighbor, and may be many screens long to drag.

## Putting it online
Stet's pages are experimental.

For a hosting service, run `stet release --verify --target x86_64-linux-gnu` and then `stet deploy docker`, which adds a Dockerfile and out/backup. Ship everything in out/, and give it these settings. `stet doc DEPLOY BACKUPS` has the rest.
- HOST=0.0.0.0 serves other machines, and PORT is 8080 by default. HOSTS lists the names that people call it by, separated by commas, such as notes.example.com or a router's nas.lan or nas.fritz.box. The server refuses any other, apart from an address or a local name such as localhost.
- STET_BEHIND_PROXY=https says that a proxy in front of it handles TLS. With no proxy, as on a local network, set it to `none`. Passwords and cookies then travel unencrypted.
- DATA is the folder that it saves in, which has to be on a disk that lasts. After the first start, set DATA_THERE=1, so that it won't start empty if that disk is missing. Back it up with `out/backup --from FOLDER --to NEW_FOLDER`, and never with cp.
- SMTP is the mail relay's HOST:PORT, and SMTP_LOGIN is user:password@HOST if it needs a login. MAIL_FROM is the sender's address, and SITE_URL is where a mail's links lead. Without these the server starts, but nobody can join. To try a built server, SMTP=log prints each mail instead.

Anyone who can reach the site can create an account, and there's no admin. Whoever can read DATA can read every memory, since it isn't encrypted.
