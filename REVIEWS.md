# Reviews

## 9 January 2027, at 602c543

### What I tried
All of this was on the built server, with Chromium for the page, apart from one scene for New Year's Eve.
- 4,200 random writes, corrections, deletions and swaps. After each, three relatives' books and hints matched a model of my own.
- Odd text (leading empty lines, tabs, markup, NUL, right-to-left), 50,000 characters, and a memoir of 2,000 memories and 29 MB in one chain of months. No call that I timed took over 0.2 seconds.
- A stranger, sixteen questions at once, one question answered four times at once, and a kill during writes, which lost nothing that had been acknowledged.
- Unfinished writing whose memory, reader, decade or counted-from memory has gone, two devices, a shared device, and counting from one of two memories with one title.
- The hint with a reload, Back, a slow connection, a closed subject and a stop.
- Names and addresses that look like someone else's.

### Bugs
**1. A stranger can join under an address that looks exactly like a relative's.**
- *Input:* Lena is `lena@example.com`. Someone who has Rose's link creates an account named "lena" with the address `lena@exаmple.com`, whose `а` is Cyrillic (U+0430). They enter the code, which is mailed to `lena@xn--exmple-4nf.com`, and ask to join. A Cyrillic letter before the `@` works too, and so does a domain name that's all Cyrillic. They do need a mailbox at that address.
- *Right answer:* Rose can see that this isn't Lena's address, or the account is refused. NOTES.md's rule 9 says that she tells two people apart by their addresses, and her screen says "Anyone can type a name, so check that you know the email address." It's the only check that she has.
- *What it did:* "Asking to join" showed "lena, lena@example.com", which I couldn't tell from the real Lena's row in a picture of the screen. Rose let them in and ticked "lena" on a new memory, and the stranger read it. With both in the family, "Who may read it?" had two boxes that looked the same, addresses included. The stranger's question came up as her prompt under that name and address.

### For the owner to decide
I saw each of these. The first six follow from what README.md or NOTES.md says.
- **A relative can put a question in another's mouth.** Max renames himself "lena", asks "Who gets the house?", and changes his name back. Rose's prompt has his address, but her form says "lena asked this, but will only see your answer if you tick their name", and the only "lena" to tick is the real one. Once she answers, the books print "lena asked: Who gets the house?" with no address, even her own. She can only get rid of that by deleting the memory or closing the subject.
- **A closed subject still reaches her under another tag.** With War closed, "What did you see in the war?", tagged as Food, was her prompt.
- **A hint can steer relatives to the years that she keeps to herself.** After three private memories of 1945 to 1947, Lena's hint was her childhood, with "no memories yet". This is the open question in NOTES.md. Counting them would give them away, so I'd keep it.
- **A correction can show that a hidden memory exists.** Lena reads A and B, and B is dated from A through a hidden one. Correcting A moved both in her book, though B's dateline names nothing.
- **Her unfinished writing can be read on a shared device.** After she signs out, it's in the browser's storage as plain text. The app doesn't show it to the next person who signs in.
- **On New Year's Eve a hint can name a year that she hasn't lived,** against the letter of rule 13. For Rose born in 1948, with a memory in each decade so far, it named her eighties and 2028 at 11:00 UTC on 31 December 2027.
- **Two edits can combine into a date that she gave in neither.** "Flat" is 2 years after a wedding in June 1963. She changes the 2 to 3, and leaves without saving. On another device she saves it as 2 *months* after. When she goes back to the first edit and saves, it's 3 months after, and nothing stops to ask. The form does say "That's September 1963" first.
- **"Remove lena from your family?" gives no address,** even when two relatives have that name. Removing the wrong one unticks them everywhere, with no way back but to tick each memory again.

## 9 January 2027, at c36a864

### What I tried
I looked where the review above didn't. The code hasn't changed since, so its findings stand. This was on the built server with Chromium, apart from one scene for a question that's put off.
- Unfinished writing as months pass, in two tabs, with the device's storage full, and when a session ends and she or someone else signs in.
- Pressing a button twice, ticking while offline or on a slow line, typing before the script has come, and a change while a dialog is asking.
- Signing out with another tab open, Back after that, and an old session and reset link after a change of password.
- Years as people type them ("62", "1,962", "1962-63"), and typing over a chosen memory in "Which memory".
- Whether ids or live updates give a hidden memory away. They didn't.
- A book of 43 pages printed from dark mode, and the link from a question to its answer.
- The forms, ticks and live updates with 200 relatives, 2,000 memories and 2,000 waiting questions. Thirty relatives fetching a 30 MB book at once took five seconds and 1.7 GB.
- A mail relay that refuses some addresses, hangs on one, and is down across a kill. The other mail still came.
- A data file that's cut short, changed, empty or missing. Cut short, the server starts with what's left and logs that. Otherwise it won't start.

### Bugs
**1. Her unfinished writing is erased after six months, with no warning.**
- *Input:* Rose begins a memory under "Write any memory you like", and presses "Finish later". She goes on using the app on that device, but doesn't add to that piece for 184 days. I moved the page's clock forward, and not the server's.
- *Right answer:* It's still there, or she's told in time that it will go. NOTES.md says "Unfinished writing is kept on her device", and neither that, README.md nor the screen gives a limit. It's her only copy, and at one memory a week, a hard one can wait that long.
- *What it did:* On days 7, 91, 175, 179 and 182, "This week" said "You have some unfinished writing on this device. Go back to it." On day 184 that line had gone, with no message, and so had the text from the browser's storage. The form was then empty. Opening it on day 100, and pressing "Finish later" again, didn't save it: it was gone on day 189. Only typing in it began the six months again.

### For the owner to decide
I saw each of these.
- **A second press on "Let in" can let in the next person.** Anna and a stranger are both asking. Rose presses Anna's button twice, 0.7 seconds apart, and both are in, since the stranger's row has moved under her finger and nothing asks. At 0.4 seconds the second press is dropped. The stranger has no memories yet, but can send questions, and "Tick everyone" includes them.
- **"Keep mine" can give a memory back to someone she has unticked.** A memory is for Max. She ticks Lena in its form and leaves without saving, and then unticks Max under Family. When she next opens the form, he's ticked. Saving stops with "This changed while you were editing. Keep mine / Use theirs", which names nobody, though both changes were hers. After "Keep mine" and saving again, he's a reader.
- **A question that she puts off goes behind its asker's others.** Lena sends five, and Rose presses "Another week" on the first. Eight days later they come as 2, 3, 4, 5, 1, which is a month more at one a week. And if Lena, Max and Lena ask in that order, putting off Lena's first brings up Max's. It looks deliberate, but NOTES.md says "each with their oldest question" and "doesn't use up its asker's turn".
- **"Discard" erases unfinished writing at one press,** and so does "Cancel" on a change. Neither asks or offers a way back, though deleting a saved memory asks first.
- **After she deletes her only memory,** "This week" still says "It's in your book. That's this week's memory."
