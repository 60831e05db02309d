# Reviews

## 9 January 2027, at 602c543

### What I tried
All of this was on the built server, with Chromium for the page, apart from one scene for New Year's Eve.
- 4,200 random writes, corrections, deletions and swaps. After each, three relatives' books and hints matched a model of my own.
- Odd text (leading empty lines, tabs, markup, NUL, right-to-left), 50,000 characters, and a memoir of 2,000 memories and 29 MB in one chain of months. No call that I timed took over 0.2 seconds.
- A stranger, sixteen questions at once, one question answered four times at once, and a kill during writes, which lost nothing that had been acknowledged.
- Unfinished writing whose memory, reader, decade or counted-from memory has gone, two devices, a shared device, and counting from one of two memories with one title.
- The hint with a reload, Back, a slow connection, a closed subject and a stop.
- Names and addresses that look like someone else's.

### Bugs
**1. A stranger can join under an address that looks exactly like a relative's.**
- *Input:* Lena is `lena@example.com`. Someone who has Rose's link creates an account named "lena" with the address `lena@exаmple.com`, whose `а` is Cyrillic (U+0430). They enter the code, which is mailed to `lena@xn--exmple-4nf.com`, and ask to join. A Cyrillic letter before the `@` works too, and so does a domain name that's all Cyrillic. They do need a mailbox at that address.
- *Right answer:* Rose can see that this isn't Lena's address, or the account is refused. NOTES.md's rule 9 says that she tells two people apart by their addresses, and her screen says "Anyone can type a name, so check that you know the email address." It's the only check that she has.
- *What it did:* "Asking to join" showed "lena, lena@example.com", which I couldn't tell from the real Lena's row in a picture of the screen. Rose let them in and ticked "lena" on a new memory, and the stranger read it. With both in the family, "Who may read it?" had two boxes that looked the same, addresses included. The stranger's question came up as her prompt under that name and address.

### For the owner to decide
I saw each of these. The first six follow from what README.md or NOTES.md says.
- **A relative can put a question in another's mouth.** Max renames himself "lena", asks "Who gets the house?", and changes his name back. Rose's prompt has his address, but her form says "lena asked this, but will only see your answer if you tick their name", and the only "lena" to tick is the real one. Once she answers, the books print "lena asked: Who gets the house?" with no address, even her own. She can only get rid of that by deleting the memory or closing the subject.
- **A closed subject still reaches her under another tag.** With War closed, "What did you see in the war?", tagged as Food, was her prompt.
- **A hint can steer relatives to the years that she keeps to herself.** After three private memories of 1945 to 1947, Lena's hint was her childhood, with "no memories yet". This is the open question in NOTES.md. Counting them would give them away, so I'd keep it.
- **A correction can show that a hidden memory exists.** Lena reads A and B, and B is dated from A through a hidden one. Correcting A moved both in her book, though B's dateline names nothing.
- **Her unfinished writing can be read on a shared device.** After she signs out, it's in the browser's storage as plain text. The app doesn't show it to the next person who signs in.
- **On New Year's Eve a hint can name a year that she hasn't lived,** against the letter of rule 13. For Rose born in 1948, with a memory in each decade so far, it named her eighties and 2028 at 11:00 UTC on 31 December 2027.
- **Two edits can combine into a date that she gave in neither.** "Flat" is 2 years after a wedding in June 1963. She changes the 2 to 3, and leaves without saving. On another device she saves it as 2 *months* after. When she goes back to the first edit and saves, it's 3 months after, and nothing stops to ask. The form does say "That's September 1963" first.
- **"Remove lena from your family?" gives no address,** even when two relatives have that name. Removing the wrong one unticks them everywhere, with no way back but to tick each memory again.
