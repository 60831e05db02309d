# Notes

## Open questions about the spec
None.

## Rules that always hold
The *storyteller* is the grandmother, or whoever else starts a memoir. Her *relatives* are the people she has let in. One person can tell her own story and be a relative in other families.

| Who | May see | May do |
|-|-|-|
| The storyteller | All her memories, one prompt at a time, who is in her family or asking to be, and whose questions are stopped | Write, date, correct and delete memories, order those of one date, choose their readers, put off or decline a question, close a subject, stop and allow someone's questions, let people in and remove them |
| A relative | The memories chosen for them and the questions that those answer, their own questions, a hint that's worked out from their own book, her year of birth, which subjects are closed, and whether their own questions are stopped | Send a question, and take it back while it's waiting |
| Someone signed in who has her link | Her name | Ask to be let in |
| Anyone else | Nothing | Create an account, and start a memoir of their own |

1. A memory appears exactly as she wrote it, down to the spaces and the empty lines. Nobody else can change it, and nothing that's done to an account changes it, its readers or its date.
2. A memory appears only to the readers she chose. Nobody else can tell that it exists, even from a date that's counted from it, from the order of their book, from their hint, or from having asked the question that it answers. The one exception is a correction that moves two of their memories at once, which tells them nothing of what it says. Swapping two memories changes nothing for anyone who can't read both.
3. Someone she has unticked gets that memory again only if she ticks them again.
4. Each relative's book has all the memories chosen for them, in the order of her own. No date in it comes after a later one.
5. A closed subject never comes up again: no waiting question or suggestion on it is shown to her, no hint suggests it to a relative, and nobody can send a new one. Not even she can reopen it.
6. She sees one prompt at a time. It's a waiting question, or an invitation to write about her most thinly covered decade.
7. Every counted date agrees with the memory that it's counted from. After a correction, each memory that's dated from that one, directly or through others, is worked out again from what she said. No other memory moves.
8. No memory is dated from itself, even through others, in any mix of years and months.
9. Only she lets people into her family. Nobody is let in or turned away until she has confirmed their name and address, and a no changes nothing. Someone she removes can no longer read or ask anything.
10. Nobody asks a question as someone else, or changes its words or the name on it. Two people may have one name, so she sees a confirmed email address with each question, and wherever she ticks someone. Wherever she's shown one, each character outside ASCII is spelled out, as in lena@ex[U+0430]mple.com.
11. While she has stopped someone's questions, none of theirs is her prompt, they can't send one, and they have no hint. Only she starts a stop, from her prompt or her family screen, after confirming their name and address. It sets aside their waiting questions for good, put off or not. It lasts until she ends it on her family screen, even if she removes them and lets them back in. It changes no book, nobody else's questions and nothing in another family, and no other relative can tell.
12. A hint only names years from her birth to the present. Seeing one, or filling the form from it, changes no prompt of hers. Nothing from it reaches her until the relative sends it, and then it's in just the words that were in the form.
13. Her unfinished writing is never erased unless she has said yes, or has been told how long it's kept, and it still opens after a new release. Its form and its line on "This week" give the limit. "Discard", "Use theirs" on her text, and "Cancel" after she has changed something each ask first, and a no keeps everything.
14. Within the limits, she can always remove a relative. With a full family and a full memoir, every screen and action works, however long the names.

## Other rules
**Prompts**
- "Each week" is a rhythm, and not a limit. After a memory, the next prompt is folded away for seven days, but she can open it at once. She can skip an invitation if a question is ready, and can always write without a prompt.
- The subjects are a fixed list, so that a closed one can't come back under another spelling. Closing one leaves her memories with their readers.
- Relatives take turns, each with the question of theirs that has been in line longest. A new question doesn't replace the one on show.
- "Another week" takes a question out of the line for seven days. It rejoins as if it had been sent when that week is up, so it goes behind those that were sent before then, its asker's own included.
- A decade is ten years of her life, such as her twenties, and not of the calendar. The thinnest has the fewest memories for each year that she has lived of it. A tie goes to the earliest. Ages, chapters and decades go by the year alone.
- A relative sees "Answered" just when the answer is in their book. They see "Set aside" alike for a question that's declined, stopped, on a closed subject, or answered only for others.
- If a question stops waiting while she answers it, her memory is saved without it.
- A book prints a question under the name that its asker had when they sent it. One that was saved before names were kept goes by their present name.
- An email reminds her a week after her last memory, and doesn't quote the prompt. She can turn these off, and they pause after four until she writes again.

**A relative's hint**
- A hint sits above the form for a question, and keeps up to date without changing the form. Its place to start is one that her invitations offer for that decade, and moves on with each memory of that decade in their book. If she has closed the subjects of them all, it names just the decade, and has no button.
- "Use this question" puts "About your thirties: " and the place to start in the form, picks its subject, and leaves the cursor at the end. It does nothing while a question is being sent. It asks first if the form has other words in it, but not for spaces or a subject alone. After a yes they get the question that they pressed, even if the hint has moved on, unless she has closed its subject meanwhile.

**Memories and their readers**
- When her memoir is full, she can still make any change that doesn't lengthen it.
- A new memory has no readers until she ticks them, and a new relative has no memories until she chooses some. "Tick what everyone else can read" asks first, and adds just the memories that she was shown, never one that she keeps to herself.
- Her book, and the screen for one relative's memories, name each memory's readers. If the names come to over 1,000 bytes, they give a count, which she can press to see them.
- In an unfinished change, someone who can't now read the memory loses their tick if she has since unticked them, for that memory or any other, or removed them. The form keeps the rest, and says whose tick has gone until she ticks them again. A change from before unticks were counted loses every such tick. An unfinished new memory only loses the ticks of those who are no longer in the family.
- A relative's shelf has a cover for each family that they're in, which counts their memories and names the newest.

**Dates**
- To a year, whether it's given outright or counted in years, she may add a month, or early, mid or late. Counting in years never takes on the other memory's month.
- She can count 0 to 400 years before or after a memory, or 0 to 120 months from one that has a month, given or counted. Early, mid and late aren't months.
- A date is from 1800 to the present, so it may be before her birth. Here and for a hint, a year or a month counts once it has begun anywhere in the world. In the present year, mid is allowed from May, and late from September.
- After a correction, a memory that's counted in months keeps its distance in months. One that's counted in years keeps its distance in calendar years, and its own month or part of the year.
- The form shows what a date comes to, and the old and new date of each memory that a correction will move.
- A correction is refused whole if it would put any memory out of range, or take away a month that another is counted from in months. The message names a memory that's in the way.
- When a memory is deleted, those that were counted directly from it are then dated outright.
- A dateline names the memory that it's counted from only if that's in the same book.
- She can correct her year of birth, which has to make her 120 or younger. That changes the chapters, and no memory's date.

**Order**
- In every list, a year runs: early, January to June, mid, July to December, late, and then memories with only a year.
- In her book, "Earlier" and "Later" swap a memory with its neighbor of the same date. They're only offered where there is one, and aren't printed. The memory that she moves stays where it is on her screen.
- If the two that she saw are no longer neighbors of one date in that order, nothing changes, and she's shown the present order.
- Several memories that come to a date together keep the order they had in her book. An edit that leaves a date the same keeps its place, and "0 years before" and "0 months before" set no order.
- Memories that were saved before she could order them begin in the order she wrote them.

**The family**
- Her link never changes, and anyone whose family she has asked to join has its id.
- A family's limit doesn't count those who are asking, turned away or removed. A family that was larger before there was a limit keeps everyone, but can't grow.
- Removing a relative unticks them everywhere and sets aside their waiting questions. Someone who was removed or turned away can't ask again, but she can let them in.
- A sign-in lasts thirty days.

**The page**
- At every width from 360 pixels up, the app's name, each link and her account button are whole and clear of each other. On a tablet the links have a row of their own, and a long name on her button is cut short.
- If a dialog opens under her finger, a second press on that spot within a second and a half doesn't answer it.
