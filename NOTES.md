# Notes

## Open questions about the spec
None.

## Rules that always hold
The *storyteller* is the grandmother, or whoever else starts a memoir. Her *relatives* are the people she has let in. One person can tell her own story and be a relative in other families. Nobody is in charge of the whole site.

| Who | May see | May do |
|-|-|-|
| The storyteller | All her memories, one prompt at a time, who is in her family or asking to be, and whose questions are stopped | Write, date, correct and delete memories, order those of one date, choose their readers, put off or decline a question, close a subject, stop and allow someone's questions, let people in and remove them |
| A relative | The memories chosen for them and the questions that those answer, their own questions, a hint that's worked out from their own book, her year of birth, which subjects are closed, and whether their own questions are stopped | Send a question, and take it back while it's waiting |
| Someone signed in who has her link | Her name | Ask to be let in |
| Anyone else | Nothing | Create an account, and start a memoir of their own |

1. A memory appears exactly as she wrote it, down to the spaces and the empty lines. Nobody else can change it.
2. A memory appears only to the readers she chose. Nobody else can tell that it exists, even from a date that's counted from it, from the order of their book, from their hint, or from having asked the question that it answers. The one exception is a correction that moves two of their memories at once, from which they may guess that a hidden one links them. They learn nothing of what it says. Swapping two memories changes nothing for anyone who can't read both.
3. Each relative's book has all the memories chosen for them, in the order of her own. No date in it comes after a later one.
4. A closed subject never comes up again: no waiting question or suggestion on it is shown to her, no hint suggests it to a relative, and nobody can send a new one. Not even she can reopen it.
5. She sees one prompt at a time. It's a waiting question, or an invitation to write about her most thinly covered decade.
6. Every counted date agrees with the memory that it's counted from. After a correction, each memory that's dated from that one, directly or through others, is worked out again from what she said. No other memory moves.
7. No memory is dated from itself, even through others, in any mix of years and months.
8. Only she lets people into her family. Someone she removes can no longer read or ask anything.
9. Nobody asks a question as someone else, or changes its words or the name on it. Two people may have one name, and she tells them apart by their addresses. Wherever she's shown one, each character outside ASCII is spelled out, as in lena@ex[U+0430]mple.com.
10. While she has stopped someone's questions, none of theirs is her prompt, and they can't send one. Only she starts or ends that. It changes no book and nobody else's questions, and no other relative can tell.
11. Nothing that's done to an account changes a memory, its readers or its date.
12. Within the limits, she can always remove a relative. With a full family and a full memoir, every screen and action works, however long the names.
13. A hint only names years from her birth to the present. A year counts once it has begun anywhere in the world.
14. Nothing from a hint reaches her until the relative sends it, and then it's in just the words that were in the form. Seeing a hint, or filling the form from one, changes no prompt of hers.
15. Someone she has unticked gets that memory again only if she ticks them again.
16. Nobody is let in or turned away until she has confirmed their name and address. A no changes nothing.
17. Her unfinished writing is never erased unless she has said yes, or has been told how long it's kept.

## Other rules
**Prompts**
- "Each week" is a rhythm, and not a limit. After a memory, the next prompt is folded away for seven days, but she can open it at once.
- The subjects are a fixed list, so that a closed one can't come back under another spelling. A question's subject is its tag, whatever it says.
- Closing a subject leaves her memories with their readers, but the questions on it are no longer printed above them.
- Relatives take turns, each with the question of theirs that has been in line longest. A new question doesn't replace the one on show.
- An invitation comes when no question is ready, and after two answers in a row. She can skip it if a question is ready, and can always write without a prompt.
- A decade is ten years of her life, such as her twenties, and not of the calendar. The thinnest has the fewest memories for each year that she has lived of it. A tie goes to the earliest.
- "Another week" takes a question out of the line for seven days. It rejoins as if it had been sent when that week is up, so it goes behind those that were sent before then, its asker's own included. A declined question never returns.
- A relative can have ten questions waiting, of up to 500 characters each. They see "Set aside" alike for one that's declined, stopped, on a closed subject, or answered only for others.
- If a question stops waiting while she answers it, her memory is saved without it.
- An email reminds her a week after her last memory, and doesn't quote the prompt. She can turn these off, and they pause after four until she writes again.

**A relative's hint**
- Above the form for a question, a hint names the decade that's thinnest in that relative's book, measured as for her invitations. Someone whose questions are stopped has none.
- It counts only the memories in their book. So it may say "no memories yet" of a decade that she has written about for others, and may differ from her invitation and from another relative's hint.
- Its place to start is one that her invitations offer for that decade, and moves on with each memory of that decade in their book. If she has closed the subjects of them all, the hint names just the decade, and has no button.
- "Use this question" puts "About your thirties: " and the place to start in the form, picks its subject, and leaves the cursor at the end. It's then a question like any other.
- It asks first if the form has other words in it. Spaces alone, or a subject alone, are replaced without asking. After a yes they get the question that they pressed, even if the hint has moved on, unless she has closed its subject meanwhile.
- The hint keeps up to date while the screen is open, and never changes the form by itself. Its button does nothing while a question is being sent.

**Memories**
- A memory has a title of up to 120 characters and a text of up to 50,000. A memoir holds 2,000, with 30 MB of text in all, which is about five million words of English. When it's full she can still make any change that doesn't lengthen it.
- Her book, and the screen for one relative's memories, name each memory's readers. If the names come to over 1,000 bytes, they give a count, which she can press to see them.
- Unfinished writing is kept on her device, even after she signs out, and still opens after a new release. Its form and its line on "This week" give the limit that README.md does.
- "Discard" on unfinished writing asks first, and so do "Cancel" on a change, and "Use theirs" on her text. A no keeps everything. With nothing changed, "Cancel" just leaves.
- An unfinished change keeps her words and her ticks. But someone who can't now read the memory loses their tick if she has since unticked them, for that memory or any other, or removed them. The form says whose tick has gone, and she can tick them again. A change that was begun before this rule loses every such tick.

**Dates**
- To a year, whether it's given outright or counted in years, she may add a month, or early, mid or late. Counting in years never takes on the other memory's month.
- She can count 0 to 120 months before or after a memory that has a month, given or counted. Early, mid and late aren't months.
- A date is from 1800 to the present, so it may be before her birth. A year or a month counts once it has begun anywhere in the world. In the present year, mid is allowed from May, and late from September.
- After a correction, a memory that's counted in months keeps its distance in months. One that's counted in years keeps its distance in calendar years, and its own month or part of the year.
- The form shows what a date comes to, and the old and new date of each memory that a correction will move.
- A correction is refused whole if it would put any memory out of range, or take away a month that another is counted from in months. The message names a memory that's in the way.
- When a memory is deleted, the others keep their whole dates and their order. Those that were counted from it are then dated outright.
- A relative's memory moves when a hidden one that it's dated from is corrected. They see the new date, and not why.
- A dateline names the memory that it's counted from only if that's in the same book. Ages, chapters and the thinnest decade go by the year alone.

**Order**
- A year runs: early, January to June, mid, July to December, late, and then memories with only a year. Her other lists use the same dates and order.
- Among memories of the same date, she decides. In her book, "Earlier" and "Later" swap one with its neighbor of that date. They're only offered where there is one, and aren't printed. The memory that she moves stays where it is on her screen.
- If the two that she saw are no longer neighbors of one date in that order, nothing changes, and she's shown the present order.
- A new memory, or one whose date comes out different, goes last among those of its date. Several that arrive together keep the order they had in her book. Any other edit keeps its place. "0 years before" and "0 months before" set no order.
- Memories that were saved before she could order them begin in the order she wrote them.
- A swap isn't writing. It changes no prompt, no reminder and no book's newest memory.

**The family**
- Anyone can create an account. There's no quota on accounts, on asking to join, or on questions that have been declined.
- Her link never changes, and anyone whose family she has asked to join has its id.
- Nobody can take over a memoir when she can no longer keep it. Her relatives keep the books that she gave them.
- A family holds 200 relatives, not counting those who are asking, turned away or removed. Letting in one more is refused, and changes nothing. A family that was larger before this limit keeps everyone, but can't grow.
- A new memory has no readers until she ticks them. A new relative has no memories until she chooses some.
- Removing a relative unticks them everywhere and sets aside their waiting questions. Someone who was removed or turned away can't ask again, but she can let them in.
- She can stop one person's questions from her prompt or her family screen, after confirming their name and address. Their waiting questions, put off or not, are set aside for good. They keep their book and their list, and she can go on choosing memories for them.
- A stop lasts until she allows their questions again on her family screen, even if she removes them and lets them back in. It applies only in her family.
- A question keeps the name that its asker had when they sent it. One that was saved before names were kept goes by their present name.
- Anyone can change their name, so she sees a relative's confirmed email address with their question, and wherever she ticks them. Relatives see only the names of those who asked the questions in their book.
- A sign-in lasts thirty days.
- She can correct her year of birth, which has to make her 120 or younger. That changes the chapters, and no memory's date.

**The page**
- At every width from 360 pixels up, the app's name, each link and her account button are whole and clear of each other. On a tablet the links have a row of their own, and a long name on her button is cut short.
- If a dialog opens under her finger, a second press on that spot within a second and a half doesn't answer it.
