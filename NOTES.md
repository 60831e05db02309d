# Notes

## Open questions about the spec
There are none.

## Rules that always hold
The *storyteller* is the grandmother, or whoever else starts a memoir. Her *relatives* are the people she has let in. One person can tell her own story and be a relative in other families. Nobody is in charge of the whole site.

| Who | May see | May do |
|-|-|-|
| The storyteller | All her memories, one prompt at a time, who is in her family or asking to be, and whose questions are stopped | Write, date, correct and delete memories, choose their readers, put off or decline a question, close a subject, stop and allow someone's questions, let people in and remove them |
| A relative | The memories chosen for them and the questions that those answer, their own questions, her year of birth, which subjects are closed, and whether their own questions are stopped | Send a question, and take it back while it's waiting |
| Someone signed in who has her link | Her name | Ask to be let in |
| Anyone else | Nothing | Create an account, and start a memoir of their own |

1. A memory appears exactly as she wrote it, down to the spaces and the empty lines. Nobody else can change it.
2. A memory appears only to the readers she chose. Nobody else can tell that it exists, even from a date that's counted from it, or from having asked the question that it answers. The one exception is a correction that moves two of their memories at once, from which they may guess that a hidden one links them. They learn nothing of what it says.
3. Each relative's book has all the memories chosen for them, from the earliest year to the latest.
4. A closed subject never comes up again: no waiting question or suggestion on it is shown to her, and nobody can send a new one. Not even she can reopen it.
5. She sees one prompt at a time. It's a waiting question, or an invitation to write about her most thinly covered decade.
6. Correcting a date moves every memory that's dated from it, directly or through others, by the same number of years. No other memory moves.
7. No memory is dated from itself, even through others.
8. Only she lets people into her family. Someone she removes can no longer read or ask anything.
9. Nobody asks a question as someone else, or changes its words or the name on it. Two people may have one name, and she tells them apart by their addresses.
10. While she has stopped someone's questions, none of theirs is her prompt, and they can't send one. Only she starts or ends that. It changes no book and nobody else's questions, and no other relative can tell.
11. Nothing that's done to an account changes a memory, its readers or its date.
12. Within the limits, she can always remove a relative. With a full family and a full memoir, every screen and action works, however long the names.

## Other rules
**Prompts**
- "Each week" is a rhythm, and not a limit. After a memory, the next prompt is folded away for seven days, but she can open it at once.
- The subjects are a fixed list, so that a closed one can't come back under another spelling. A question's subject is its tag, whatever it says.
- Closing a subject leaves her memories with their readers, but the questions on it are no longer printed above them.
- Relatives take turns, each with their oldest question. A new question doesn't replace the one on show.
- An invitation comes when no question is ready, and after two answers in a row. She can skip it if a question is ready, and can always write without a prompt.
- A decade is ten years of her life, such as her twenties, and not of the calendar. The thinnest has the fewest memories for each year that she has lived of it. A tie goes to the earliest.
- "Another week" holds a question back for seven days, and doesn't use up its asker's turn. A declined question never returns.
- A relative can have ten questions waiting, of up to 500 characters each. They see "Set aside" alike for one that's declined, stopped, on a closed subject, or answered only for others.
- If a question stops waiting while she answers it, her memory is saved without it.
- An email reminds her a week after her last memory, and doesn't quote the prompt. She can turn these off, and they pause after four until she writes again.

**Memories**
- A memory has a title of up to 120 characters and a text of up to 50,000. A memoir holds 2,000, with 30 MB of text in all, which is about five million words of English. When it's full she can still make any change that doesn't lengthen it.
- Its year is from 1800 to the present, so it may be before her birth. A correction that would push any memory outside that is refused.
- Memories of the same year are in the order she wrote them. "0 years before" means just the same year, and sets no order.
- When a memory is deleted, those dated from it keep their years.
- A relative's memory moves when a hidden one that it's dated from is corrected. They see the new year, and not why.
- Her book, and the screen for one relative's memories, name each memory's readers. If the names come to over 1,000 bytes, they give a count, which she can press to see them.
- Unfinished writing is kept on her device, even after she signs out.

**The family**
- Anyone can create an account. There's no quota on accounts, on asking to join, or on questions that have been declined.
- Her link never changes, and anyone whose family she has asked to join has its id.
- Nobody can take over a memoir when she can no longer keep it. Her relatives keep the books that she gave them.
- A family holds 200 relatives, not counting those who are asking, turned away or removed. Letting in one more is refused, and changes nothing. A family that was larger before this limit keeps everyone, but can't grow.
- A new memory has no readers until she ticks them. A new relative has no memories until she chooses some.
- Removing a relative unticks them everywhere and sets aside their waiting questions. Someone who was removed or turned away can't ask again, but she can let them in.
- She can stop one person's questions from her prompt or her family screen, after confirming their name and address. Their waiting questions, put off or not, are set aside for good. They keep their book and their list, and she can go on choosing memories for them.
- A stop lasts until she allows their questions again on her family screen, even if she removes them and lets them back in. It applies only in her family.
- A question keeps the name that its asker had when they sent it. One that was saved before names were kept goes by their present name.
- Anyone can change their name, so she sees a relative's confirmed email address with their question, and wherever she ticks them. Relatives see only the names of those who asked the questions in their book.
- A sign-in lasts thirty days.
- She can correct her year of birth, which has to make her 120 or younger. That changes the chapters, and no memory's year.
