# Notes

## Open questions about the spec
- **Is "each week" a limit?** We took it as a rhythm. After a memory, the next prompt is folded away for seven days, but she can open it at once.
- **Who names the subjects?** There's a fixed list, so that a closed subject can't come back under another spelling. The app goes by the tag, and doesn't read the question. If a relative tags one wrongly she will see it once, and can decline it.
- **What's a decade?** We took ten years of her life, such as her twenties, and not of the calendar.
- **Does closing a subject hide what she has already written?** We decided that it doesn't. Her memories stay with their readers, but the questions on that subject are no longer printed above them.
- **What happens to a memoir when she can no longer keep it?** Nobody can take it over. Her relatives keep the books that she gave them.

## Rules that always hold
The *storyteller* is the grandmother, or whoever else starts a memoir. Her *relatives* are the people she has let in. One person can tell her own story and be a relative in other families. Nobody is in charge of the whole site.

| Who | May see | May do |
|-|-|-|
| The storyteller | All her memories, one prompt at a time, and who is in her family or asking to be | Write, date, correct and delete memories, choose their readers, put off or decline a question, close a subject, let people in and remove them |
| A relative | The memories chosen for them, their own questions, her year of birth, and which subjects are closed | Send a question, and take it back while it's waiting |
| Someone signed in who has her link | Her name | Ask to be let in |
| Anyone else | Nothing | Create an account, and start a memoir of their own |

1. A memory appears exactly as she wrote it, down to the spaces and the empty lines. Nobody else can change it.
2. A memory appears only to the readers she chose. Nobody else can tell that it exists, even from a date that's counted from it, or from having asked the question that it answers.
3. Each relative's book has all the memories chosen for them, from the earliest year to the latest.
4. A closed subject never comes up again: no waiting question or suggestion on it is shown to her, and nobody can send a new one. Not even she can reopen it.
5. She sees one prompt at a time. It's a waiting question, or an invitation to write about her most thinly covered decade.
6. Correcting a date moves every memory that's dated from it, directly or through others, by the same number of years. No other memory moves.
7. No memory is dated from itself, even through others.
8. Only she lets people into her family. Someone she removes can no longer read or ask anything.
9. Nobody asks a question in someone else's name, or changes its words.
