# Reviews

## 2027-01-06, at 1d18bbf

One bug, which takes an extreme file. I saw no lost data, no wrong answer and no fault in `pending`.

### The bug
**A good list within the limits gets 413 if it changes enough.** On a fresh service, commit the first of
these files, and upload the second. Each has 50,000 people in 16,399,979 bytes, which is under 16 MiB.

    def file(name, department, manager, detail):
        rows = [f"{i:064},{name * 190},{department},{manager if i else ''},{detail},{detail}"
                for i in range(50_000)]
        return "\r\n".join(["id,name,department,manager_id,title,email"] + rows) + "\r\n"

    first = file("a", "A", "0" * 64, "a")
    second = file("b", "B", "x" * 64, "b")

- The right answer is 201, with a held snapshot. README.md allows 50,000 people and 16 MiB, even "people
  who all change", and the file breaks no rule in NOTES.md.
- The program gave 413 `too_large`: "changes: a row can't be larger than 67108864 bytes". It saved nothing.
  It took the same file once the names, titles and emails had been committed separately. With 36-byte
  ids, a file of that size that changed every field was accepted.

### For the owner to decide
I saw each of these happen. None is a bug by the documents, but each could hurt someone.

1. **Two stray quotes can turn a listed person into a departure.** This is valid CSV, in which B's note
   swallows C's row. With those five already committed, the upload was `ready`, and C got 410 after its
   commit. The report did show the departure, but nothing pointed to the quotes. Should a cell that holds
   what looks like a whole row refuse the file?

       id,name,department,manager_id,notes
       T,Tia,Ops,,
       A,A,Ops,T,part time
       B,B,Ops,T,"
       C,C,Ops,T,"
       D,D,Ops,T,

2. **One administrator can remove everyone who joined after the baseline.** Ann hired 10 into a new
   department, added 40 made-up people, and removed the 10, with no hold. A transfer works too, which
   README.md doesn't mention: she moved 9 of the 10 to a department of 51, and removed them all at once.
3. **Approving an assignment starts the count of departures again.** Ops went from 10 to 8, and a list
   of 7 was held. Bo approved one unrelated assignment, and after its commit Ann committed that list
   alone. The ticket settles this, but Bo is shown nothing of that effect.
4. **A hire's or a rehire's title and email can't be reviewed.** A former employee came back with another
   name, title and email. The report had just the new name, department and manager, and no update.
5. **Updates never wait.** Ann alone put another name on the top person's id. And a file with the headings
   `job title` and `e-mail` was `ready`, though it would clear titles and emails.
6. **A renamed administrator is a second one.** With `ann` changed to `Ann` in `ADMIN_TOKENS`, the same
   token approved and committed its own held upload.
7. **An intact team can be two moves.** With c under m under A, and m already in Sales, putting A and c
   in Sales too gave two moves. NOTES.md allows it, but SPEC.md says that an intact team is one move.
8. **A provisional line doesn't go back to a nearer manager who returns.** With a under A under M under T,
   M and A left, and M was rehired. a, still listed under A, stayed under T.
9. **A reader's `pending` is `[]` when something is pending.** That's the open question in NOTES.md.
10. **A wrong `from` gives the first page, with 200.** That includes a `next` from a list with another
    filter. A misspelled or empty filter, such as `manager_id=`, gives everyone.
11. **Former staff fill a request's memory sooner than the 1.4 million that README.md gave.** With 64-byte
    ids and 195-byte names, a list of 50,000 new people got 500 once 1.1 million had left.

### What else I tried, on the built server
- 4,000 random lists and requests for assignments, against a model written for this review, with
  restarts and changes of threshold. It agreed on refusals, repairs, all six endings of an assignment,
  all four holds, hires, rehires, departures, every `pending`, and filters with paging.
- 52 odd ids and departments, in paths, filters and paging. Byte-order marks, other encodings and line
  endings, a file joined to itself, malformed JSON, and uploads that were cut off on the wire.
- Strangers and readers on the administrators' routes. Sixteen uploads at once, racing commits, and one
  `Idempotency-Key` sent many times at once and after a restart.
- Killing the server during and after large commits, which were each whole or absent. Data files that were
  cut or missing, a linked data folder, a second server on the same data, and both sets of old data.
- 50,000 people as one chain, reversed, all orphaned, all assigned and each in their own department, with
  ten snapshots pending, and a file of 1,000 columns. No request that I timed took over 3 seconds.
