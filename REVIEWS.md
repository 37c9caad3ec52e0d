# Reviews

## 2027-01-06, at 1d18bbf

One bug, which takes an extreme file. I saw no lost data, no wrong answer and no fault in `pending`.

### The bug
**A good list within the limits gets 413 if it changes enough.** On a fresh service, commit the first of
these files, and upload the second. Each has 50,000 people in 16,399,979 bytes, which is under 16 MiB.

    def file(name, department, manager, detail):
        rows = [f"{i:064},{name * 190},{department},{manager if i else ''},{detail},{detail}"
                for i in range(50_000)]
        return "\r\n".join(["id,name,department,manager_id,title,email"] + rows) + "\r\n"

    first = file("a", "A", "0" * 64, "a")
    second = file("b", "B", "x" * 64, "b")

- The right answer is 201, with a held snapshot. README.md allows 50,000 people and 16 MiB, even "people
  who all change", and the file breaks no rule in NOTES.md.
- The program gave 413 `too_large`: "changes: a row can't be larger than 67108864 bytes". It saved nothing.
  It took the same file once the names, titles and emails had been committed separately. With 36-byte
  ids, a file of that size that changed every field was accepted.

### For the owner to decide
I saw each of these happen. None is a bug by the documents, but each could hurt someone.

1. **Two stray quotes can turn a listed person into a departure.** This is valid CSV, in which B's note
   swallows C's row. With those five already committed, the upload was `ready`, and C got 410 after its
   commit. The report did show the departure, but nothing pointed to the quotes. Should a cell that holds
   what looks like a whole row refuse the file?

       id,name,department,manager_id,notes
       T,Tia,Ops,,
       A,A,Ops,T,part time
       B,B,Ops,T,"
       C,C,Ops,T,"
       D,D,Ops,T,

2. **One administrator can remove everyone who joined after the baseline.** Ann hired 10 into a new
   department, added 40 made-up people, and removed the 10, with no hold. A transfer works too, which
   README.md doesn't mention: she moved 9 of the 10 to a department of 51, and removed them all at once.
3. **Approving an assignment starts the count of departures again.** Ops went from 10 to 8, and a list
   of 7 was held. Bo approved one unrelated assignment, and after its commit Ann committed that list
   alone. The ticket settles this, but Bo is shown nothing of that effect.
4. **A hire's or a rehire's title and email can't be reviewed.** A former employee came back with another
   name, title and email. The report had just the new name, department and manager, and no update.
5. **Updates never wait.** Ann alone put another name on the top person's id. And a file with the headings
   `job title` and `e-mail` was `ready`, though it would clear titles and emails.
6. **A renamed administrator is a second one.** With `ann` changed to `Ann` in `ADMIN_TOKENS`, the same
   token approved and committed its own held upload.
7. **An intact team can be two moves.** With c under m under A, and m already in Sales, putting A and c
   in Sales too gave two moves. NOTES.md allows it, but SPEC.md says that an intact team is one move.
8. **A provisional line doesn't go back to a nearer manager who returns.** With a under A under M under T,
   M and A left, and M was rehired. a, still listed under A, stayed under T.
9. **A reader's `pending` is `[]` when something is pending.** That's the open question in NOTES.md.
10. **A wrong `from` gives the first page, with 200.** That includes a `next` from a list with another
    filter. A misspelled or empty filter, such as `manager_id=`, gives everyone.
11. **Former staff fill a request's memory sooner than the 1.4 million that README.md gave.** With 64-byte
    ids and 195-byte names, a list of 50,000 new people got 500 once 1.1 million had left.

### What else I tried, on the built server
- 4,000 random lists and requests for assignments, against a model written for this review, with
  restarts and changes of threshold. It agreed on refusals, repairs, all six endings of an assignment,
  all four holds, hires, rehires, departures, every `pending`, and filters with paging.
- 52 odd ids and departments, in paths, filters and paging. Byte-order marks, other encodings and line
  endings, a file joined to itself, malformed JSON, and uploads that were cut off on the wire.
- Strangers and readers on the administrators' routes. Sixteen uploads at once, racing commits, and one
  `Idempotency-Key` sent many times at once and after a restart.
- Killing the server during and after large commits, which were each whole or absent. Data files that were
  cut or missing, a linked data folder, a second server on the same data, and both sets of old data.
- 50,000 people as one chain, reversed, all orphaned, all assigned and each in their own department, with
  ten snapshots pending, and a file of 1,000 columns. No request that I timed took over 3 seconds.

## 2027-01-06, at 2ac1ad1

A second review of the same code, which looked where the first didn't. **I found no new bug.** The 413
above still happens.

### For the owner to decide
I saw each of these happen. None is a bug by the documents. The numbers go on from the list above.

12. **A file that has lost its last fifth can be committed alone.** I committed 50,000 people, in order of
    id and spread evenly over 20 departments, and then uploaded just the first 40,000 rows. That was `ready`,
    and Ann committed 10,000 departures, since no department lost more than 20%. NOTES.md names this gap,
    but SPEC.md says to stop when a file looks truncated. Should the whole company have a lower threshold?
13. **A renamed department loses its threshold.** Security had 10 people and a threshold of 0. Bo approved
    its renaming to InfoSec, and Ann then removed 2 of them alone. `GET /thresholds` still listed Security
    at 0. InfoSec's can't be set before the renaming is committed, since that gets 404.
14. **Old reports fill the memory, and then uploads stop.** With 50,000 people whose titles all changed in
    each file, the 61st upload got 500 under `STET_MEMORY=1G`, and the 23rd under 512M. A restart didn't help,
    and no route drops a committed report. The directory could still be read. With nearly every field
    changed, each commit kept about 110 MB. README.md only warns of the memory that former staff take.
15. **A raise leaves no record of who agreed to it.** Ann's list removed 8 of 10, and was held. Bo asked for
    a threshold of 100, and Ann seconded that, committed and put it back to 20. The snapshot now shows no
    holds and no approvals, as if she'd acted alone. The log has the three `PUT`s and their callers, but
    neither the department nor the percentage.
16. **Replacing a token doesn't cancel its approvals.** `bo` approved a held list and was removed, so its
    commit got 409. Once `bo` was back with another token, the commit went through. So after a token is
    stolen, what it approved has to be discarded by hand.
17. **Pages that are read across a commit can show a loop.** A reader got a under z on one page. A commit
    swapped them, and the next page had z under a. A page has no version, so a program that copies the
    directory has to compare `GET /directory` before and after.
18. **An invisible character in an id makes a departure and a hire.** With a byte-order mark before `p5`, or
    a zero-width space after it, the upload was `ready`, and reported two ids that look the same.
19. **An old blank gets a change of top refused.** x was provisional, with a blank manager. A list that
    replaced the top person with N got 422, "it's unclear who is at the top", though only N's blank was new.
    NOTES.md says so, but no approval can get that file through. Should it be held as `top_changed`?
20. **A repair can choose someone who has come back in another job.** A was under M, and both left. M was
    rehired into Interns, and a new hire in Ops who was listed under A then went under M.

### What else I tried, on the built server
- 1,500 random lists, with a copy of the directory that was built from their reports alone. Its names,
  departments and managers always matched `GET /people`, through 5,618 moves. Shuffled rows gave the same
  counts, a list that was sent again changed nothing, and every report was the same after a kill.
- Twenty commits in a row with reports of up to 77 MB, killing or stopping the server after each, while the
  store grew to 1.3 GB and rewrote its files. Every report came back byte for byte.
- Writes that the disk refused, by a limit on file size. They got 507, and the commit's retry applied it
  once. Sixteen large uploads at once in 512 MB: just the four that got 201 were saved.
- 300 races among a commit, a discard, approvals, a seconded raise and a lower threshold.
- Malformed `ADMIN_TOKENS`, two tokens under one name, a reader with an administrator's name, and a demoted
  administrator's repeat. One `Idempotency-Key` with another body, route, snapshot or caller.
- The largest replies: ten snapshots with 50,000 holds each, and a chain of 100 MB and a report of 190 MB
  that were full of escaped characters. Also 64 callers reading at once, with ten large snapshots pending.
- Chunked, gzipped and multipart uploads, lone CRs, NULs, a spreadsheet's extra lines, odd percentages,
  and repeated or very long query values.
