# Reviews

## 2027-01-09, of commit 733cd43

### Bug: a plain accession number can be refused for good
On a new folder:

    cam1 1 append ph_2004_17_v2 1 1    # cam1 1 ok ph_2004_17_v2_p1a1
    cam1 2 append ph_2004_17 1 1       # cam1 2 error album_clash

**The right answer** to the second is `ok ph_2004_17_p1a1`. The ticket asks that an album can go by its
accession number, and NOTES.md's open question assures the owner that "a name whose underscores are all
followed by digits is never one of" those refused. README.md's "Neither can arise if every underscore
is followed by a digit" can be read the same way.

**The program** refuses it, even after `ph_2004_17_v2_p1a1` is withdrawn. It also refuses `1987.12.3`
after `1987.12.3_letters`, and a list that has `1987.12.3_p1a1.tif` then exits with code 2.

No label is lost or misplaced. Rule 6 forbids having both albums, and both pages say elsewhere that the
first name wins. So they contradict themselves, and the assurance on which the owner is asked to accept
the rule is false.

### Gaps for the owner to decide
README.md or NOTES.md names each of these. I tried them, and they could hurt. In the first five, a
label that's in use is given out again.

1. **Should a line that holds several file names be refused?** A list of `smith_p1a1.tif`,
   `smith_p2a1.tif` and `smith_p3a1.tif`, parted by spaces, by CR alone or by NULs (`-printf '%f\0'`),
   prints `added 1 label`. Then `append smith 1 1` gives `smith_p2a1`. The count is the only sign.
2. **Should an empty list be refused?** After a kill part way through a list, a start with an empty one
   prints `added 0 labels` and serves, and issues the first list's unsaved labels. It's easy to make
   one, since README.md's `find scans …` prints nothing if `scans` is a link to a folder.
3. **Should an old or shortened folder need a list?** A backup that's started without `--issued` issues
   its missing labels with no warning, and forgets withdrawals. So does a journal that's cut at the end
   of a record after a kill: the log doesn't say that bytes were removed, which is the sign that
   README.md gives. A cut after a clean stop was refused.
4. **Is "stop the server before you move the folder" enough?** I moved it while the server ran, and put
   a copy in its place. The next `append` still gave `ok smith_p6a1`, and one 3 seconds later gave
   `unavailable`. After a restart on the copy, `smith_p6a1` was issued again.
5. **Can every station keep its ids unique?** One that starts them over, and sends `append smith 1 1`
   again, gets `smith_p1a1` for a new page.
6. **Should a request that's too long get an error?** A `withdraw` of the 40 labels from
   `append ph_2004_17 20 2` is over 512 bytes, and gets no reply. A station that sends it until it's
   answered, as README.md says to, never stops.
7. **Should anything be undoable?** One listed `smith_w99999999a1.tif` makes `append smith` give
   `no_room` for good, and one mistaken `append` can take a name, as in the bug above.
8. **Is the network protection enough?** Any sender can withdraw any station's labels.

### What else I tried, and found right
- 30,000 random steps against a model of my own, over 35 look-alike album names, with kills, repeats of
  every request, and a rebuild from shuffled file names with mixed endings.
- Twelve stations that sent everything twice, through 25 kills and stops. Their 2.4 million labels were
  all kept, none came twice, and no batch was split.
- Folders of 200,000 labels from two earlier builds, with kills during the first start on them.
- Lists of 3 million labels (12 seconds), of the longest and deepest labels, and of take 9,999. Lists
  from a pipe or a link, in UTF-16, and cut short.
- A data folder that's a link, is in use or is deleted, a journal that's missing or cut short, a limit
  on file size, a port that's in use, and datagrams that are empty or at the size limit.
- README.md's examples, and its recipe for checking scans. The recipe reports a file of the album
  `smith_w9` as an unissued label of `smith`, which does no harm.

## 2027-01-09, a second review, of commit 5c6293c
The code is the same as above, so that bug and those gaps still stand.

### Bug 1: after one late reply, README.md's check of scans gives wrong answers with no warning
Use `ask` and `entries` from README.md, in one shell. Give `smith` and `jones` two leaves each, and put
all four files in `scans`.

1. Pause the server with `kill -STOP`, and check `smith`. It says `the list is incomplete: no reply`.
2. Resume it with `kill -CONT`, and check `jones`.

**The right answer** to step 2 is no output, since every label has its file. README.md's own rule is to
give each request a new ID, and to ignore replies that have another.

**The recipe** succeeds, but saves `smith`'s entries. It reports `smith_p1a1` and `smith_p2a1` as
"stands, but has no file", which README.md says to scan or withdraw, and both of `jones`'s files as
never issued. Later checks in that shell stay one reply behind. With one album of 300 labels, and a late
reply to its last `list`, `entries` succeeded with just the last 100. README.md offers that file for a
restore's list. Any reply that takes over two seconds will do this. The server's replies are right.

### Bug 2: a restore that finds the disk already full isn't guarded
Take a backup that has only `smith_p1a1`, and a list that has `smith_p2a1.tif`.

    (ulimit -f 0; tmp/main --listen 127.0.0.1:7400 --data data --issued issued.txt) 2>&1 | cat  # fails
    tmp/main --listen 127.0.0.1:7400 --data data
    cam1 2 append smith 1 1    # cam1 2 ok smith_p2a1

**The right answer** to the second start is exit code 2. README.md says that if "a full disk stops the
server while it's saving a list, it refuses to start without one". A restore has just put a second copy
on the disk, so that's a likely time for it to be full.

**The program** serves, and issues the listed `smith_p2a1` again. It does the same if strace makes the
first start's writes fail with ENOSPC, when it says `"data/unfinished-list": the disk is full`. I couldn't
fill a real disk. So does a kill 0.1 seconds into a start with 500,000 lines, but not one at 0.3. The
first start does fail visibly, so the harm needs a start script, or someone who trusts that sentence.

### More gaps for the owner to decide
9. **Should a restore name the albums that it creates?** Now that names may have underscores, a file
   with a prefix is read as another album's. A list of `smith_p1a1.tif` and `edited_smith_p2a1.tif`
   prints `added 2 labels`, and then `append smith 1 1` gives `smith_p2a1` again. The build before the
   ticket refused that line. The album `edited_smith` also stays for good.
10. **Should `--issued` take several files?** The server says to "join these into one file". If the
    first has no final newline, `cat` makes `smith_p1a1.tifsmith_p2a1.tif`, and `smith_p2a1` is issued
    again. This is an easy way into gap 1.
11. **Should README.md say that a list needs more memory than its labels?** With `STET_MEMORY=100M`, a
    list of 500,000 failed at about 200,000 on each of three tries, and the server wouldn't start
    without a list. Once they were saved, it served them all in 64M.

### What else I tried, and found right
- 43 kinds of failed or slow writes, syncs, sends and receives in the real server. Every answer was
  kept, and each request that was sent again was carried out once.
- A kill at each write, sync, rename and removal of a first start with a list. None left a folder that
  served without the list, or that couldn't be finished.
- Each journal removed, cut, zeroed or with a bit flipped, before, during and after the store's switch
  to its other journal. The server refused to start, lost nothing, or logged that bytes were removed.
- Filling memory, and restarting when full. Old answers and lookups still worked.
- Going back to two earlier builds, which both refused a folder that has accession numbers, and left
  it usable. Copying a backup over a newer folder, odd paths, linked journals and misused options.
- Lists of a million albums, of 520,000 deeply nested labels, and of the longest labels at take 9,999
  (6 seconds at most). Lookups took under a millisecond with 30,000 retakes and 600,000 inserted items.
