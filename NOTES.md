# Notes

## Open questions about the spec
None.

## Rules that must always hold
1. Sorting my file names as plain text puts them in reading order, whatever is inserted, withdrawn or
   listed later. Nothing comes between a front and its back, or an original and its retakes, but their
   own retakes. Another album's labels never sort among mine.
2. A label that I was given, or that I listed, never changes and is never issued again, even after a
   withdrawal, a crash or an upgrade.
3. A label begins with its album's name, exactly as I typed it.
4. My request takes effect whole or not at all, and only once. If I send it again, even after a crash
   or to a later version, I get the same answer.
5. My batch goes where I asked, in one piece, even if another station inserts there at the same time.
6. Only `withdraw` and `reinstate` change whether an issued label stands.
7. An album's pages are numbered from 1 in reading order with no gaps, and `position`, `page` and
   `list` agree on them.
8. A data folder from an earlier version still opens, with all its labels and remembered answers.
9. The server never starts with no data unless I tell it to.
10. No request is answered until my whole list is safely saved. If a crash or a full disk keeps it from
    being saved, no later start answers one until a list is, unless the folder couldn't be changed at
    all or the server was killed while checking the list.
11. A list that has no labels, or a second label in a line's ending, is refused, and changes nothing.
12. README.md's check of my scans is right, or says that it failed.

After a restore, rule 2 covers the labels in the backup or the list, and rule 4 the requests in the
backup.

## Other rules
### Requests
- A datagram gets no reply if it's over 512 bytes, isn't UTF-8, lacks a valid station, id and
  command word, or is itself a reply.
- A request is known by its station and id, and not by the address that it came from. A `withdraw` or
  `reinstate` that names its labels in another order is a different request.
- `unknown_label`, `has_back`, `no_room` and `album_clash` are remembered like labels, so trying a
  refused request afresh takes a new id, and one sender's refusals can fill the server's memory. Then
  no station gets new labels. A malformed request doesn't use up its id.
- Any word can be given as a LABEL or an AFTER. One that isn't spelled like a label is unknown, and
  not malformed.
- A page's NUMBER is digits alone, so `-1` is malformed, but no number is too large.
- A walk of several `list` requests misses a label that's inserted behind it, and its page numbers
  shift if the pages change meanwhile.

### Labels
- The later of two batches `after` one item is read first, and the later of two batches `before` or
  `inside` one item is read last. A later request may insert among a batch's items.
- Another station's batch can come between two `append`s, so a run of over 100 items continues `after`
  the last label that it was given.
- A gap may fill for good. Splitting the newest gap about 80 to 190 times, or nesting about 50 to 65
  deep, ends in `no_room`.
- Nothing can be deleted or moved. A label that was issued by mistake stands until it's withdrawn.
- Takes from the tenth on are spelled like other numbers, as in `smith_p1aq10`.

### Starting
- A folder holds data from its first start on, even if no label has been issued. Other files in it,
  such as `lost+found`, don't count.
- `--issued` can be given only once in a start.
- A listed label has to begin its line, so a leading space makes a bad line. A line of only spaces is
  blank, and a UTF-8 byte order mark at the start of the file is skipped.
- A letter or a digit of any script, as in `smith_p1a1é.tif`, can't begin an ending. The rest of an
  ending needn't be UTF-8.
- The server doesn't remember which list was cut short, so finishing any list lets it start again.
- If the disk keeps the store from opening, a list can't be checked against what's on record. So later
  starts need a list, even if that one would have been refused. A folder that's in use or damaged is
  left as it was.
