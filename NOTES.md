# Notes

## Open questions about the spec
None.

## Rules that must always hold
1. Sorting my file names as plain text puts them in reading order, whatever is inserted later.
2. A label that I was given never changes, and is never given for anything else, even after a crash
   or an upgrade.
3. If I send a request again, even to a later version, I get the same labels, and no more are issued.
4. My batch goes where I asked, in one piece, even if another station inserts there at the same time.
5. Nothing comes between a front and its back, or an original and its retakes, but their own retakes.
6. Another album's labels never sort among mine.
7. The server never starts with no data unless I tell it to.
8. A label that I listed is never issued again, and later labels sort in reading order among the
   listed ones.
9. No request is answered until my whole list is safely saved.
10. A label that I withdrew is never issued again, and keeps its place in the reading order.
11. My `withdraw` or `reinstate` takes effect whole or not at all, and only once, even after a crash.
    Nothing else changes whether an issued label stands.
12. An album's pages are numbered from 1 in reading order with no gaps, and `position`, `page` and
    `list` agree on them.
13. A label begins with its album's name, exactly as I typed it.
14. A data folder from an earlier version still opens, and its albums, labels and remembered answers
    stay as they are.
15. A list that has no labels, or a second label in a line's ending, is refused, and changes nothing.
16. If a full disk keeps my list from being saved, no start answers a request until a list is saved,
    unless the folder couldn't be changed at all or the server was killed while checking the list.
17. README.md's check of my scans is right, or says that it failed.

After a restore, rules 2 and 10 cover the labels in the backup or the list, and rules 3 and 11 the
requests in the backup.

## Other rules
- There's no sign-in, so anyone who can reach the port may ask for labels, or withdraw or reinstate
  anyone's. Refusals are remembered too, so one sender can fill the server's memory, and then no
  station gets new labels.
- A station never starts its ids over. If one does, and asks for the same thing, it gets the old
  labels for a new page, since that looks like a retransmission.
- Sorting is byte by byte. No album's name is refused for how a locale would sort it.
- Two albums clash if one's labels could sort among the other's, as `smith_p2_p1a1` would among
  `smith`'s. Whichever has a label first keeps its name for good, even if all its labels are withdrawn.
  The other gets `album_clash` from `append`, is a bad line in a list, and is unknown to lookups.
- A name that a list would read as a label, such as `smith_p1a1` or `smith_p1a1.old`, is malformed
  even if there's no album `smith`. So `smith_p1a1_p2a1.tif` is always a file of `smith_p1a1`.
- A gap may fill for good. Splitting the newest gap about 80 to 190 times, or nesting about 50 to 65
  deep, ends in `no_room`, so that labels fit in file names.
- A batch has 100 items at most. Another station's batch can come between two `append`s, so a longer
  run continues `after` the last label that it was given.
- An item's contents follow its back, and never go between its two sides.
- Each batch goes right beside the item that it names. So the later of two batches `after` one item
  is read first, and the later of two batches `before` or `inside` one item is read last.
- A side is a page while at least one of its takes stands, including the sides of inserted items. A
  retake is the same page as its original.
- A datagram gets no reply if it's over 512 bytes, isn't UTF-8, lacks a valid station, id and
  command word, or is itself a reply.
- A request is known by its station and id, and not by the address that it came from.
- `unknown_label`, `has_back`, `no_room` and `album_clash` are remembered like labels, so trying a
  refused request afresh takes a new id. A malformed request or a lookup doesn't use up its id.
- Nothing can be deleted or moved. A label that was issued by mistake stands until it's withdrawn.
- A `withdraw` or `reinstate` that's sent again has to name the same labels in the same order, or it
  gets `id_in_use`.
- Any word can be given as a LABEL or an AFTER. One that isn't spelled like a label is unknown, and
  not malformed.
- A page's NUMBER is digits alone, so `-1` is malformed. However large it is, one that's past the last
  page gives `no_page`.
- Each `list` shows the album as it is then. A walk of several misses a label that's inserted behind
  it, and its page numbers shift if the pages change meanwhile.
- A batch is whole when it's issued. A later request may still name one of its items, and insert there.
- Takes from the tenth on are spelled like other numbers, as in `smith_p1aq10`.
- A folder holds data from its first start on, even if no label has been issued. Other files in it,
  such as `lost+found`, don't count.
- A listed label has to begin its line, so a path or a leading space makes a bad line. A line of only
  spaces is blank, and a UTF-8 byte order mark at the start of the file is skipped.
- A letter or a digit of any script, as in `smith_p1a1é.tif`, can't begin an ending. The rest of an
  ending can be any bytes, so long as they don't hold a label.
- `--issued` can be given only once in a start.
- The server doesn't remember which list was cut short, so finishing any list lets it start again.
- If the disk keeps the store from opening, a list can't be checked against what's on record. So later
  starts need a list, even if that one would have been refused. A folder that's in use or damaged is
  left as it was.
