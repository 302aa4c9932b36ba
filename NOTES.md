# Notes

## Open questions about the spec
- **Who may ask for labels?** The spec has no sign-in, so anyone who can reach the port may. A label
  can't be withdrawn, and a reply can be much larger than its request, so the port has to stay on
  the stations' own network. Refusals are remembered too, so one sender can fill the server's memory,
  and then no station gets new labels.
- **What should happen after a backup is restored?** The server doesn't know the labels that were
  issued since, and issues them again. So it does if its journal is cut short after a crash. Avoiding
  that takes a second record, or a way to tell it the file names that exist.
- **Should a missing data folder stop the server?** It warns and starts afresh, and so issues the same
  labels again, unless `DATA_THERE=1` is set. It could refuse unless it's told that this is the first
  start.
- **May a station ever start its ids over?** It mustn't today. If it does, and asks for the same
  thing, it gets the old labels for a new page, since that looks like a retransmission.
- **Does "plain text sorting" include a locale's order?** It's taken to mean byte by byte. An English
  locale can mix the albums `jones` and `jones-photos`, and the server could refuse such a name. A
  Czech one misplaces an item's contents once over a thousand have been put ahead of the first.
- **May a gap fill up for good?** Splitting the newest gap about 80 to 190 times, or nesting about 50
  to 65 deep, ends in `no_room`, so that labels fit in file names.
- **Is 100 items enough for a batch?** A longer run takes several requests. Another station's batch
  can come between two `append`s, so continue `after` the last label that you were given.
- **Where does something inside an item go?** The spec keeps fronts with their backs, so it goes
  after the item's back, and never between the two sides. A letter that lies loose between two
  leaves can be put `after` the first of them, or `inside` it if it belongs to that leaf.
- **Which of two batches at the same place comes first?** Each goes right beside the item that it
  names. So the later of two batches `after` one item is read first, and the later of two batches
  `before` or `inside` one item is read last.
- **What counts as a page?** Each side that has a label, including those of inserted items. A retake
  is the same page as its original.

## Rules that must always hold
1. Sorting my file names as plain text puts them in reading order, whatever is inserted later.
2. A label that I was given never changes, and is never given for anything else, even after a crash
   or an upgrade.
3. If I send a request again, even to a later version, I get the same labels, and no more are issued.
4. My batch goes where I asked, in one piece, even if another station inserts there at the same time.
5. Nothing comes between a front and its back, or an original and its retakes, but their own retakes.
6. Another album's labels never sort among mine.

## Other rules
- A datagram gets no reply if it's over 512 bytes, isn't UTF-8, lacks a valid station, id and
  command word, or is itself a reply.
- A request is known by its station and id, and not by the address that it came from.
- `unknown_label`, `has_back` and `no_room` are remembered like labels, so trying a refused request
  afresh takes a new id. A malformed request or a lookup doesn't use up its id.
- Nothing can be deleted or moved. A label that was issued by mistake still counts as a page.
- A batch is whole when it's issued. A later request may still name one of its items, and insert there.
- Takes from the tenth on are spelled like other numbers, as in `smith_p1aq10`.
