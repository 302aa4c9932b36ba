# A Number Between Two Pages
A UDP server that issues permanent labels for scanned pages. Name each file with its label, and
sorting the names as plain text gives the reading order, whatever is found and inserted later.

## Running it
    stet build
    tmp/main --listen 127.0.0.1:7400 --data data --new   # the first start
    tmp/main --listen 127.0.0.1:7400 --data data         # every later one

- The folder `data` is the only record of what has been issued, so back it up.
- Without `--new`, a folder that's missing or holds no data is refused. With it, a folder that holds
  data is refused. Either refusal exits with code 2, and changes nothing.
- `DATA_THERE=1` isn't needed, though the first start's log still advises it. It does no harm on a
  later start, but unset it for `--new`.
- Stop the server before you copy or move the folder. Follow the steps below to start on a backup, or
  on any other old copy.
- There's no sign-in, so listen only on the stations' own network.
- A million labels took about 150 MB of memory and as much disk, and under two seconds to load.

Try it from bash:

    exec 3<>/dev/udp/127.0.0.1/7400
    ask() { echo "$*" >&3; timeout 2 dd bs=64k count=1 status=none <&3; }

    ask cam1 1 append smith 2 2        # cam1 1 ok smith_p1a1 smith_p1b1 smith_p2a1 smith_p2b1
    ask cam2 1 after smith_p1a1 1 1    # cam2 1 ok smith_p1p1a1
    ask cam2 2 inside smith_p1a1 1 2   # cam2 2 ok smith_p1cp1a1 smith_p1cp1b1
    ask cam1 2 retake smith_p1a1       # cam1 2 ok smith_p1a2
    ask cam1 2 retake smith_p1a1       # cam1 2 ok smith_p1a2
    ask cam1 3 position smith_p2a1     # cam1 3 ok 6 7
    ask cam1 4 neighbors smith_p2a1    # cam1 4 ok smith_p1p1a1 -

## Restoring a backup
A backup knows nothing of the labels that were issued after it was made. The server can't tell, and
would issue them again, so give it the names of your scans:

1. Stop the server and the stations, and keep any start script from running.
2. Move the old folder aside, and put the copy in its place.
3. List the scans of every album, including those that are still on a station, with one file name on
   each line and no folders. For example, `find scans -type f -printf '%f\n' > issued.txt`.
4. Start the server with the list. If there's no backup at all, add `--new`.

       tmp/main --listen 127.0.0.1:7400 --data data --issued issued.txt

5. It prints a count, such as `added 3 labels`, and then listens. Those labels are on record for good,
   so later starts don't need the list, though it does no harm. Make a new backup.

A line is a label, alone or with an ending that begins with anything but a letter or a digit, such as
`.tif` or `_raw.dng`. Any order, blank lines, repeats and Windows line endings are fine. A label also
brings in its side's earlier takes, its item's first front, and the first front of each item that
it's inside. Half a million labels took about two seconds.

A line is bad if it has no label that the server could have issued, or has a take above 9,999 that
isn't on record. The server then names the first such line, exits with code 2 and records nothing, so
mend or remove that line and start again.

If a crash or a full disk stops the server while it's saving a list, it refuses to start without one.
Give it the same list again. Leave out `--new` if it says that the folder already holds data.

A restore has limits:
- **A label that has no file yet may be issued again.** So have the stations throw away any labels
  that they haven't used.
- **Requests made since the backup are forgotten.** One that's sent again gets new labels.

Use the list too if the log says, after a crash, that bytes were removed from the journal. That's
usually an unanswered request, but a damaged disk can lose answered ones that way.

## Labels
An *item* is a leaf, a foldout, a note or a letter. A label is its album, its position, a side (`a`
or `b`) and a take. Each number in a position has a letter that makes it sort: `p9`, `q10`, `r100`,
and below zero `k9`, `k8`. A `c` leads to an item's contents. The example above sorts like this:

    smith_p1a1       leaf 1, front
    smith_p1a2         its retake
    smith_p1b1       leaf 1, back
    smith_p1cp1a1      a letter inside it, front
    smith_p1cp1b1      the letter's back
    smith_p1p1a1     a leaf that was missed between 1 and 2
    smith_p2a1       leaf 2, front
    smith_p2b1       leaf 2, back

A thousand items inserted at one place, forward or backward, add five characters at most. Inserting
between the two newest items adds up to two each time, and an item's name is limited to 200.

Sort byte by byte, as `LC_ALL=C ls` does, or keep each album in its own folder. Other orders can mix
albums: an English locale's `ls` puts `jones-photos_p1a1` between `jones_p9a1` and `jones_q10a1`, and
a version sort mixes `vol1` with `vol01`.

## The protocol
A request is one datagram of up to 512 bytes, `STATION ID COMMAND ARGUMENTS`. The reply is
`STATION ID ok WORDS` or `STATION ID error REASON`, and a newline. It can take up to 42 KB.

| Command | The reply's words |
|-|-|
| `append ALBUM COUNT SIDES` | Labels for new items at the album's end. The first one creates the album |
| `after LABEL COUNT SIDES` | The same, right after that item and all that's inside it |
| `before LABEL COUNT SIDES` | The same, right before that item |
| `inside LABEL COUNT SIDES` | The same, inside that item, after what's already there |
| `back LABEL` | A label for the back of an item that had only a front |
| `retake LABEL` | A label for another take of that side |
| `neighbors LABEL` | The first labels of the items read before and after it, or `-` at an album's end |
| `position LABEL` | That side's current page number, from 1, and the album's count of pages |

COUNT is 1 to 100 items, and SIDES is 1 for fronts only or 2 for fronts and backs. A batch's labels
come in reading order. STATION and ID have up to 64 letters (A to Z and a to z), digits and hyphens.
They're compared exactly, so `Cam1` and `cam1` are two stations. An ALBUM has up to 40 lower-case
letters, digits and hyphens, and can't begin with a hyphen.

**Give every request a new ID, and send it again unchanged until it's answered.** The server
remembers the answer to each request for labels forever, so a station mustn't start its ids over when
it restarts. A UUID will do. Ignore replies that have another ID.

| Reason | Meaning |
|-|-|
| `unknown_command`, `bad_arguments` | The request is malformed |
| `id_in_use` | The station has used this ID to ask for other labels |
| `unknown_label` | That label hasn't been issued |
| `has_back` | The item's back already has a label. Use `retake` for another |
| `no_room` | The labels would be too long, or their numbers have run out. A smaller batch may still fit |
| `full`, `unavailable` | The server is out of space, or couldn't confirm the save. Send it again later, with the same ID |

## What's proved, and what's tested
### Proved
A new request's answer (`State.answer` in src/state.stet):
- Its labels are new, none comes twice, and no others are issued. No label is ever in the answers to
  two requests. A request that's refused issues none.
- A batch has a front for each of its new items, followed by that item's back if backs were asked
  for. Its labels rise, and sort at the place that was asked for, in that album, with no older label
  among them.
- `back` gives the first back of the item that was named. `retake` gives a take of the item and side
  that were named, which sorts after that side's other takes.
- The catalog answers `unknown_label` just when the label hasn't been issued, and `has_back` just
  when the item has a back.
- A batch doesn't get `no_room` while every item in its album has a name of at most 190 characters,
  and numbers that aren't within 100 of running out. Nor does a retake, while the server has under
  99,999,999 labels.
- The answer is remembered. A repeat gets that answer, and changes nothing.

A listed label (`State.put_some_on_record`, and src/catalog_recording.stet):
- Once a change has taken it, it's on record. All that's proved here then holds for it as for any
  issued label, so no later request gets it, and later labels sort where they should beside it.
- Nothing is added with it but its side's earlier takes, and the first fronts of its item and of the
  items that it's inside.
- The labels that were on record, and the remembered answers, stay as they are.

The labels that are on record, after any requests and lists at all (src/catalog_order.stet):
- An item's front sorts before its back, a side's takes in order, and all of those before its contents.
- Nothing sorts between two takes of a side but that side's takes, or between a front and its back
  but that item's takes.
- One album's labels never sort among another's.
- File names sort as their labels do, whatever their endings.
- No request changes or removes a label or a remembered answer.

### Where the proofs stop
- They go from a parsed request to its answer. They don't cover reading the datagram, passing on its
  station and id, writing the reply or saving to disk. They take the store library's word for its
  tables.
- Of a start, they only show the order of its steps: the folder is checked before it's opened, and no
  request is read after a list has failed, or before the check for one that was cut short.
- They start from an empty data folder, and show that every change keeps its rows consistent.
  Nothing checks that of a folder as it's opened, so they don't cover one that something else wrote.
- They're about requests that get an answer, and don't rule out a panic, which would save nothing.
- "Sorts" means byte by byte.

### Checked on every change
A label that's already in use can't be issued, and nothing is saved if one would be. The proof that
labels are new rests on that check. Each listed label is spelled afresh from what was read, and its
line is bad unless the two match.

### Only tested
- Parsing, the text of replies, `neighbors` and `position`. Requests and lookups are compared with a
  model that keeps each album as a plain list.
- That simultaneous requests take effect one at a time, and that labels which were sent survive
  crashes, power failures and full disks. The faults are simulated for each request that issues
  labels, and test/run.py also kills the real server.
- Telling whether a folder holds data, which goes by the sizes of the store's two journals.
- Finding the label in each line of a list, which lines are bad, and that a label brings in all that it
  should. Restores are compared with the model, and test/relist.py lists 500,000 labels.
- That all of a list is saved before any request is answered, even if the start that was saving it
  met a crash, a power failure or a full disk.
- That this build gives an earlier build's answers from its data folder, and fits new labels among
  its old ones. test/upgrade.py opens each folder in test/earlier-builds, where record.py says how
  to add one. It's this test and the examples, and not the proofs, that keep the spelling fixed.
- That `sort` keeps one album in order with `--ignore-case`, `--dictionary-order` or `--version-sort`.
- How short labels stay, that they fit in a file name, and just where `no_room` begins.
