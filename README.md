# A Number Between Two Pages
A UDP server that issues permanent labels for scanned pages. Name each file with its label, and
sorting the names as plain text gives the reading order, whatever is found and inserted later.

## Running it
    stet build
    tmp/main --listen 127.0.0.1:7400 --data data

- The folder `data` is the only record of what has been issued, so back it up. After the first start,
  set `DATA_THERE=1`. The server then refuses a missing or mistyped folder, where otherwise it would
  start afresh and issue the same labels again.
- There's no sign-in, so listen only on the stations' own network.
- A million labels took about 150 MB of memory and as much disk, and under two seconds to load.

Try it from bash:

    exec 3<>/dev/udp/127.0.0.1/7400
    ask() { echo "$*" >&3; timeout 2 dd bs=64k count=1 status=none <&3; }

    ask cam1 1 append smith 2 2        # cam1 1 ok smith_p1a1 smith_p1b1 smith_p2a1 smith_p2b1
    ask cam2 1 after smith_p1a1 1 1    # cam2 1 ok smith_p1p1a1
    ask cam2 2 inside smith_p1a1 1 2   # cam2 2 ok smith_p1cp1a1 smith_p1cp1b1
    ask cam1 2 retake smith_p1a1       # cam1 2 ok smith_p1a2
    ask cam1 2 retake smith_p1a1       # cam1 2 ok smith_p1a2
    ask cam1 3 position smith_p2a1     # cam1 3 ok 6 7
    ask cam1 4 neighbors smith_p2a1    # cam1 4 ok smith_p1p1a1 -

## Labels
An *item* is a leaf, a foldout, a note or a letter. A label is its album, its position, a side (`a`
or `b`) and a take. Each number in a position has a letter that makes it sort: `p9`, `q10`, `r100`,
and below zero `k9`, `k8`. A `c` leads to an item's contents. The example above sorts like this:

    smith_p1a1       leaf 1, front
    smith_p1a2         its retake
    smith_p1b1       leaf 1, back
    smith_p1cp1a1      a letter inside it, front
    smith_p1cp1b1      the letter's back
    smith_p1p1a1     a leaf that was missed between 1 and 2
    smith_p2a1       leaf 2, front
    smith_p2b1       leaf 2, back

A thousand items inserted at one place, forward or backward, add five characters at most. Inserting
between the two newest items adds two each time, and an item's name is limited to 200.

## The protocol
A request is one datagram of up to 512 bytes, `STATION ID COMMAND ARGUMENTS`. The reply is
`STATION ID ok WORDS` or `STATION ID error REASON`, and a newline. It can take up to 42 KB.

| Command | The reply's words |
|-|-|
| `append ALBUM COUNT SIDES` | Labels for new items at the album's end. The first one creates the album |
| `after LABEL COUNT SIDES` | The same, right after that item and all that's inside it |
| `before LABEL COUNT SIDES` | The same, right before that item |
| `inside LABEL COUNT SIDES` | The same, inside that item, after what's already there |
| `back LABEL` | A label for the back of an item that had only a front |
| `retake LABEL` | A label for another take of that side |
| `neighbors LABEL` | The first labels of the items read before and after it, or `-` at an album's end |
| `position LABEL` | That side's current page number, from 1, and the album's count of pages |

COUNT is 1 to 100 items, and SIDES is 1 for fronts only or 2 for fronts and backs. A batch's labels
come in reading order. STATION and ID have up to 64 lower-case letters, digits and hyphens. An ALBUM
has up to 40, and can't begin with a hyphen.

**Give every request a new ID, and send it again unchanged until it's answered.** The server
remembers the answer to each request for labels forever, so a station mustn't start its ids over when
it restarts. A UUID will do. Ignore replies that have another ID.

| Reason | Meaning |
|-|-|
| `unknown_command`, `bad_arguments` | The request is malformed |
| `id_in_use` | The station has used this ID to ask for other labels |
| `unknown_label` | That label hasn't been issued |
| `has_back` | The item's back already has a label. Use `retake` for another |
| `no_room` | The gap has no more labels that are short enough |
| `full`, `unavailable` | The server is out of space, or couldn't confirm the save. Send it again later, with the same ID |

## What's proved, and what's tested
Proved, taking the store library's word for its tables:
- Text order follows position, whatever ending a file name has. An item's images and contents sort
  before a later item's, a front before its back, both before the contents, and takes in order.
- Given the two items around a gap, a batch's positions rise and lie strictly between them.
- A batch that's accepted gets one label for each side.
- Every label that's issued is new, and no request changes or removes a label or a remembered answer.
- The answer to a request for labels is remembered. A repeat gets that answer and changes nothing,
  and a request that the catalog refuses issues no labels.

Checked on every change: a label that's already in use can't be issued, and nothing is saved if one
would be. The proof that labels are new rests on that check.

Only tested:
- Finding the items around a gap, giving each label its place, which requests are accepted, parsing,
  `neighbors` and `position`. They are compared with a model that keeps each album as a plain list.
- That simultaneous batches don't interleave, and that labels which were sent survive crashes, power
  failures and full disks. Those run in simulation, and test/run.py also kills the real server.
- How short labels stay.
