# A Number Between Two Pages
This is a UDP server that issues permanent labels for scanned pages. A museum's camera stations ask it
for labels as they photograph an album, and name each file with its label. Sorting those names as plain
text gives the reading order, whatever foldouts, letters and missed leaves are inserted later.

## Running it
Build the server, and start it with a new folder for its data. Leave out `--new` on every later start.

    stet build
    tmp/main --listen 127.0.0.1:7400 --data data --new

Then paste this into bash, in another terminal. It labels two leaves of the album `smith`, adds a missed
leaf, a letter and a retake, and looks some of them up. Each request begins with a station's name and an
ID, and its reply is shown beside it.

    ask() (
      exec 3<>/dev/udp/127.0.0.1/7400 && echo "$*" >&3 || exit
      read -r station id _ <<< "$*"
      while reply=$(timeout 2 dd bs=64k count=1 status=none <&3); do
        if [[ $reply == "$station $id "* ]]; then echo "$reply"; exit; fi
      done
      echo "no reply" >&2; exit 1
    )

    ask cam1 1 append smith 2 2        # cam1 1 ok smith_p1a1 smith_p1b1 smith_p2a1 smith_p2b1
    ask cam2 1 after smith_p1a1 1 1    # cam2 1 ok smith_p1p1a1
    ask cam2 2 inside smith_p1a1 1 2   # cam2 2 ok smith_p1cp1a1 smith_p1cp1b1
    ask cam1 2 retake smith_p1a1       # cam1 2 ok smith_p1a2
    ask cam1 2 retake smith_p1a1       # cam1 2 ok smith_p1a2
    ask cam1 3 position smith_p2a1     # cam1 3 ok 6 7
    ask cam1 4 neighbors smith_p2a1    # cam1 4 ok smith_p1p1a1 -
    ask cam1 5 withdraw smith_p1b1     # cam1 5 ok 1
    ask cam1 6 page smith 1            # cam1 6 ok smith_p1a2
    ask cam1 7 list smith - 3          # cam1 7 ok more smith_p1a1:1 smith_p1a2:1 smith_p1b1:-

The labels sort in the order that the album is read:

    smith_p1a1       leaf 1, front
    smith_p1a2         its retake
    smith_p1b1       leaf 1, back
    smith_p1cp1a1      a letter inside it, front
    smith_p1cp1b1      the letter's back
    smith_p1p1a1     a leaf that was missed between 1 and 2
    smith_p2a1       leaf 2, front
    smith_p2b1       leaf 2, back

## What's proved, and what's tested
The compiler proves these for any requests and lists, within the [proofs' limits](#where-the-proofs-stop):
- A label is never changed, removed or issued twice, even once it's withdrawn. A request that's sent
  again gets its first answer, and neither that nor a refused request changes any label.
- A batch has the fronts and backs that were asked for, and sorts in one piece where it was asked for.
  `back` and `retake` label the item and side that were named, and a retake is its side's last take.
- An item's front sorts before its back, and both before its contents. A side's takes sort in order, and
  nothing else comes among an item's takes. Albums never mix, and a file's ending never changes its place.
- `withdraw` and `reinstate` change just the labels that they name, and count each change once. Nothing
  else changes whether a label stands, and new labels stand.
- A new request that isn't a lookup gets `unknown_label`, `has_back` or `album_clash` just when that
  reason is true, and `no_room` only near the limits on labels.
- An album's pages are numbered from 1 in reading order with no gaps, and `position`, `page` and `list`
  all give those numbers. `page` gives the latest standing take, and `list` skips no label.
- In a [restore](#restoring-a-backup), a listed label counts as issued once it's saved. Nothing is added
  with it but labels that must have come before it, and what was on record stays as it is.

Two rules are checked on every change, and the proofs rest on those checks. Nothing is saved if a new
label is already in use, or if a listed album clashes with another.

The rest is only tested:
- Requests and lookups are compared with a model that keeps each album as a plain list. Tests alone cover
  `neighbors`, the wording of requests and replies, which names are allowed, how short labels stay, just
  where `no_room` begins and how quick lookups are.
- Simulations check that simultaneous requests take effect one at a time, and that what was answered
  survives crashes, power failures and full disks. Scripts kill the real server too, but none fills a
  real disk.
- Tests cover whether a folder holds data, finding every label in a list, which lines are bad, naming
  new albums, and saving all of a list before any request is answered.
- Folders from earlier builds are opened, and have to give their old answers. It's that test and the
  examples, and not the proofs, that keep the spelling of labels fixed.
- The example above, the check of scans and the `find` for a restore are run as they're printed.

## Labels
An *item* is a leaf, a foldout, a note or a letter. A label is its album, its position, a side (`a`
or `b`) and a take. Each number in a position has a letter that makes it sort: `p9`, `q10`, `r100`,
and below zero `k9`, `k8`. A `c` leads to an item's contents.

A label *stands* unless it's withdrawn. Any side of any item is a *page* while at least one of its takes
stands.

### Album names
An album's name has 1 to 40 lower-case letters, digits, hyphens, dots and underscores, and begins with
a letter or a digit, as `1987.12.3` and `ph_2004_17` do. Names are compared exactly, so `1987.12.3` and
`1987-12-3` are two albums. An underscore also ends the album in a label, so two kinds of name are refused.

- **A name that clashes with an album that has labels** gets `album_clash`. Two names clash if one's
  labels could sort among the other's, as `smith_p2_p1a1` would between `smith_p1a1` and `smith_p2a1`.
  That takes one name to be the other, an underscore, and then a letter from `d` to `w`, with a few
  exceptions such as a word that begins with `w`. So `smith` clashes with `smith_letters`, but not with
  `smith_2`, `smith_album`, `smith_wedding`, `smith-letters` or `smith.letters`. Whichever is used first
  keeps its name for good, even if all its labels are withdrawn. So once `ph_2004_17_v2` has a label,
  the plain accession number `ph_2004_17` is refused.
- **A name that reads as a label,** such as `smith_p1a1` or `smith_p1a1.old`, gets `bad_arguments`, even
  if there's no album `smith`. Its files couldn't be told from scans of that label.

## The protocol
A request is one datagram of up to 512 bytes, `STATION ID COMMAND ARGUMENTS`. The reply is
`STATION ID ok WORDS` or `STATION ID error REASON`, and a newline. It can take up to 42 KB.

| Command | The reply's words |
|-|-|
| `append ALBUM COUNT SIDES` | Labels for new items at the album's end. The first one creates the album |
| `after LABEL COUNT SIDES` | The same, right after that item and all that's inside it |
| `before LABEL COUNT SIDES` | The same, right before that item |
| `inside LABEL COUNT SIDES` | The same, inside that item, after what's already there |
| `back LABEL` | A label for the back of an item that had only a front |
| `retake LABEL` | A label for another take of that side |
| `withdraw LABEL ...` | How many of those labels stood, and are now withdrawn |
| `reinstate LABEL ...` | How many of those labels were withdrawn, and now stand |
| `neighbors LABEL` | The first standing labels of the items read before and after it, or `-` at an album's end |
| `position LABEL` | That side's current page number, from 1, and the album's count of pages |
| `page ALBUM NUMBER` | That page's latest standing take, which is the file to publish |
| `list ALBUM AFTER COUNT` | `more` or `end`, and then the next labels after the label AFTER, or from the start if it's `-` |

COUNT is 1 to 100, and SIDES is 1 for fronts only or 2 for fronts and backs. A batch's labels come in
reading order. STATION and ID have up to 64 letters (A to Z and a to z), digits and hyphens, and are
compared exactly, so `Cam1` and `cam1` are two stations.

**Give every request a new ID, and send it again unchanged until it's answered.** Ignore replies that
have another ID. The server remembers its answers forever, so a station that starts its IDs over would
get old labels for new pages. A UUID will do. The last four commands are lookups, which aren't remembered.

| Reason | Meaning |
|-|-|
| `unknown_command`, `bad_arguments` | The request is malformed |
| `id_in_use` | The station has used this ID for a different request |
| `unknown_label` | A label hasn't been issued, or AFTER is another album's |
| `unknown_album` | The album has never had a label |
| `album_clash` | The new album's labels and another's could sort among each other. Choose another name |
| `withdrawn` | None of that side's takes stands, so it has no position |
| `no_page` | NUMBER is 0, or past the album's last page |
| `has_back` | The item's back already has a label. Use `retake` for another |
| `no_room` | The labels would be too long, or their numbers have run out. A smaller batch may still fit |
| `full`, `unavailable` | The server is out of space, or couldn't confirm the save. Send it again later, with the same ID |

### Withdrawing
- `withdraw` and `reinstate` take as many labels as fit in a request, from any albums. They don't affect
  other takes, the other side or an item's contents. If any label was never issued, nothing changes.
- A withdrawn label keeps its place, and still names its item in any request. A withdrawn back still
  gives `has_back`, so use `retake`, which makes the side a page again.
- `position` answers for any take of a page, even a withdrawn one.
- `neighbors` skips items that have no page of their own, but not their contents.
- `list` has every take in reading order, as `LABEL:PAGE`, or as `LABEL:-` if it's withdrawn. It says
  `more` if labels remain beyond these.

## The data folder
The folder is the only record of what has been issued, so back it up. Stop the server before you copy
or move it, and follow [the steps of a restore](#restoring-a-backup) to start on any old copy.

Without `--new`, a folder that's missing or holds no data is refused. With it, a folder that holds data
is refused. Either refusal exits with code 2, and changes nothing. The first start's log advises
`DATA_THERE=1`, which isn't needed. It does no harm on a later start, but unset it for `--new`.

A folder from an earlier build opens as it was, with every label standing if that build had no
`withdraw`. Back it up first, since the older build may refuse a folder that this one has written to.

## Checking a folder of scans
With `ask` from above, this saves all of an album's entries, and compares them with the folder `scans`:

    entries() {
      local after=- status more words all=()
      while read -r _ _ status more words < <(ask check "$RANDOM-$RANDOM" list "$1" "$after" 100); do
        [ "$status" = ok ] || break
        all+=("$words")
        if [ "$more" = end ]; then printf '%s\n' ${all[*]}; return; fi
        after=${words##* }; after=${after%:*}
      done
      echo "the list is incomplete: ${more:-no reply}" >&2; return 1
    }

    scanned() (
      set -o pipefail
      find -L scans/ -type f -printf '%f\n' -o -type l -exec stat -L {} + |   # A broken link fails.
        { grep -oP "^\Q$1\E_([e-v]\d|[dw]\d{8}[a-w])[[:alnum:]]*" || [ $? = 1 ]; } | sort -u
    )

    export LC_ALL=C
    album=smith
    if entries "$album" > entries.txt && scanned "$album" > scanned.txt; then
      grep -v ':-$' entries.txt | cut -d: -f1 | comm -23 - scanned.txt | sed "s/$/ stands, but has no file/"
      grep ':-$' entries.txt | cut -d: -f1 | comm -12 - scanned.txt | sed "s/$/ is withdrawn, but has a file/"
      cut -d: -f1 entries.txt | comm -13 - scanned.txt | sed "s/$/ has a file, but wasn't issued/"
    else
      echo "the check failed" >&2; false
    fi

It prints nothing if all is well. Scan or withdraw each label that stands but has no file. If it says
that the check failed, it reports no labels, so mend the cause and run it again. Check while no station
is working on the album, since each request sees it as it is at that moment.

## Restoring a backup
A backup knows nothing of the labels that were issued after it was made. The server can't tell, and
would issue them again, so give it a list of your scans. If you have no scans, give no list.

1. Stop the server and the stations, and keep any start script from running.
2. Move the old folder aside, and put a copy of the backup in its place.
3. List the scans of every album, including those that are still on a station, with one file name on
   each line and no folders. For example, use `find -L scans -not -type d -printf '%f\n' > issued.txt`,
   which follows links, and lists a broken one by its name. If it prints an error, the list may be short.
4. Start the server with the list. If there's no backup at all, add `--new`.

       tmp/main --listen 127.0.0.1:7400 --data data --issued issued.txt

5. It prints `new album NAME` for each listed album that has no label on record, in byte order. Then it
   saves the list, prints a count such as `added 3 labels`, and listens. **The restore is done only
   once that count is printed.** Later starts don't need the list, though it does no harm.
6. Check that you expect each new album before the stations go on, and make a new backup.

If a crash or a full disk keeps a list from being saved, a start without one exits with code 2. Give it
the same list again, and leave out `--new` if it says that the folder already holds data. Use a list too
if the log says, after a crash, that bytes were removed from the journal. That's usually an unanswered
request, but a damaged disk can lose answered ones that way.

### What a list may hold
A line is a label, alone or with an ending that begins with anything but a letter or a digit, such as
`.tif` or `_raw.dng`. Any order, blank lines, repeats and Windows line endings are fine, and so are the
lines of a saved `entries.txt`. A label also brings in its side's earlier takes, its item's first front,
and the first front of each item that it's inside. A line is bad if:
- it doesn't begin with a label that the server could have issued.
- its ending has a second label, as `smith_p1a1.tifsmith_p2a1.tif` and `smith_p3a1.old_p4a1` do. That's
  a whole label, album included, that no letter or digit follows.
- it has a take above 9,999 that isn't on record.
- its album [clashes](#album-names) with one on record or on an earlier line.

A list that has a bad line, or no labels, exits with code 2, records nothing and leaves later starts as
they were. The server names the first bad line, so mend or remove it and start again. A clash with
what's on record may only be named once the other lines are mended.

## Limits
- There's no sign-in, so anyone who can reach the port may ask for labels or withdraw them. Listen only
  on the stations' own network.
- Sort byte by byte, as `LC_ALL=C ls` does, or keep each album in its own folder. Other orders can mix
  albums: an English locale's `ls` puts `jones-photos_p1a1` between `jones_p9a1` and `jones_q10a1`, and
  a version sort mixes `vol1` with `vol01`. One album is tested to stay in order under `sort` with
  `--ignore-case`, `--dictionary-order` or `--version-sort`.
- An item's name is limited to 200 characters. A thousand items inserted at one place, forward or
  backward, add five at most, but inserting between the two newest items adds up to two each time.
- A million labels took about 150 MB of memory and as much disk, and under two seconds to load.

### Limits of a restore
- **A list needs more memory than its labels.** With `STET_MEMORY=100M`, a list of 500,000 exits with
  code 1. With `200M` it's saved, in about two seconds.
- **The server can't remember a list if the folder can't be changed at all, or if it's killed while
  it's still checking the list.** The next start then serves without it. So if no count was printed,
  give the list again before any other start.
- **A file name that has a prefix is read as another album's.** `edited_smith_p2a1.tif` makes an album
  `edited_smith`, and leaves `smith_p2a1` free to be issued again. The only sign is `new album
  edited_smith`, which isn't printed again once that album has a label, even from a start that was cut
  short. If you don't expect a name, stop the server, mend those lines, and start over from step 2, or
  on an empty folder if there's no backup. If the stations have worked since, keep the folder and start
  it with the mended list. The stray album keeps its name for good, though you can withdraw its labels.
- **Names that are run together with no ending aren't seen as two.** `smith_p1a1smith_p2a1` is read as
  one label of an album `smith_p1a1smith`. If `smith` has labels, that's refused as a clash. Otherwise
  the only sign is `new album smith_p1a1smith`, and neither of the two labels is on record.
- **A label that has no file yet may be issued again.** So have the stations throw away any labels that
  they haven't used. That goes for a withdrawn label too, if the backup lacks it and its file was deleted.
- **Requests made since the backup are forgotten.** One that's sent again gets new labels.
- **What was withdrawn or reinstated since the backup is forgotten.** So check each album's scans, and
  withdraw or reinstate those labels again.

### Where the proofs stop
- They go from a parsed request to its answer, and for a lookup only as far as the catalog's result.
  They don't cover reading the datagram, passing on its station and ID, writing the reply or saving to
  disk. They take the store library's word for its tables and indexes, and sort only byte by byte.
- `full` and `unavailable` come from saving, so they aren't covered. They aren't remembered, and a
  request that got `unavailable` may still have been carried out.
- They rule out `no_room` for a batch while its album's labels have at most 190 characters ahead of
  their side, and no number within 100 of running out. They rule it out for a retake while the server
  has under 99,999,999 labels. Those about page numbers hold for up to 2^50 labels.
- Of a start, they only show the order of its steps. The folder is checked before it's opened, and no
  request is read after a list has failed, or until the mark of an unsaved list has been looked for or
  removed. It's only removed after saving a list that has labels.
- They start from an empty data folder, and follow this build's changes to it. So they take a folder on
  trust if an earlier build wrote it, and can't tell that one is an old copy.
- They don't rule out a panic, which would save nothing, or a search for a page that never ends.
