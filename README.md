# A Number Between Two Pages
A UDP server that issues permanent labels for scanned pages. Name each file with its label, and
sorting the names as plain text gives the reading order, whatever is found and inserted later.

## Running it
    stet build
    tmp/main --listen 127.0.0.1:7400 --data data --new   # the first start
    tmp/main --listen 127.0.0.1:7400 --data data         # every later one

- The folder `data` is the only record of what has been issued, so back it up.
- Without `--new`, a folder that's missing or holds no data is refused. With it, a folder that holds
  data is refused. Either refusal exits with code 2, and changes nothing.
- `DATA_THERE=1` isn't needed, though the first start's log still advises it. It does no harm on a
  later start, but unset it for `--new`.
- Stop the server before you copy or move the folder. Follow the steps below to start on a backup, or
  on any other old copy.
- A folder from an earlier build opens as it was, with every label standing if that build had no
  `withdraw`. Back it up first, since the older build may refuse a folder that this one has written to.
- There's no sign-in, so listen only on the stations' own network.
- A million labels took about 150 MB of memory and as much disk, and under two seconds to load.

Try it from bash. Each `ask` has its own socket, and prints the reply to its own request or else fails:

    ask() (
      exec 3<>/dev/udp/127.0.0.1/7400 && echo "$*" >&3 || exit
      read -r station id _ <<< "$*"
      while reply=$(timeout 2 dd bs=64k count=1 status=none <&3); do
        if [[ $reply == "$station $id "* ]]; then echo "$reply"; exit; fi
      done
      echo "no reply" >&2; exit 1
    )

    ask cam1 1 append smith 2 2        # cam1 1 ok smith_p1a1 smith_p1b1 smith_p2a1 smith_p2b1
    ask cam2 1 after smith_p1a1 1 1    # cam2 1 ok smith_p1p1a1
    ask cam2 2 inside smith_p1a1 1 2   # cam2 2 ok smith_p1cp1a1 smith_p1cp1b1
    ask cam1 2 retake smith_p1a1       # cam1 2 ok smith_p1a2
    ask cam1 2 retake smith_p1a1       # cam1 2 ok smith_p1a2
    ask cam1 3 position smith_p2a1     # cam1 3 ok 6 7
    ask cam1 4 neighbors smith_p2a1    # cam1 4 ok smith_p1p1a1 -
    ask cam1 5 withdraw smith_p1b1     # cam1 5 ok 1
    ask cam1 6 page smith 1            # cam1 6 ok smith_p1a2
    ask cam1 7 list smith - 3          # cam1 7 ok more smith_p1a1:1 smith_p1a2:1 smith_p1b1:-

## Checking a folder of scans
With `ask` from above, this saves all of an album's entries, and compares them with the folder `scans`:

    entries() {
      local after=- status more words all=()
      while read -r _ _ status more words < <(ask check "$RANDOM-$RANDOM" list "$1" "$after" 100); do
        [ "$status" = ok ] || break
        all+=("$words")
        if [ "$more" = end ]; then printf '%s\n' ${all[*]}; return; fi
        after=${words##* }; after=${after%:*}
      done
      echo "the list is incomplete: ${more:-no reply}" >&2; return 1
    }

    scanned() (
      set -o pipefail
      find -L scans/ -type f -printf '%f\n' -o -type l -exec stat -L {} + |   # A broken link fails.
        { grep -oP "^\Q$1\E_([e-v]\d|[dw]\d{8}[a-w])[[:alnum:]]*" || [ $? = 1 ]; } | sort -u
    )

    export LC_ALL=C
    album=smith
    if entries "$album" > entries.txt && scanned "$album" > scanned.txt; then
      grep -v ':-$' entries.txt | cut -d: -f1 | comm -23 - scanned.txt | sed "s/$/ stands, but has no file/"
      grep ':-$' entries.txt | cut -d: -f1 | comm -12 - scanned.txt | sed "s/$/ is withdrawn, but has a file/"
      cut -d: -f1 entries.txt | comm -13 - scanned.txt | sed "s/$/ has a file, but wasn't issued/"
    else
      echo "the check failed" >&2; false
    fi

It prints nothing if all is well. Scan or withdraw each label that stands but has no file. If it says
that the check failed, it reports no labels, so mend the cause and run it again. Check while no station
is working on the album, since each request sees it as it is at that moment.

## Restoring a backup
A backup knows nothing of the labels that were issued after it was made. The server can't tell, and
would issue them again, so give it the names of your scans:

1. Stop the server and the stations, and keep any start script from running.
2. Move the old folder aside, and put a copy of the backup in its place.
3. List the scans of every album, including those that are still on a station, with one file name on
   each line and no folders. For example, `find -L scans -not -type d -printf '%f\n' > issued.txt`,
   which follows links, and lists a broken one by its name. If it prints an error, the list may be short.
4. Start the server with the list. If there's no backup at all, add `--new`.

       tmp/main --listen 127.0.0.1:7400 --data data --issued issued.txt

5. It prints `new album NAME` for each listed album that has no label on record, in byte order. Then it
   saves the list, prints a count such as `added 3 labels`, and listens. **The restore is done only
   once that count is printed.** Those labels are on record for good, so later starts don't need the
   list, though it does no harm.
6. Check that you expect each new album before the stations go on, and make a new backup.

A line is a label, alone or with an ending that begins with anything but a letter or a digit, such as
`.tif` or `_raw.dng`. Any order, blank lines, repeats and Windows line endings are fine. A label also
brings in its side's earlier takes, its item's first front, and the first front of each item that
it's inside. Half a million labels took about two seconds.

A list that's empty or blank exits with code 2, and changes nothing. If you have no scans, give no list.

A line is bad if it has:
- no label that the server could have issued.
- a second label in its ending, as `smith_p1a1.tifsmith_p2a1.tif` and `smith_p3a1.old_p4a1` do. That's
  a whole label, album included, that no letter or digit follows. Put one name on each line.
- a take above 9,999 that isn't on record.
- an album that [clashes](#album-names) with one on record or on an earlier line.

The server then names the first such line, exits with code 2 and records nothing, so mend or remove that
line and start again. A clash with what's on record may only be named once the other lines are mended.

If a crash or a full disk keeps a list from being saved, a start without one exits with code 2, even if
not one byte could be written. Give it the same list again. Leave out `--new` if it says that the folder
already holds data. A list that's refused leaves later starts as they were.

A restore has limits:
- **The server can't remember a list if the folder can't be changed at all, or if it's killed while
  it's still checking the list.** The next start then serves without it. So if no count was printed,
  give the list again before any other start.
- **A file name that has a prefix is read as another album's.** `edited_smith_p2a1.tif` makes an album
  `edited_smith`, and leaves `smith_p2a1` free to be issued again. The only sign is `new album
  edited_smith`, which isn't printed again once that album has a label, even from a start that was cut
  short. If you don't expect a name, stop the server, mend those lines of the list, and start over from
  step 2 with a fresh copy of the backup, or with `--new` on an empty folder if there's none. If the
  stations have worked since, keep the folder and start it with the mended list. The stray album then
  keeps its name for good, though you can withdraw its labels.
- **A label that has no file yet may be issued again.** So have the stations throw away any labels
  that they haven't used. That goes for a withdrawn label too, if the backup lacks it and its file
  was deleted. The lines of a saved `entries.txt` can be added to the list as they are.
- **Requests made since the backup are forgotten.** One that's sent again is carried out afresh, so
  it gets new labels.
- **What was withdrawn or reinstated since the backup is forgotten.** A list neither withdraws nor
  reinstates, and the labels that it adds stand. So check each album's scans as above, and withdraw
  or reinstate those labels again.

Use the list too if the log says, after a crash, that bytes were removed from the journal. That's
usually an unanswered request, but a damaged disk can lose answered ones that way.

## Labels
An *item* is a leaf, a foldout, a note or a letter. A label is its album, its position, a side (`a`
or `b`) and a take. Each number in a position has a letter that makes it sort: `p9`, `q10`, `r100`,
and below zero `k9`, `k8`. A `c` leads to an item's contents. The example above sorts like this:

    smith_p1a1       leaf 1, front
    smith_p1a2         its retake
    smith_p1b1       leaf 1, back
    smith_p1cp1a1      a letter inside it, front
    smith_p1cp1b1      the letter's back
    smith_p1p1a1     a leaf that was missed between 1 and 2
    smith_p2a1       leaf 2, front
    smith_p2b1       leaf 2, back

A thousand items inserted at one place, forward or backward, add five characters at most. Inserting
between the two newest items adds up to two each time, and an item's name is limited to 200.

Sort byte by byte, as `LC_ALL=C ls` does, or keep each album in its own folder. Other orders can mix
albums: an English locale's `ls` puts `jones-photos_p1a1` between `jones_p9a1` and `jones_q10a1`, and
a version sort mixes `vol1` with `vol01`.

### Album names
An album's name has 1 to 40 lower-case letters, digits, hyphens, dots and underscores, and begins with
a letter or a digit, as `1987.12.3` and `ph_2004_17` do. Names are compared exactly, so `1987.12.3` and
`1987-12-3` are two albums, and each label begins with the name just as it was typed.

An underscore also ends the album in a label, so two kinds of name are refused.
- **A name that clashes with an album that has labels** gets `album_clash`. Two names clash if one's
  labels could sort among the other's, as `smith_p2_p1a1` would between `smith_p1a1` and `smith_p2a1`.
  That takes one name to be the other, an underscore, and then a letter from `d` to `w`, with a few
  exceptions such as a word that begins with `w`. So `smith` clashes with `smith_letters`, but not with
  `smith_2`, `smith_album`, `smith_wedding`, `smith-letters` or `smith.letters`. Whichever of the two
  is used first keeps its name for good, even against a plain accession number. So once
  `ph_2004_17_v2` has a label, `ph_2004_17` is refused.
- **A name that reads as a label,** alone or with an ending, gets `bad_arguments`. The files of an album
  `smith_p1a1` or `smith_p1a1.old` couldn't be told from scans of `smith_p1a1`.

## The protocol
A request is one datagram of up to 512 bytes, `STATION ID COMMAND ARGUMENTS`. The reply is
`STATION ID ok WORDS` or `STATION ID error REASON`, and a newline. It can take up to 42 KB.

| Command | The reply's words |
|-|-|
| `append ALBUM COUNT SIDES` | Labels for new items at the album's end. The first one creates the album |
| `after LABEL COUNT SIDES` | The same, right after that item and all that's inside it |
| `before LABEL COUNT SIDES` | The same, right before that item |
| `inside LABEL COUNT SIDES` | The same, inside that item, after what's already there |
| `back LABEL` | A label for the back of an item that had only a front |
| `retake LABEL` | A label for another take of that side |
| `withdraw LABEL ...` | How many of those labels stood, and are now withdrawn |
| `reinstate LABEL ...` | How many of those labels were withdrawn, and now stand |
| `neighbors LABEL` | The first standing labels of the items read before and after it, or `-` at an album's end |
| `position LABEL` | That side's current page number, from 1, and the album's count of pages |
| `page ALBUM NUMBER` | That page's latest standing take, which is the file to publish |
| `list ALBUM AFTER COUNT` | `more` or `end`, and then the next labels after the label AFTER, or from the start if it's `-` |

COUNT is 1 to 100, and SIDES is 1 for fronts only or 2 for fronts and backs. A batch's labels
come in reading order. STATION and ID have up to 64 letters (A to Z and a to z), digits and hyphens.
They're compared exactly, so `Cam1` and `cam1` are two stations. An ALBUM is a name
[as above](#album-names).

**Give every request a new ID, and send it again unchanged until it's answered.** The server
remembers its answer forever, so a station mustn't start its ids over when it restarts. A UUID will
do. Ignore replies that have another ID. The last four commands are lookups, which aren't remembered.

| Reason | Meaning |
|-|-|
| `unknown_command`, `bad_arguments` | The request is malformed |
| `id_in_use` | The station has used this ID for a different request |
| `unknown_label` | A label hasn't been issued, or AFTER is another album's |
| `unknown_album` | The album has never had a label |
| `album_clash` | The new album's labels and another's could sort among each other. Choose another name |
| `withdrawn` | None of that side's takes stands, so it has no position |
| `no_page` | NUMBER is 0, or past the album's last page |
| `has_back` | The item's back already has a label. Use `retake` for another |
| `no_room` | The labels would be too long, or their numbers have run out. A smaller batch may still fit |
| `full`, `unavailable` | The server is out of space, or couldn't confirm the save. Send it again later, with the same ID |

### Withdrawing
A label *stands* unless it's withdrawn, and a side is a *page* while at least one of its takes stands.

- `withdraw` and `reinstate` take as many labels as fit in a request, from any albums. They affect
  just those labels, and not other takes, the other side or an item's contents. If any label was never
  issued, nothing changes.
- Withdrawing never changes which labels are issued. A withdrawn label keeps its place, and still
  names its item in any request. A withdrawn back still gives `has_back`, so use `retake`, which makes
  the side a page again.
- `position` answers for any take of a page, even a withdrawn one.
- `neighbors` skips items that have no page of their own, but not their contents.
- `list` has every take in reading order, as `LABEL:PAGE`, or as `LABEL:-` if it's withdrawn. It says
  `more` if labels remain beyond these.

## What's proved, and what's tested
### Proved
A new request that asks for labels, or withdraws or reinstates them (`State.answer` in src/state.stet):
- Its labels are new, none comes twice, and no others are issued. No label is ever in the answers to
  two requests. A request that's refused issues none.
- A batch has a front for each of its new items, followed by that item's back if backs were asked
  for. Its labels rise, and sort at the place that was asked for, in that album, with no older label
  among them.
- `back` gives the first back of the item that was named. `retake` gives a take of the item and side
  that were named, which sorts after that side's other takes.
- It gets `unknown_label` just when a label that it names hasn't been issued. `back` gets `has_back`
  just when the item has a back.
- `append` gets `album_clash` just when the album clashes with one that has labels. Two albums clash
  if one's labels would sort between the first and the last label that the other could ever have.
- A batch doesn't get `no_room` while its album's labels have at most 190 characters ahead of their
  side, and no number within 100 of running out. Nor does a retake, while the server has under
  99,999,999 labels.
- `withdraw` and `reinstate` leave every named label as was asked and every other as it was, issue
  nothing, and count each changed label once. They're refused just if a label hasn't been issued, and
  then no label changes.
- No other request withdraws or reinstates a label, and new labels stand. All that's said here of
  labels covers withdrawn ones too, so none is issued again or loses its place.
- The answer is remembered. A repeat gets that answer, and changes nothing.

The lookups (src/catalog_lookups.stet and src/catalog_pages.stet), with up to 2^50 labels:
- An album's pages are the sides that have a standing take. They're numbered from 1 in reading order
  with no gaps, and `position`, `page` and `list` all give those numbers.
- `position` gives the album's count of pages, and `withdrawn` just for a side that isn't a page.
- `page` gives the latest standing take, and `no_page` just if the album has no such page.
- `list` gives the album's next labels in order, skips none, and stops short of COUNT only at the
  end. It says truly which are withdrawn, and whether more remain.

A label from an `--issued` list (`State.put_some_on_record`, and src/catalog_recording.stet):
- Once it's saved, it counts as issued. So no later request gets it, and later labels sort where they
  should beside it. Finding every label in the list, and saving them all, is only tested.
- Nothing is added with it but its side's earlier takes, and the first fronts of its item and of the
  items that it's inside.
- The labels that were on record, and the remembered answers, stay as they are. None is withdrawn or
  reinstated, and those that are added stand.

The labels that are on record, after any requests and lists at all (src/catalog_order.stet):
- An item's front sorts before its back, a side's takes in order, and all of those before its contents.
- Nothing sorts between two takes of a side but that side's takes, or between a front and its back
  but that item's takes.
- One album's labels never sort among another's.
- File names sort as their labels do, whatever their endings.
- No request removes a label or a remembered answer, or changes either, apart from whether a label
  stands.

### Where the proofs stop
- They go from a parsed request to its answer. They don't cover reading the datagram, passing on its
  station and id, writing the reply or saving to disk. They take the store library's word for its
  tables and indexes.
- `full` and `unavailable` come from saving, so nothing above covers them. They aren't remembered, and
  a request that got `unavailable` may still have been carried out.
- Those about lookups end at the catalog's result, and don't cover turning it into the reply's words.
- Of a start, they only show the order of its steps: the folder is checked before it's opened, and no
  request is read after a list has failed, or before the check for one that was cut short. The mark
  that such a list leaves is only removed once a list has been read that has labels.
- They start from an empty data folder, and follow this build's changes to it. Nothing checks a folder
  against these rules as it's opened, so they take it on trust if an earlier build wrote it. Nor can
  they tell that a folder is an old copy, which would issue labels again.
- They're about requests that get an answer, and don't rule out a panic, which would save nothing,
  or a search for a page that never ends.
- "Sorts" means byte by byte.

### Checked on every change
A label that's already in use can't be issued, and nothing is saved if one would be. The proof that
labels are new rests on that check. A listed label is accepted only if the server would spell it the
same way. Each listed album is checked for a clash again as it's saved, and the proof that a list
keeps albums apart rests on that check.

### Only tested
- Parsing, the text of replies, and `neighbors`. Requests and lookups are compared with a model that
  keeps each album as a plain list.
- Which names are allowed, that a list finds the label in any allowed album's file names, and that
  albums that clash really could have mixed.
- That simultaneous requests take effect one at a time, and that labels and withdrawals are saved
  whole, and survive crashes, power failures and full disks once they're answered. The faults are
  simulated for each request that's saved, and test/run.py also kills the real server.
- That lookups stay quick. test/large_album.py withdraws all but four of an album's 500,000 labels.
- Telling whether a folder holds data, which goes by the sizes of the store's two journals.
- Finding the label in each line of a list, which lines are bad, and that a label brings in all that it
  should. Restores are compared with the model, and test/relist.py lists 500,000 labels.
- That a list with no labels, or with a second label in an ending, changes nothing, and that each new
  album is named.
- That all of a list is saved before any request is answered, even if the start that was saving it
  met a crash, a power failure or a full disk. The disk is failed at each step of a start, and
  test/upgrade.py runs the real server with a file size limit of 0. No test fills a real disk.
- This page's `ask`, its check of scans and its `find` for a restore. test/readme.py runs them as
  they're printed, with late replies, links and albums whose names begin alike.
- That this build gives an earlier build's answers from its data folder, and fits new labels among
  its old ones. test/upgrade.py opens each folder in test/earlier-builds, where record.py says how
  to add one. It's this test and the examples, and not the proofs, that keep the spelling fixed.
- That `sort` keeps one album in order with `--ignore-case`, `--dictionary-order` or `--version-sort`.
- How short labels stay, that they fit in a file name, and just where `no_room` begins.
