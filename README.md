# scanroom

A worker for a legislative library. It merges the offices' overlapping page requests into shared
scanning sessions, and gives each office its own extract without saying who else asked.

## Try it
The demo has three offices, pretend scanners and pretend stacks.

    stet build
    cp -r demo/library tmp/library
    tmp/main tmp/library --scanner demo/scanner --stacks demo/stacks --extension txt --keep 1s --until-idle
    cat tmp/library/offices/alvarez/extracts/water-bill/extract.json

Without `--until-idle` it runs until it's stopped. `--scanners N` says how many scanners there are,
and `--help` lists the other options. Ctrl-C or SIGTERM lets each scanner finish its page, and the
next run carries on. It exits with 2 for a wrong option, catalog or program, and with 1 if it can't
use the library's files.

## For an office
Save a request as `requests/NAME.txt` in your office's folder, with one citation on each line:

    urgent
    Hansard 412, pp. 44-50
    Acts of 1998, p. xii

Leave out `urgent` for routine work. Remove the file to cancel, or edit it to replace the request
and its extract.

A line such as `Acts, pp. 1-3; Bills, p. 4` gets the whole request refused, with that line's number.
The check only looks for a comma and then `p.` or `pp.`, in any case or spacing, inside a title that
the catalog lacks. So `Acts p. 1; Bills, p. 4` is taken for one unknown title, which is a gap. And
`Smith, P. J., Memoirs, p. 4` is refused unless the catalog has that title.

The pages arrive in `extracts/NAME/` in the order that you cited them, as `00001.png` and so on.
`extract.json` there gives each cited page's file, or the reason for its gap. Its status is
`in_progress`, `complete`, `canceled`, or `refused` with the problem.

### Saying when it's needed
A request may have one line such as `needed by 2027-03-02 14:00`, with seconds if you like. That's
the local time of the worker's machine, on a 24-hour clock. The request is refused if the time is in
another form, doesn't exist or has already come. An edit counts as a new request.

Once its time is within the library's `--lead`, which is four hours by default, the request is
*due*. Urgent requests still go first. Due ones follow, earliest time first, and routine ones come
last.

When the time comes, the extract is completed at once, even if the request is urgent. You get every
page that has been scanned, and each gap that's known keeps its reason. The rest say "the page
wasn't scanned by the time that it was needed". If the worker is stopped then, this happens at its
next start. To get those pages later, ask for them under a new name.

## For the library
| In the library's folder | |
|-|-|
| `catalog.json` | The volumes. It's read when the worker starts |
| `offices/OFFICE/` | Make one for each office, with `requests/` in it. **Let only that office and the worker into it**, since that's what keeps one office from reading another's files |
| `work/` | The worker's private store of scans. At each start, it's closed to every other user |

In the [catalog](demo/library/catalog.json), each volume has an id, the title that offices cite, and
runs of printed pages. A run has either `at`, the position of its first page when every page in the
binding is counted from 1, or `missing`, a note that offices get in place of those pages.

You supply two programs, which have to be outside the library's folder.

| The worker runs | Exit 0 | Exit 3 | Exit 4 |
|-|-|-|-|
| `SCANNER NUMBER VOLUME POSITION` | It printed a sharp image | Blurred | The page can't be scanned |
| `STACKS fetch VOLUME` | The volume has arrived | It can't be supplied | |
| `STACKS return VOLUME` | The volume is back | | |

Any other ending, or running out of time, is a failure, and the work is tried again. `--retry TIME`
says how soon: it's a minute by default, and at least `1s`. `fetch` and `return` have to succeed if
the volume is already where they would take it. Images are delivered byte for byte, so the scanner
program shouldn't put the time of the scan in them.

Both programs have to wait for every process that they start. Any that's left behind is killed, and
a scan that leaves one is a failure, since its image may be cut short.

### Limiting the volumes that are out
`--shelf N` gives the room N places. Without it, there's no limit. A volume takes a place from when
it's ordered until the stacks say that it's back, or that they can't supply it, even across a
restart. While all N are taken, other volumes wait in the stacks, and are then fetched in the usual
order. To make room for them, volumes that nobody needs go back without waiting for `--keep`,
longest unused first. Waiting makes no gap, unless the request's time comes.

A volume that's needed never goes back, so **the worker goes over the limit in three cases:**
- **An urgent request doesn't wait for places that routine or due work holds.** It does wait for
  other urgent work, and for returns that will make room for it.
- **A due request doesn't wait for places that routine work holds.** It does wait for urgent work,
  for other due work whatever its time, and for returns that will make room for every urgent and
  due volume.
- **Work that keeps failing doesn't close the room.** When every volume that's out is stuck, one
  more is fetched. A volume is stuck after three failed trips in a row, or after three failed scans
  with no page done in between, once every scanner has failed on it.

So due work can bring the room to 2N volumes, and urgent work on top of that to 3N. **There's no
bound if less pressing requests need those same volumes.** Each then stays after its pressing pages
are done, and no longer stands in the next one's way, so every volume that's cited both by a due
request and by a routine one may be out at once. Stuck volumes come on top of all that.

### After an outage
A scanner that keeps failing on a volume stays away from it for longer and longer, which leaves time
for other work. But when every scanner is staying away from a wanted volume, one with nothing else
to do tries it early, once it has been away for `--retry`. The free scanner that has been away
longest goes first, so broken ones can't keep the volume from a mended one by taking turns.

There's no early try by a scanner that has other work, or while another scanner isn't staying away,
even if that one is busy. Then a new request for the volume, or a restart, cuts the wait short.

### A page that keeps failing
Once a scanner has failed on a page twice, with or without blurs, it gives the volume's untried
pages a head start, even if that page is urgent. Other failures can't use the head start up. It
lasts at least until the scanner has tried one of those pages, or has come back and finished some
other page.

A page becomes a gap when a scanner fails on it and all of these hold:
- That scanner has failed on it at least three times, counting this one.
- That scanner has scanned another page well since the first of those failures.
- If there's more than one scanner, another has failed on it too.

Every open request that's waiting for the page gets the reason "the scanners kept failing on this
page". Its failures are forgotten once no request waits for it, and at a restart.

The rule has two limits:
- **With no other work to scan, the page goes on waiting,** since nothing shows that the scanner
  works. It holds back the rest of its extract until the request's time, if it gave one, and keeps
  `--until-idle` from ending. So does a trip that always fails. To end that, have your program exit
  with 4 for the page, or 3 for the fetch.
- **A scanner that breaks at the wrong moment can cost a good page.** Say that the only scanner jams
  once on a page, scans another and then breaks down. Two more failures make that page a gap. The
  office can ask for it again under a new name.

## How sure it is
The proofs are about single steps: a scan, a trip to the stacks, taking in or delivering a request,
and a decision of the *planner*, which chooses each scan and trip. That those steps add up to a
finished extract is only tested. So is giving the planner its options, such as `--shelf`.

**Proved,** of citations and extracts:
- A request becomes a list with one item for each cited page, in the order cited. Each is the page
  that the catalog gives for that number, or the catalog's own reason for a gap. A catalog is
  accepted only if its runs don't overlap. Reading the text, spotting several citations on a line,
  and spelling a page's label are only tested.
- What's ready for an office is the start of its own list, up to the first page that isn't scanned.
  That depends only on its own list and on which of those pages are scanned.
- Those items are delivered in that order, to the office that asked. A page's file is given what the
  store has for that page, and a gap gets its reason. The files' names and paths, and what goes into
  `extract.json`, are only tested.
- A request that's taken in, or resumed after a restart, has the urgency that its text asks for, and
  the items that its extract still lacks. Noticing that a file is new or has changed is only tested.
- It has a time just if its text gives one, and a new request is accepted only before that time.
  Turning the local time into a moment is only tested.
- Removing or editing a request ends no other, even of the same office. Every page that another
  request was waiting for is still waited for.

**Proved,** of requests' times, whenever the planner is told the time of day:
- A request whose time hasn't come keeps all of its items, whoever else's has.
- One whose time has come waits for nothing. It keeps its scanned pages and its known gaps in their
  places, and every other page is said not to have been scanned in time.
- One that isn't urgent is due exactly when its time is within the lead.

That the planner is told the time before each scan, trip and round of deliveries is only tested.

**Proved,** of scans:
- A scanner is only given a page that an open request is waiting for, and never one that's recorded
  as scanned well. A scan counts as good only if the program exited with 0, and its image was read
  whole and stored. A run never forgets it.
- A page that the library has becomes a gap only if the scanner says that this very page can't be
  scanned, or blurs it three times in a row, or the stacks say that they can't supply its volume, or
  it fails under the three conditions above. Every request that's waiting for it then gets the gap.
  Otherwise it's a gap only for a request whose own time has come.
- Each failure counts once, against its own scanner and page, and only that scanner's sharp scan
  shows that it works. A request for a page that nobody was waiting for finds no failures.
- A scanner that asks for work gets some if a wanted page is within its reach. A page is out of
  reach while its volume is outside the room or on another scanner, and for a time after this
  scanner has itself failed on that volume. How long that lasts is only tested.
- Of the pages within its reach, it takes urgent ones first, then due ones by their time, and then
  routine ones. There are two exceptions. In the middle of a session, it may leave a page to a free
  scanner. And while it has a blur to redo, it may put off pages that it has itself failed on.
- A blurred page that its session still wants is redone next, unless the scanner turns to a more
  pressing page that it has never failed on. A blur that's to be redone doesn't wipe out the
  scanner's earlier failures on that volume.
- A due session scans only pages that are due at its own time.
- With nothing within reach, a scanner makes an early try exactly when "After an outage" says. Which
  page it tries, and that its time away is counted from its latest failure, are only tested.

**Proved,** of volumes:
- An urgent volume is fetched ahead of any other trip, while fewer than 16 trips are under way. On a
  full shelf, that's proved only if every volume that's out is stuck, or is needed just for routine
  or due work. On any other full shelf, how soon it gets a place is only tested.
- Once 8 trips are under way, the only ones that start are urgent fetches, and returns while an
  urgent volume waits for a place.
- Only a wanted volume is fetched. It's never passed over for a return or a less pressing volume,
  while fewer than 8 trips are under way and the shelf has room or holds only stuck volumes. That's
  by urgency and by time. That older requests go first is only tested.
- Nor does a due volume wait for a place while every volume that's out is stuck, or is needed just
  for routine work. It still waits for its turn among the 8 trips. On any other full shelf, how soon
  it gets a place is only tested.
- A volume is ordered beyond the limit only if every volume that's out is stuck, or if it's urgent
  and routine or due work holds a place, or if it's due and routine work holds one. How far urgent
  and due volumes go beyond it, and counting the failures that make a volume stuck, are only tested.
- A volume in the room goes back before `--keep` only while the shelf is full and a wanted volume
  has no place, and the longest unused goes first. Recording when a volume was last used is only
  tested, and so is sending back just enough.
- Waiting for a place never makes a gap, unless the request's time comes.
- A volume is planned on one scanner at a time, and only while it's in the room. It's never sent
  back while it's on a scanner or a request is waiting for a page of it.
- A volume is marked as out, in `work/`, before it's ordered. It loses its mark and its place only
  when the stacks say that it's back or that they can't supply it.

After a restart or a failed trip, a volume that's marked may be anywhere. It's fetched again if it's
needed, and otherwise goes back without waiting for `--keep`. When that happens is only tested.

**Only tested,** besides:
- That scans and marks outlast a power cut and are read at the next start, and that `work/` is
  closed to the offices.
- Running the two programs, the order of sessions and deliveries, and when idle volumes go back.
- That an extract doesn't say who else asked. It's compared with the one that the office gets alone,
  including when the same scan or trip goes wrong in both runs.
- Whole days, which are generated. They have times, edits, cancellations, gaps, failing scanners and
  trips, kills and power cuts. They're checked for exact extracts, the order of work, returns, and
  repeated or unwanted scans. Where a request's time cuts across a restart, a run of blurs or the
  very end of a call, a page may have either of two answers.
- That scanners, volumes, pages and trips which never stop failing don't stop the other work, even
  if they're due or hold every place. Those are generated too, and so are outages after which just
  one scanner is mended, and mixes of jams, hangs and blurs at different speeds.
- Which volumes come and go on a small shelf. Generated histories are compared with a plain reading
  of its rules, and some of the generated days have one.
- That the counts of failures add up to the rule for gaps. Generated histories are compared with a
  plain reading of it.
- Crashes and disk faults at single file operations, both during new requests and during an edit and
  a cancellation. Each run of the tests tries a sample of those.

**Checked as it runs:** only a page or a trip that's under way can end, and only an open request
gets deliveries. The worker stops if one of those fails.

## Limits
- **An office can tell that a page has been scanned before,** though not for whom. The page arrives
  at once. It also arrives if it couldn't be scanned now, as when its volume can't be supplied and
  the pages around it are gaps.
- **An office can tell that there's other work.** Busy scanners or a full shelf make it late, and
  the failures and good scans that turn its page into a gap may have been for others.
- Anyone who can list the machine's processes sees which volume and page are being scanned, so
  offices shouldn't have logins there.
- **Offices are trusted.** One can move up the line by changing the time in its `extract.json`. Nor
  is there a limit on its open requests: 300 of 10,000 pages took 460 MB, and slowed the worker to
  about two pages a second.
- **A time isn't a promise.** Nothing checks that the pages can be scanned by then. The extract is
  completed within about a second, or later if many pages have to be copied for it or for more
  pressing requests.
- **`--shelf` isn't a hard limit.** Volumes that come for an urgent or a due request stay if routine
  requests need them too. And in a long outage of all the scanners or of the stacks, each volume
  gets stuck in turn, so every wanted one may be ordered. Stop the worker to prevent that.
- **A due request waits for a place that other due work holds,** even if that's for a later time,
  and its own time may come first.
- **A scanner that's out of focus makes gaps.** Three blurs in a row give a page up, even if another
  scanner could have done it.
- **The store only grows.** Scans are kept until staff delete them from `work/scans`, while the
  worker is stopped.
- A scanner program that leaves a process running, such as a shared ssh connection, fails every
  scan. Start that process outside the worker.
- A page whose scan is under way when the worker is killed, or the power fails, is scanned again.
