# scanroom

Before a big debate, many offices ask a legislative library for overlapping pages of the same bound
volumes. scanroom is a worker that answers those requests. It orders the volumes from the stacks,
scans each page once, and gives each office an *extract* with just its own pages, without saying who
else asked. A page that can't be had is a *gap*, and the extract says why.

## Try it
The demo has three offices, pretend scanners and pretend stacks. One office, alvarez, has saved this
request as `requests/water-bill.txt`:

    Hansard 412, pp. 46-49
    Acts of 1998, p. 12

Run these commands from the top of the project. The worker takes about seven seconds.

    stet build
    cp -r demo/library tmp/
    tmp/main tmp/library --scanner demo/scanner --stacks demo/stacks \
      --extension txt --keep 1s --until-idle
    cat tmp/library/offices/alvarez/extracts/water-bill/extract.json

The last one prints the list of the office's pages, with your own time under `received`:

    {
      "status": "complete",
      "request": "Hansard 412, pp. 46-49\nActs of 1998, p. 12\n",
      "received": "2027-01-09T18:03:23.069437Z",
      "cited": 5,
      "pages": [
        {
          "citation": "Hansard 412, p. 46",
          "file": "00001.txt"
        },
        {
          "citation": "Hansard 412, p. 47",
          "gap": "the library's copy lacks this page: the leaf was torn out"
        },
        {
          "citation": "Hansard 412, p. 48",
          "gap": "the library's copy lacks this page: the leaf was torn out"
        },
        {
          "citation": "Hansard 412, p. 49",
          "file": "00004.txt"
        },
        {
          "citation": "Acts of 1998, p. 12",
          "file": "00005.txt"
        }
      ]
    }

The three files are beside the list. The other offices wanted pages 46 and 49 too, and the worker's
log shows that each was scanned only once.

## Asking for pages
Save a request as `requests/NAME.txt` in your office's folder, with one citation on each line:

    urgent
    needed by 2027-03-02 14:00
    Hansard 412, pp. 44-50
    Hansard 412, p. xii

The first two lines are optional. Remove the file to cancel the request, or edit it to replace the
request and its extract with new ones.

The pages arrive in `extracts/NAME/` in the order that you cited them, as `00001.png` and so on. The
status in `extract.json` is `in_progress`, `complete`, `canceled`, or `refused` with the problem. A
title or a page that the catalog lacks is a gap, but a line that can't be read gets the whole
request refused. To try a gap again, ask for the page under a new name.

**Urgent requests go first,** oldest first. Next come those that are *due*, which means that they're
needed within four hours by default, with the earliest time first. The rest are *routine*, and go by
age. More pressing work can interrupt a scanner at the end of a page.

**A `needed by` time** is the local time of the worker's machine, and may have seconds. The request
is refused if that time doesn't exist or has already come. When it comes, the extract is completed
with every page that has been scanned, even if the request is urgent. The other pages say that they
weren't scanned in time, unless the worker knows of another reason. A restart makes it forget a
reason that came from a scanner or the stacks, if that isn't in the extract yet.

## Running it for a library
Make a folder for the library, and start the worker as the demo does. The folder holds three things:
- `catalog.json` lists the volumes, as [the demo's](demo/library/catalog.json) does, and is read
  when the worker starts. Each volume has an id, the title that offices cite, and runs of printed
  pages. A run has either `at`, the position of its first page when every page in the binding is
  counted from 1, or `missing`, a note that offices get in place of those pages.
- `offices/` has a folder that you make for each office, with `requests/` in it. **Let only that
  office and the worker into it,** since that's what keeps one office from reading another's files.
- `work/` is the worker's own store of scans. At each start, it's closed to every other user.

You also supply two programs, which have to be outside the library's folder.

| The worker runs | Exit 0 | Exit 3 | Exit 4 |
|-|-|-|-|
| `SCANNER NUMBER VOLUME POSITION` | It printed a sharp image | The image is blurred | The page can't be scanned |
| `STACKS fetch VOLUME` | The volume has arrived | It can't be supplied | |
| `STACKS return VOLUME` | The volume is back | | |

Any other ending, or running out of time, is a failure. `fetch` and `return` have to succeed if the
volume is already where they would take it. Images are delivered byte for byte, so they shouldn't
hold the time of the scan. Any process that either program leaves running is killed, and a scan that
leaves one is a failure, so start anything like a shared ssh connection outside the worker.

| Option | What it sets | Default |
|-|-|-|
| `--scanners N` | How many scanners there are | 2 |
| `--keep TIME` | How long a volume that nobody needs stays after its last use | `10m` |
| `--lead TIME` | How long before its time a request becomes due | `4h` |
| `--retry TIME` | How soon a failed scan or trip to the stacks may be tried again | `1m` |
| `--shelf N` | How many volumes may be out of the stacks at once | No limit |

`--help` lists the rest. Without `--until-idle`, the worker runs until it's stopped. Ctrl-C or
SIGTERM lets each scanner finish its page, and the next run carries on. It exits with 2 for a wrong
option, catalog or program, and with 1 if it can't use the library's files.

**When a scan goes wrong,** a blurred page is scanned again, and becomes a gap after three blurs in
a row. A scanner that fails turns to other work for a while, and comes back. A page that keeps
failing while other pages scan well becomes a gap too.

**When the shelf is full,** other volumes wait their turn, and those that nobody needs go back early
to make room. A volume that's needed never goes back. So the worker goes over the limit rather than
keep an urgent request behind due or routine work, a due request behind routine work, or any request
behind volumes that all keep failing.

[NOTES.md](NOTES.md) has the exact rules for these and for rarer cases.

## What is proved, and what is only tested
A proof covers every input, and a test covers only those that it tries. The proofs here are about
single steps, such as choosing a scan or delivering a page. That the steps add up to a finished
extract is only tested.

**These are proved:**
- Each cited page is matched, in order, to the page that the catalog gives for it, or to the
  catalog's reason for a gap. Reading the request's text is only tested.
- An office is given the start of its own list, in order, up to the first page that isn't scanned.
  That depends only on its list and on which of those pages are scanned. Each page's file is given
  what the store has for it. The files' names, and what goes into `extract.json`, are only tested.
- Removing or editing a request ends no other, and takes away no page that another is waiting for.
- A scanner is only given a page that a request is waiting for, and never one that's recorded as
  scanned well. A scan counts as good only once its whole image has been stored.
- A page that the library has becomes a gap only if it can't be scanned, blurs three times in a row
  or keeps failing, if its volume can't be supplied, or if the request's own time comes.
- Whenever the worker checks the time, a request whose time has come stops waiting and keeps its
  scanned pages, and one whose time hasn't come loses nothing. That it checks often enough is only
  tested.
- Of the wanted pages that a scanner can take, it takes urgent ones first, then due ones by their
  time, and then routine ones. It may leave a page to a free scanner, and may redo a blurred page
  before one that it has itself failed on. How long it stays away from a volume after failing on it
  is only tested, and so is going by age.
- A volume is given to one scanner at a time. It's fetched only if it's wanted, and is never sent
  back while it's on a scanner or a request is waiting for it. It's recorded as out before it's
  ordered, and until the stacks say that it's back or can't be supplied.
- A volume is ordered beyond `--shelf` only if it's urgent or due and less pressing work has a
  place, or if every volume that's out keeps failing. Counting those failures is only tested, and so
  is how far the limit is passed.
- A volume in the room goes back before `--keep` only if the shelf is full and another is waiting.
  Recording when it was last used is only tested.
- While fewer than 8 trips are under way and the shelf has room, a wanted volume is never left in
  the stacks for a less pressing one. The same goes for an urgent or a due volume when the shelf is
  full of less pressing kinds of work. Other waits on a full shelf are only tested.

`stet prove --list-claims` gives the exact words of these, and of some finer points.

**These are only tested,** besides:
- An extract doesn't say who else asked. It's compared with the one that the office gets alone.
- A stop, a crash, a power cut or a disk fault loses no request, stored scan or volume. Each run of
  the tests tries a sample of the moments at which one could come.
- Scanners, pages and trips that never stop failing don't stop the other work.
- Generated days of requests, edits, cancellations, failures and restarts give the right extracts.
- The worker notices new and changed files, follows its options, reads local times, runs the two
  programs, closes `work/` to the offices and sends idle volumes back.

## Limits
- **An office can tell that a page has been scanned before,** though not for whom, since it arrives
  at once, and even if it couldn't be scanned now. Delays and gaps can also show that there's other
  work. Anyone who can list the machine's processes sees what's being scanned, so offices shouldn't
  have logins there.
- **Offices are trusted.** Any of them may mark a request urgent, or move up the line by changing
  the time in its `extract.json`. Nor is there a limit on open requests: 300 of 10,000 pages took
  460 MB, and slowed the worker to about two pages a second.
- **A time isn't a promise.** Nothing checks that the pages can be scanned by then. The extract is
  late if the worker is stopped, or if many pages have to be copied.
- **An edit after a request's time gets it refused,** and removes the pages that it had.
- **A line that begins with `#` is a comment,** even if the catalog has such a title.
- **A fetch that always fails keeps its request waiting,** until its time if it gave one. So does a
  page that always fails, if there's nothing else to scan. To end the wait, have your program exit
  with 3 for the fetch, or 4 for the page. Work that always fails keeps `--until-idle` from ending.
- **A bad scanner can cost a good page.** One that's out of focus makes gaps even if another could
  have done the pages, and so can one that breaks down at the wrong moment.
- **An urgent page may be left to free scanners that keep hanging,** while a sound one does routine
  work.
- **`--shelf` isn't a hard limit.** Due work can bring the room to twice as many volumes, and urgent
  work to three times. There's no bound if less pressing requests need those same volumes, or if
  volumes keep failing. So stop the worker in a long outage, or every wanted one may be ordered.
- **A full shelf can mean a long wait.** An urgent volume can wait out three hung returns. A due one
  waits for other due work, even if that's for a later time. Newer requests for a volume that's out
  can keep an older request for another waiting. A failed return sends a second volume back.
- **The store only grows, and a stored scan is trusted as it is.** Staff may delete scans from
  `work/scans`, but only while the worker is stopped. A page whose scan is under way at a crash is
  scanned again.
- **A scanner's output is held in memory,** with no limit.

## Changing the program
`src/worker.stet` runs the tasks, and `src/desk.stet` takes in requests and delivers extracts. Every
scan and trip is chosen by `src/room.stet` and its parts in `src/room/`, which do no I/O. The tests
in `src/scenes/` run the whole program on a simulated machine, and those in `test/` on a real one.
Before a change lands, `stet prove --thorough` and `stet test --thorough --scripts` have to pass.
