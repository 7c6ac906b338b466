# scanroom

A worker for a legislative library. It merges the offices' overlapping page requests into shared
scanning sessions, and gives each office its own extract without saying who else asked.

## Try it
The demo has three offices, pretend scanners and pretend stacks.

    stet build
    cp -r demo/library tmp/library
    tmp/main tmp/library --scanner demo/scanner --stacks demo/stacks --extension txt --keep 1s --until-idle
    cat tmp/library/offices/alvarez/extracts/water-bill/extract.json

Without `--until-idle` it runs until it's stopped. `--scanners N` says how many scanners there are,
and `--help` lists the other options. Ctrl-C or SIGTERM lets each scanner finish its page, and the
next run carries on. It exits with 2 for a wrong option, catalog or program, and with 1 if it can't
use the library's files.

## For an office
Save a request as `requests/NAME.txt` in your office's folder, with one citation on each line:

    urgent
    Hansard 412, pp. 44-50
    Acts of 1998, p. xii

Leave out `urgent` for routine work. Remove the file to cancel, or edit it to replace the request
and its extract.

The pages arrive in `extracts/NAME/` in the order that you cited them, as `00001.png` and so on.
`extract.json` there gives each cited page's file, or the reason for its gap. Its status is
`in_progress`, `complete`, `canceled`, or `refused` with the problem.

## For the library
| In the library's folder | |
|-|-|
| `catalog.json` | The volumes. It's read when the worker starts |
| `offices/OFFICE/` | Make one for each office, with `requests/` in it. **Let only that office and the worker into it**, since that's what keeps one office from reading another's files |
| `work/` | The worker's private store of scans. At each start, it's closed to every other user |

In the [catalog](demo/library/catalog.json), each volume has an id, the title that offices cite, and
runs of printed pages. A run has either `at`, the position of its first page when every page in the
binding is counted from 1, or `missing`, a note that offices get in place of those pages.

You supply two programs, which have to be outside the library's folder.

| The worker runs | Exit 0 | Exit 3 | Exit 4 |
|-|-|-|-|
| `SCANNER NUMBER VOLUME POSITION` | It printed a sharp image | Blurred | The page can't be scanned |
| `STACKS fetch VOLUME` | The volume has arrived | It can't be supplied | |
| `STACKS return VOLUME` | The volume is back | | |

Any other ending, or running out of time, is a failure, and the work is tried again. `fetch` and
`return` have to succeed if the volume is already where they would take it. Images are delivered
byte for byte, so the scanner program shouldn't put the time of the scan in them.

## How sure it is
**Proved,** of the code that translates citations and plans the work:
- A scanner is only given a page that an open request is waiting for, and never one that's recorded
  as scanned well. A scan counts as good only once its image is stored, and a run never forgets it.
- A request becomes as many items as it cites pages. Each is a gap, or a page where the catalog puts
  one of its citations.
- What's ready for an office is the start of its own list, up to the first page that isn't scanned.
  That depends only on its own list and on which of those pages are scanned.
- After a cancellation, every page that another request was waiting for is still waited for.
- A scanner that asks for work gets some if a wanted page is within its reach. It gets an urgent
  page if one is, unless it's in a session and a free scanner can take that page. A volume is out of
  reach while it's outside the room or on another scanner, or just after this scanner failed on it.
- A volume is planned on one scanner at a time, and only while it's in the room. It's never sent
  back while it's on a scanner or a request is waiting for a page of it.
- A volume is marked on disk before it's ordered.

**Only tested:** reading citations and the catalog, which pages become gaps, that items keep the
order of the citations, the order of sessions, redoing blurred pages, when volumes are ordered and
returned, and the tasks that carry out the plan. That includes writing the right image to the right
office with nothing about others in the extract, and carrying on after a stop, a crash, a power cut
or a full disk.

An office can tell that a page has been scanned before, though not for whom. The page arrives at
once, and it arrives even if its volume can't be supplied now, when the pages around it are gaps.
[NOTES.md](NOTES.md) has both as open questions.

A page whose scan is under way when the worker is killed, or the power fails, is scanned again.
