# Reviews

## 2027-01-09, at aaa11cb
One bug was found. All of this was seen in the built program, with shell scripts as the scanner and
the stacks. Volumes A, B, C and so on have their page 1 at position 1, and `a1` is a scan of it.

### Bug: a jammed page and a blurred one can take turns, and nothing else is scanned
**Input.** Run with `--scanners 1 --retry 1s --keep 0s --until-idle`, and no `--shelf`. The stacks
always succeed. The scanner is:

    #!/bin/sh
    case $2$3 in
      a1) exit 1;;
      b1) sleep 3; exit 3;;
    esac
    echo "$2 $3"

| Office | Request |
|-|-|
| ann | `urgent`, and `A, p. 1` |
| bo | `needed by` an hour from now, and `A, p. 2` |
| cy | `B, pp. 1-2` |

**The right answer.** Within seconds, bo gets A's page 2, cy gets a gap for the blur and then B's
page 2, and ann gets "the scanners kept failing on this page". The ticket and NOTES.md say that a
scanner that's redoing a blurred page finishes with it before it goes back to an urgent page that
it has itself failed on. Rule 9 says that work which keeps failing never starves work that can be
done. The run does end that way, in 13 to 15 s, if bo's request is routine or urgent instead of due.

**What it did.** It scanned `a1 b1 a1 b1 …`, 80 times each, until I stopped it after four minutes.
It never tried `a2` or `b2`, and all three extracts were still empty and `in_progress`.
- With bo's time two minutes away, that went on until the time came. Then bo got "the page wasn't
  scanned by the time that it was needed", for a good page that was in the room all along.
- A good page that cy wanted from a third volume wasn't tried either.
- It's the same if ann's request is due before bo's, instead of urgent.
- It's the same with the default `--retry` and a blur that takes 125 s (five rounds in 520 s).
- With a blur of 1.2 s the run ends, but it still begins `a1 b1 a1 b1`, against the ticket.
- With two scanners, the run ends as it should.

### For the owner to decide
README.md or NOTES.md allows each of these, but each could hurt someone. The first three depart from
the words of the shelf's ticket, which has no exceptions.
1. **An urgent request can undo `--shelf`.** With `--shelf 2` and one scanner, a routine request
   wanted 20 pages from each of 12 volumes. An urgent one then asked for a page from each, and all
   12 were in the room at once. Overlaps like that are what the worker is for.
2. **So can an outage.** With `--shelf 1 --retry 1s`, 12 wanted volumes and scanners that always
   failed, all 12 were out within 45 s. With stacks that always failed, 9 had been ordered.
3. **One failed return sends back a second volume.** With `--shelf 4`, four idle volumes and one
   waiting, the first return failed once. Two volumes went back early, to make one place.
4. **A due request can miss its time behind routine work, while a scanner is idle.** With
   `--shelf 1` and two scanners, a routine request had 20 s of work in A. A page of B that was
   needed in 10 s became a gap, and B was never fetched.
5. **An urgent request can wait out three hung returns.** With `--shelf 1`, routine work held A, and
   B was idle after an earlier urgent request. B's return hung. An urgent page of C waited for three
   `--stacks-timeout`s, which is six hours by default, and then went over the limit anyway.
6. **Editing a request after its time deletes the finished extract.** I added a blank line to one.
   It was refused for its time, and its three delivered pages were removed. They can be had again
   by asking without the time.
7. **A citation that begins with `#` is dropped without a word.** `#MeToo Inquiry, pp. 1-3`, which
   the catalog had, got neither pages nor gaps in a `complete` extract. Only NOTES.md says that
   such a line is skipped, so an office wouldn't know.
8. **Three limits in README.md are as it says.** A page that always fails, with no other work, keeps
   its extract waiting. A lone scanner that jams, scans a page and then breaks makes a gap. And an
   office got page 2 of a volume that couldn't be supplied, which shows that it was scanned before.

### Tried, with nothing wrong
- Sixteen random runs of 50 requests, edits, cancellations and restarts, with blurs, shelves of 1 to
  3, and 1 to 3 scanners. Extracts were exact, no good page was scanned twice, and every volume went
  back. The limit held in the eight that had no urgent requests.
- Wrong values of `--shelf`, a restart with a smaller shelf, a volume that can't be supplied, one
  that never scans, and one that's wanted again on its way back.
- SIGKILL during a fetch or a scan, a second worker, programs that exit with 126 or 127, and stacks
  that hang or leave a process behind.
- Two requests of 10,000 pages across a kill (50 s in all), and an image of 300 MB.
- The years 0 and 9999, times that the clocks skip or repeat, and eight values of `TZ`.
- Odd file names and text, pipes and links in an office's folder, and an edited `extract.json`. If
  `work/` or an office's folder is a link out of the library, it's refused, and the log says so.

I didn't try a full disk, a power cut, a reset clock, or offices that are separate users.

## 2027-01-09, a second review, at 7903c22
Two more bugs were found. Both break rule 9, and neither needs `--shelf` or a lone scanner. The code
hasn't changed since the first review. All of this was seen in the built program, with the same
volumes as above, `--keep 0s --until-idle`, and stacks that always succeed. `2:a1` is scanner 2's
scan of `a1`. Both bugs begin with these requests, and A's page 2 is a good page:

| Office | Request |
|-|-|
| ann | `urgent`, and `A, p. 1` |
| bo | `A, p. 2` |

### Bug 1: an urgent page that fails quickly keeps working scanners from the rest of its volume
**Input.** The other options have their defaults, so there are two scanners. A third office, cy,
asks for `B, p. 1` and `C, p. 1`, and those two pages hang until the time limit.

    #!/bin/sh
    case $2$3 in
      a1) exit 1;;
      b1|c1) exec sleep 400;;
    esac
    echo "$2 $3"

**The right answer.** bo gets A's page 2 after a hang or two, and `a1` can then become a gap. Rule 9
says that work which keeps failing never starves work that can be done. NOTES.md says that once a
scanner has failed on a page again, the volume's untried pages go first when it comes back, even if
that page is urgent.

**What it did.** In 30 minutes, it scanned `a1`, `b1` and `c1` seven times each, and never tried
`a2`. ann's and bo's extracts were still empty and `in_progress` when I stopped it.
- It's the same with one scanner. With `--retry 1s --scan-timeout 5s`, it scanned `a1` 48 times in
  four minutes, and never `a2`. If ann's request is routine, that lone scanner does `a2` in 6 s.
- **One scanner that hangs is enough, without cy.** Let scanner 2 hang on everything, and scanner 1
  work, but fail on `a1` after 2 s. bo's page was needed in 30 minutes, and the other options had
  their defaults. Scanner 1 tried `a1` six times and was otherwise idle, and only scanner 2 tried
  `a2`. bo got "the page wasn't scanned by the time that it was needed". With no time, and
  `--retry 4s --scan-timeout 30s`, the page came after nine hangs, or after one if ann was routine.
- **With `--retry 1s`, nothing has to hang.** Without cy, the scanners took turns, as
  `1:a1 2:a1 1:a1 2:a1 …`. In ten runs, `a2` waited from 3 to 142 s, and over 30 s in seven of them.
  With one scanner, or if ann was routine, it took 3 s.

### Bug 2: an urgent page that blurs, and then fails on its redo, blocks its volume
**Input.** The other options have their defaults, and there are no other requests.

    #!/bin/sh
    if [ $2$3 = a1 ]; then
      if [ -e blurred ]; then rm blurred; exit 1; fi
      touch blurred; exit 3
    fi
    echo "$2 $3"

**The right answer.** bo gets A's page 2 within a few `--retry`s, and ann then gets "the scanners
kept failing on this page", by the same two rules as in bug 1. With `--retry 1s`, the run does end
that way in 6 s if ann's request is routine.

**What it did.** It scanned `a1` 124 times in 30 minutes, and never tried `a2`, though both scanners
were idle nearly all the time. bo's page was needed by then, so he got "the page wasn't scanned by
the time that it was needed". ann's extract was still empty. With `--retry 1s` and no time, it
scanned `a1` over 470 times in four minutes and nothing else, with one scanner or with two.

### For the owner to decide
README.md or NOTES.md allows each of these, or doesn't rule it out. They're numbered on from above.

9. **One scanner that's out of focus turns whole requests into gaps.** Scanner 1 always blurred, and
   scanner 2 was sound and idle. All 20 pages of a request became gaps for their blurs, and scanner 2
   was never given one. A scanner that fails hands its volume over, but one that blurs doesn't.
10. **An urgent page is left to free scanners that have already hung on it.** Of three scanners, two
    always hung. They took turns on an urgent page for six `--scan-timeout`s (of 5 s, with
    `--retry 1s`), while the sound one went on with routine pages.
11. **On a full shelf, newer requests can keep an older one waiting without end.** With `--shelf 1`,
    new requests for A came as fast as it was scanned. An older one for B was still waiting after
    all 20 of them, beside an idle scanner.
12. **Two citations on one line are taken for one title.** `A, p. 1, p. 2` and `A, pp. 1-3; B, p. 4`
    weren't refused. Each got a `complete` extract with no pages and one gap, "the catalog has no
    volume with this title". So did a file whose lines end in a bare CR.
13. **A stored scan is trusted as it is.** One that I had emptied while the worker was stopped was
    delivered as an empty file, in a `complete` extract. When I removed one while the worker ran,
    which README.md says not to do, a request for it got none of its three pages, even two minutes
    after its time. A restart ended that.
14. **A scanner's output has no limit.** One that printed 1.5 GB and then failed took the worker to
    1.5 GB of memory.

### Tried, with nothing wrong
- Links for the library and for an office inside it, names that aren't UTF-8, stray files and pipes,
  and time options of 30,000 years. A link out of the library at `catalog.json` or inside `work/`
  stops the worker at its start, and it says why.
- A store that refused writes for a while (by a limit on file size), a log on `/dev/full`, and 30
  scanners with only 40 file descriptors. No good page was scanned twice.
- Pausing the worker for longer than `--scan-timeout`, SIGHUP under `nohup`, a scanner program that's
  moved away during a run, and a catalog that's corrected between runs.
- A request that's replaced by the same text hundreds of times a second, among files that come and go.
- 256 scanners with 10,000 pages, 10,000 entries under a title of 500 bytes, and 650 offices with
  32,500 finished requests. An urgent page took about 2 s beside those finished requests.

I didn't try a disk that's really full, a power cut, a reset clock, or offices that are separate users.
