# Reviews

## 2027-01-09, at aaa11cb
One bug was found. All of this was seen in the built program, with shell scripts as the scanner and
the stacks. Volumes A, B, C and so on have their page 1 at position 1, and `a1` is a scan of it.

### Bug: a jammed page and a blurred one can take turns, and nothing else is scanned
**Input.** Run with `--scanners 1 --retry 1s --keep 0s --until-idle`, and no `--shelf`. The stacks
always succeed. The scanner is:

    #!/bin/sh
    case $2$3 in
      a1) exit 1;;
      b1) sleep 3; exit 3;;
    esac
    echo "$2 $3"

| Office | Request |
|-|-|
| ann | `urgent`, and `A, p. 1` |
| bo | `needed by` an hour from now, and `A, p. 2` |
| cy | `B, pp. 1-2` |

**The right answer.** Within seconds, bo gets A's page 2, cy gets a gap for the blur and then B's
page 2, and ann gets "the scanners kept failing on this page". The ticket and NOTES.md say that a
scanner that's redoing a blurred page finishes with it before it goes back to an urgent page that
it has itself failed on. Rule 9 says that work which keeps failing never starves work that can be
done. The run does end that way, in 13 to 15 s, if bo's request is routine or urgent instead of due.

**What it did.** It scanned `a1 b1 a1 b1 …`, 80 times each, until I stopped it after four minutes.
It never tried `a2` or `b2`, and all three extracts were still empty and `in_progress`.
- With bo's time two minutes away, that went on until the time came. Then bo got "the page wasn't
  scanned by the time that it was needed", for a good page that was in the room all along.
- A good page that cy wanted from a third volume wasn't tried either.
- It's the same if ann's request is due before bo's, instead of urgent.
- It's the same with the default `--retry` and a blur that takes 125 s (five rounds in 520 s).
- With a blur of 1.2 s the run ends, but it still begins `a1 b1 a1 b1`, against the ticket.
- With two scanners, the run ends as it should.

### For the owner to decide
README.md or NOTES.md allows each of these, but each could hurt someone. The first three depart from
the words of the shelf's ticket, which has no exceptions.
1. **An urgent request can undo `--shelf`.** With `--shelf 2` and one scanner, a routine request
   wanted 20 pages from each of 12 volumes. An urgent one then asked for a page from each, and all
   12 were in the room at once. Overlaps like that are what the worker is for.
2. **So can an outage.** With `--shelf 1 --retry 1s`, 12 wanted volumes and scanners that always
   failed, all 12 were out within 45 s. With stacks that always failed, 9 had been ordered.
3. **One failed return sends back a second volume.** With `--shelf 4`, four idle volumes and one
   waiting, the first return failed once. Two volumes went back early, to make one place.
4. **A due request can miss its time behind routine work, while a scanner is idle.** With
   `--shelf 1` and two scanners, a routine request had 20 s of work in A. A page of B that was
   needed in 10 s became a gap, and B was never fetched.
5. **An urgent request can wait out three hung returns.** With `--shelf 1`, routine work held A, and
   B was idle after an earlier urgent request. B's return hung. An urgent page of C waited for three
   `--stacks-timeout`s, which is six hours by default, and then went over the limit anyway.
6. **Editing a request after its time deletes the finished extract.** I added a blank line to one.
   It was refused for its time, and its three delivered pages were removed. They can be had again
   by asking without the time.
7. **A citation that begins with `#` is dropped without a word.** `#MeToo Inquiry, pp. 1-3`, which
   the catalog had, got neither pages nor gaps in a `complete` extract. Only NOTES.md says that
   such a line is skipped, so an office wouldn't know.
8. **Three limits in README.md are as it says.** A page that always fails, with no other work, keeps
   its extract waiting. A lone scanner that jams, scans a page and then breaks makes a gap. And an
   office got page 2 of a volume that couldn't be supplied, which shows that it was scanned before.

### Tried, with nothing wrong
- Sixteen random runs of 50 requests, edits, cancellations and restarts, with blurs, shelves of 1 to
  3, and 1 to 3 scanners. Extracts were exact, no good page was scanned twice, and every volume went
  back. The limit held in the eight that had no urgent requests.
- Wrong values of `--shelf`, a restart with a smaller shelf, a volume that can't be supplied, one
  that never scans, and one that's wanted again on its way back.
- SIGKILL during a fetch or a scan, a second worker, programs that exit with 126 or 127, and stacks
  that hang or leave a process behind.
- Two requests of 10,000 pages across a kill (50 s in all), and an image of 300 MB.
- The years 0 and 9999, times that the clocks skip or repeat, and eight values of `TZ`.
- Odd file names and text, pipes and links in an office's folder, and an edited `extract.json`. If
  `work/` or an office's folder is a link out of the library, it's refused, and the log says so.

I didn't try a full disk, a power cut, a reset clock, or offices that are separate users.
