# Notes

## Rules that must always hold
1. A page that was scanned well is never scanned again, and never withheld from a request that
   cites it, unless that request's time came first.
2. An office gets only the pages that it asked for, in the order that it asked, and each page that
   it doesn't get is explained.
3. An extract never says who else has asked for anything. It holds only the office's own citations,
   each with its page or a reason that's about the page or the volume. It needn't hide that a page
   was scanned before.
4. One office's cancellation never takes away a page that another office needs.
5. An urgent request waits for routine or due work only until the end of a page. Only a scanner that
   has itself failed on a volume may put other work before that volume's urgent pages.
6. A volume is on one scanner at a time, and goes back only when nobody needs it.
7. Stopping the worker, or a crash, loses no request and leaves no volume forgotten.
8. Failures make a gap only under the three conditions in README.md, so scanners that produce
   nothing make no gaps until a request's time comes.
9. Work that keeps failing, by any mix of jams, hangs and blurs, never starves a page that a working
   scanner could do, even if the failing work is urgent or due.
10. No request is cut short before its time. When that comes, it gets each of its pages that has
    been scanned, in order, and a reason for every other.
11. One request's time never takes a page from another that's still waiting, or tells an office who
    else has asked.
12. Without `--shelf`, no volume waits for a place. With it, a volume is ordered beyond the limit
    only to keep rule 5, 9 or 15, and a routine one only when every place is stuck.
13. The limit sends a volume back early only to make room for one that's waiting.
14. Waiting for a place makes no gap, unless the request's time comes.
15. A due volume never waits for a place while routine work holds them all.

## Other rules
Requests
- Blank lines and lines that begin with `#` are skipped, even if the catalog has such a title. So
  are files whose names begin with a dot or don't end in `.txt`. Titles match in any case.
- A request is refused whole if a line isn't a citation, as with an abbreviated range such as
  `145-48`. It's also refused beyond 10,000 pages, 1 MiB, or 500 bytes in a title.
- A line ends at a line feed, a carriage return, or a carriage return and then a line feed.
- A title or a page that the catalog doesn't have is a gap, and not a refusal, unless the title
  looks like several citations, as README.md describes. A request that was already accepted isn't
  refused for that at a restart, even if the catalog has lost the title.
- A page that's cited twice is delivered twice.
- A request's age counts from when the worker first saw it. Those that it sees together, as after
  it's been stopped, go by the names of their offices and then their own.
- Offices are trusted with their place in the line, and with how many requests they make. Any of
  them may mark a request urgent.
- When an entry arrives doesn't count as learning about another office, so nothing is held back. A
  stored page is delivered even if it couldn't be scanned now.
- An edited request goes to the back of the line. A canceled one keeps what was delivered.
- Replacing an extract removes every file in its folder, but not a folder that the office has
  filled.
- A page that's listed in an extract isn't delivered again, even if the office removes its file or
  the catalog is corrected.
- A complete extract stays as it is while its request's text does. To retry its gaps, use a new
  name.

Times
- A request may have one line such as `needed by 2027-03-02 14:00` or `… 14:00:30`, in the machine's
  local time. Its parts have just those digits, and one space between them. A line that's a citation
  stays one.
- A request is refused whole for a time in another form, one that doesn't exist, a second one, or
  one that has come when the worker first sees it. A time that the clocks show twice is the first.
- A request that's put back after it was canceled, or whose `extract.json` is lost while the worker
  is stopped, is new. So it's refused if its time has come.
- When its time comes, a request's unscanned pages become gaps, and nothing more is started for it.
  That includes a page whose scan is under way, which is still finished and stored.
- A gap that a request already has keeps its reason, even if the page has since been scanned for a
  later request.
- A restart forgets the gaps that scanners and stacks gave, unless they're in the extract already.
  If the request's time has come by then, those pages are said not to have been scanned in time.
- Times follow the machine's clock, even if it's reset. An accepted request's time is read again at
  a restart, in the zone that the machine has then.
- If `TZ` names a zone that the machine lacks, requests with a time wait, and the log says why.

Sessions
- Urgent requests go first, oldest first. Due ones follow, by time and then by age, and then routine
  ones by age. A request that isn't urgent is due once its time is within `--lead`. Trips and
  deliveries go in that order too.
- Urgent work interrupts any session but an urgent one. Due work interrupts a routine session, or
  one for a later time. Neither does if a free scanner can take the page.
- A scanner that's redoing a blurred page finishes with it before it goes back to an urgent or a due
  page that it has itself failed on. Other pressing work still interrupts it, and then goes first.
- A session is one forward pass through a volume. A request is in time for the pages that the
  session hasn't passed, and the rest wait for a later session.
- An urgent session scans only urgent pages, and a due one only those that are due at its own time.
- A page that's blurred three times in a row in one session is a gap for the requests that are open
  then. A later request gets a fresh try, as it does for any gap.
- Editing a request ends it and opens another, so the failures of pages that only it was waiting
  for are forgotten.
- A scanner that fails leaves the volume for `--retry`, even if that failure made a gap. Then it
  begins after the page that it failed on.
- If it goes on failing there, it stays away for as long as the earlier failures took, when that's
  over `--retry`. A new request for the volume cuts that back to `--retry`, and a restart ends it.
- A try that it makes before then, as README.md describes, starts that time again if it fails, but
  doesn't lengthen it. Of several volumes, it tries the most pressing.
- If it fails on a page again while others in the volume haven't been tried, those others go first
  when it comes back, even if that page is urgent. They do so for as long again as it stayed away.
- That head start doesn't run out until the scanner has tried one of those pages, or has *settled*
  some other page that it began after its pause, or sees that nobody wants them. A page is settled
  by a good scan, by being found unscannable, or by its third blur. Once the head start's time has
  passed, its pages go before older ones that are no more pressing.
- Apart from that head start, a page that it settles puts the scanner's pauses on that volume behind
  it. A trip that doesn't fail does the same for the volume's trips.
- A blur and its redos are one try. If the last of them fails, the failure took all of their time.

Volumes
- A volume that nobody needs goes back once it has been unused for `--keep`, which is 10 minutes by
  default. After a restart it goes back at once, and one that's needed is fetched again.
- Routine and due trips start only while fewer than 8 trips are under way, and urgent ones while
  fewer than 16 are.
- A trip that fails is tried again after `--retry`.
- A trip that goes on failing gives way to all others, even if it's urgent, for as long as its
  earlier failures took. A new request for the volume cuts that back to `--retry`.

The shelf
- A volume takes a place from when it's ordered until the stacks say that it's back, or that they
  can't supply it. It keeps its place after a failed trip or a restart, and takes no second one.
- While `--shelf` or more places are taken, a wanted volume that has none waits, except as below.
  Waiting volumes are fetched in the order of trips.
- While volumes wait, those that nobody needs go back without waiting for `--keep`, longest unused
  first, and no more than it takes to make room. One that was never scanned counts from its arrival.
- A return that's under way counts as making room, unless its volume is stuck. One that has failed
  doesn't, so another volume goes too. A return that makes room for an urgent volume is urgent.
- A volume is *stuck* once three trips for it have failed in a row. A needed one is also stuck once
  every scanner has failed on it, and three scans of it have failed since it came, or since one of
  its pages was last scanned well or found unscannable. A restart forgets those counts.
- When every volume that takes a place is stuck, one more is fetched.
- An urgent volume goes over the limit if it would be fetched were it not for the volumes that only
  routine or due requests need. It still waits if sending back those that nobody needs will make
  room for every urgent volume.
- A due volume goes over the limit if it would be fetched were it not for the volumes that only
  routine requests need. It waits for places that urgent or due work holds, whatever their times. It
  also waits if sending back those that nobody needs will make room for every urgent and due volume.
- Urgent volumes that are waiting count ahead of a due one. If it may go over the limit even so,
  they stop waiting for returns, and are fetched first.

The library
- An office's file that can't be read or written is tried again after a minute, and not `--retry`.
- The log names offices and pages, so it's for the library's staff only.
- Scans are kept until staff delete them from `work/scans`, which they may do while the worker is
  stopped. Those pages are scanned again if needed.
- The scanner program may not leave a process running.
