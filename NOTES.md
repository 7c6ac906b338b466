# Notes

## Rules that must always hold
1. A page that was scanned well is never scanned again, and never withheld from a request that
   cites it, unless that request's time came first.
2. An office gets only the pages that it asked for, in the order that it asked, and each page that
   it doesn't get is explained.
3. An extract never says who else has asked for anything. It holds only the office's own citations,
   each with its page or a reason that's about the page or the volume.
4. One request's cancellation, or its time, never takes a page from another that still needs it.
5. No request is cut short before its time. When that comes, it gets each of its pages that has
   been scanned. Until then, waiting for a place makes no gap, and failures make one only as
   "Failing scans" says, so scanners that produce nothing make none.
6. An urgent request waits for routine or due work only until the end of a page. Only a scanner that
   has itself failed on a volume may put other work before that volume's urgent pages.
7. Work that keeps failing, by any mix of jams, hangs and blurs, never starves a page that a working
   scanner could do, even if the failing work is urgent or due.
8. A volume is on one scanner at a time, and goes back only when nobody needs it. The limit sends it
   back early only to make room for one that's waiting.
9. A due volume never waits for a place while routine work holds them all.
10. A volume is ordered beyond `--shelf` only to keep rule 6, 7 or 9, and a routine one only when
    every place is stuck.
11. Stopping the worker, or a crash, loses no request and leaves no volume forgotten.

## Other rules
Requests
- Blank lines are skipped. So are files whose names begin with a dot or don't end in `.txt`. Titles
  match in any case. A line ends at a line feed, a carriage return, or the two together.
- A request is refused if it cites no pages, or has an abbreviated range such as `145-48`. It's also
  refused beyond 10,000 pages, 1 MiB, or 500 bytes in a title.
- A line is refused for having several citations if the catalog lacks its title, and that title has
  a comma and then `p.` or `pp.`, in any case or spacing. So `Acts, pp. 1-3; Bills, p. 4` is
  refused, as is `Smith, P. J., Memoirs, p. 4`, but `Acts p. 1; Bills, p. 4` is one unknown title.
- A request that was accepted isn't refused at a restart for its titles or its time.
- A page that's cited twice is delivered twice.
- A request's age counts from when the worker first saw it. Those that it sees together, as after
  it's been stopped, go by the names of their offices and then their own.
- A request is new, for its age and for refusals, if it's edited, if it's put back after it was
  canceled, or if its `extract.json` is lost while the worker is stopped.

Extracts
- A canceled request keeps what was delivered, and a complete extract stays as it is while its
  request's text does.
- Replacing an extract removes every file in its folder, but not a folder that the office has
  filled.
- A page that's listed in an extract isn't delivered again, even if the office removes its file or
  the catalog is corrected.
- A gap from a scanner or the stacks goes to every request that's waiting for the page then. It
  stays even if the page is scanned for a later request.
- An office's file that can't be read or written is tried again after a minute.
- The log names offices and pages, so it's for the library's staff only.

Times
- A time has just the digits of `2027-03-02 14:00` or `… 14:00:30`, on a 24-hour clock, with one
  space between its parts. Another form, or a second time, is refused. A line that reads as a
  citation is one, even if it begins with `needed by`.
- A time that the clocks show twice is the first.
- Nothing more is started for a request whose time has come. A page whose scan is under way then is
  a gap, but is still finished and stored.
- Times follow the machine's clock, even if it's reset. An accepted request's time is read again at
  a restart, in the zone that the machine has then.
- If `TZ` names a zone that the machine lacks, requests with a time wait, and the log says why.

Sessions
- Due requests for the same time go by age. Trips and deliveries go in the same order as scans.
- A session is one forward pass through a volume. A request is in time for the pages that the
  session hasn't passed, and the rest wait for a later session.
- An urgent session scans only urgent pages, and a due one only those that are due at its own time.
- Urgent work interrupts any session but an urgent one. Due work interrupts a routine session, or
  one for a later time. Neither does if a free scanner can take the page.
- Blurs count only within one session. Pressing work interrupts a redo, and then goes first, unless
  it's a page that this scanner has itself failed on.

Failing scans
- A page becomes a gap when a scanner fails on it for at least the third time, if that scanner has
  scanned another page well since the first, and another has failed on it too or there's no other.
  A page's failures are forgotten at a restart, and once no request waits for it, as when its only
  request is edited.
- A scanner that fails *pauses* on that volume, even if the failure made a gap, and then begins
  after the page that it failed on. The pause is as long as its earlier failures there took, and at
  least `--retry`. A blur and its redos are one try, so their time counts if the last one fails.
- A new request for the volume cuts a pause back to `--retry`, and a restart ends it. The scanner
  puts its pauses on a volume behind it when it *settles* a page there, by scanning it well, finding
  it unscannable or blurring it a third time.
- When every scanner is staying away from a wanted volume, one with nothing else to do tries it
  early, once it has been away for `--retry`. The free scanner that has been away longest goes
  first, and tries the most pressing such volume. A failure starts its pause again, but doesn't
  lengthen it.
- If a scanner fails on a page again while others in the volume haven't been tried, those get a
  *head start*. They go first when it comes back, even if that page is urgent, for as long again as
  its pause. Settling one of them doesn't end that.
- A head start doesn't run out until the scanner has tried one of those pages, or has settled some
  other page that it began after its pause, or sees that nobody wants them. Once its time has
  passed, its pages go before older ones that are no more pressing.

Trips
- Routine and due trips start only while fewer than 8 trips are under way, and urgent ones while
  fewer than 16 are. A return that makes room for an urgent volume is urgent.
- A trip that goes on failing gives way to all others, even if it's urgent, for as long as its
  earlier failures took. A new request for the volume cuts that back to `--retry`, and a trip that
  doesn't fail ends it.
- After a restart or a failed trip, a volume is fetched again if it's needed, and otherwise goes
  back without waiting for `--keep`.

The shelf
- A volume takes one place from when it's ordered until the stacks say that it's back, or that they
  can't supply it, even across a failed trip or a restart.
- To make room, the longest unused volume goes first, and no more go than it takes. One that was
  never scanned counts from its arrival. A return that's under way counts as making room, unless its
  volume is stuck.
- A volume is *stuck* once three trips for it have failed in a row. A needed one is also stuck once
  every scanner has failed on it, and three scans of it have failed since it came, or since one of
  its pages was last scanned well or found unscannable. A restart forgets those counts. When every
  volume that has a place is stuck, one more is fetched.
- An urgent or a due volume goes over the limit if it would be fetched but for the volumes that only
  less pressing kinds of request need. It still waits if sending back those that nobody needs will
  make room for every waiting volume of its own kind or a more pressing one.
- Urgent volumes that are waiting count ahead of a due one. If it may go over the limit even so,
  they stop waiting for returns, and are fetched first.
