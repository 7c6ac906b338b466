# Notes

## Open questions
- **Should an office get a stored page that couldn't be scanned for it now?** Say that one office
  has had pp. 3-4 of a volume, and another cites pp. 1-6 when the stacks can't supply it. The second
  gets pp. 3-4 and four gaps, where alone it would get six gaps. So it can tell for certain that
  somebody has asked for pp. 3-4, though not who. The same goes for a stored page that would now be
  blurred or unscannable. This falls short of rule 3. To hide it, the worker would have to fetch the
  volume for every request and withhold good scans, and it could only notice a damaged page by
  scanning it again, against rule 1. So it delivers what it has.
- **Does the time that an extract takes count as learning about other requesters?** A page that's
  already scanned arrives at once, and busy scanners make others late. So an office can guess that
  somebody has asked for a page before, though not who. Hiding that would mean holding pages back,
  even urgent ones, so the worker doesn't. And anyone who can list the machine's processes sees
  which volume and page are being scanned, so offices shouldn't have logins there.
- **How long may scans be kept?** The spec says that a good scan isn't repeated "for another open
  request". The worker keeps every good scan for good, so that this holds for later requests too.
- **How far are offices trusted?** Any of them may mark a request urgent, so the worker doesn't
  defend the order of the line. An office can put an early `received` in its own `extract.json`, and
  go ahead of every request of the same urgency. To stop that, turns would have to be kept in
  `work/`. Nor is there a limit on an office's open requests: 300 of 10,000 pages took 460 MB, and
  slowed the worker to about two pages a second.
- **May the scanner program leave a process running,** such as a shared ssh connection? For now that
  fails every scan, so good pages are scanned again. The alternative is to wait until the image's
  pipe closes, and leave such processes alive, though one might still be working the scanner.

## Rules that must always hold
1. A page that was scanned well is never scanned again.
2. An office gets only the pages that it asked for, in the order that it asked, and each page that
   it doesn't get is explained.
3. Nothing that an office receives says anything about another office.
4. One office's cancellation never takes away a page that another office needs.
5. An urgent request waits for routine work only until the end of a page, unless a scanner has
   failed on its volume.
6. A volume is on one scanner at a time, and goes back only when nobody needs it.
7. Stopping the worker, or a crash, loses no request and leaves no volume forgotten.
8. Failures make a gap only under the three conditions in README.md, so scanners that produce
   nothing make no gaps.
9. Work that keeps failing never starves work that can be done.

## Other rules
Requests
- Blank lines and lines that begin with `#` are skipped. So are files whose names begin with a dot or
  don't end in `.txt`. Titles match in any case.
- A request is refused whole if a line isn't a citation, as with an abbreviated range such as
  `145-48`. It's also refused beyond 10,000 pages, 1 MiB, or 500 bytes in a title.
- A title or a page that the catalog doesn't have is a gap, and not a refusal.
- A page that's cited twice is delivered twice.
- A request's age counts from when the worker first saw it. Those that it sees together, as after
  it's been stopped, go by the names of their offices and then their own.
- Any office may mark a request urgent.
- An edited request goes to the back of the line. A canceled one keeps what was delivered.
- Replacing an extract removes every file in its folder, but not a folder that the office has
  filled.
- A page that's listed in an extract isn't delivered again, even if the office removes its file or
  the catalog is corrected.
- A complete extract stays as it is while its request's text does. To retry its gaps, use a new name.

Sessions
- Urgent requests go first, and then the oldest. One urgent session doesn't interrupt another.
- A session is one forward pass through a volume. A request is in time for the pages that the
  session hasn't passed, and the rest wait for a later session.
- An urgent session scans only urgent pages.
- A page that's blurred three times in a row in one session is a gap for the requests that are open
  then. A later request gets a fresh try, as it does for any gap.
- Editing a request ends it and opens another, so the failures of pages that only it was waiting
  for are forgotten.
- A scanner that fails leaves the volume for `--retry`, even if that failure made a gap. Then it
  begins after the page that it failed on.
- If it goes on failing there, it stays away for as long as the earlier failures took, when that's
  over `--retry`. A new request for the volume cuts that back to `--retry`, and a restart ends it.
- A try that it makes before then, as README.md describes, starts that time again if it fails, but
  doesn't lengthen it. Of several volumes, it tries the most pressing.
- If it fails on a page again while others in the volume haven't been tried, those others go first
  when it comes back, even if that page is urgent. They do so for as long again as it stayed away.
- Otherwise, a scan or a trip that doesn't fail puts the volume's earlier pauses behind it.

Volumes
- A volume that nobody needs goes back once it has been unused for `--keep`, which is 10 minutes by
  default. After a restart it goes back at once, and one that's needed is fetched again.
- Routine trips start only while fewer than 8 trips are under way, and urgent ones while fewer
  than 16 are.
- A trip that fails is tried again after `--retry`.
- A trip that goes on failing gives way to all others, even if it's urgent, for as long as its
  earlier failures took. A new request for the volume cuts that back to `--retry`.

The library
- An office's file that can't be read or written is tried again a minute later, whatever `--retry` is.
- The log names offices and pages, so it's for the library's staff only.
- Files in `work/scans` may be deleted while the worker is stopped. They're scanned again if needed.
