# Notes

## Open questions
- **Does the time that an extract takes count as learning about other requesters?** A page that's
  already scanned arrives at once, and busy scanners make others late. So an office can guess that
  somebody has asked for a page before, though not who. Hiding that would mean holding pages back,
  even urgent ones, so the worker doesn't.
- **How long may scans be kept?** The spec says that a good scan isn't repeated "for another open
  request". The worker keeps every good scan for good, so that this holds for later requests too.

## Rules that must always hold
1. A page that was scanned well is never scanned again.
2. An office gets only the pages that it asked for, in the order that it asked, and each page that
   it doesn't get is explained.
3. Nothing that an office receives says anything about another office.
4. One office's cancellation never takes away a page that another office needs.
5. An urgent request waits for routine work only until the end of a page.
6. A volume is on one scanner at a time, and goes back only when nobody needs it.
7. Stopping the worker, or a crash, loses no request and leaves no volume forgotten.
