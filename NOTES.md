# Notes

## Open questions
- **Can one link reach several carriers?** The spec doesn't say. Here a link serves exactly one.
- **Is a receipt that arrives twice worse than one that's late?** Here it's worse for a while, since
  it looks like a second payment. A receipt that may have arrived waits longer than a code does, but
  in the end it starts afresh too.
- **Can a gateway crash and forget its work?** Here it can't. It can only lose its links, or be cut
  off from the other gateways.

## Rules that must always hold
1. A phone shows only whole texts, exactly as they were written. Parts from different attempts never
   combine.
2. All parts of one attempt use the same link.
3. No link sends faster than its rate, even when it repeats a part.
4. No part of a code is sent once the code has expired.
5. Work moves only to a link that serves the recipient's carrier.
6. No text vanishes. Each one is confirmed, expires, or is reported as stuck.
7. A text that reached a phone twice is always reported as one that may have.
