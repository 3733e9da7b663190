# Notes

## Open questions
- The spec says that a huge message mustn't stall the service, but not what its reader gets. Here a
  message that's too large is refused whole, and not cut short, so the service has to offer it some
  other way. One that's only too deep is flattened and still shown.
- "For each image" is taken to mean each `<img>`. Background images are removed and reported, and
  the service isn't asked about them.

## Rules that must always hold
1. Opening a message, or clicking in it, never runs the sender's script.
2. Opening a message loads nothing but the addresses that the service approved.
3. A message stays in its own box: it can't cover the mail page's controls or close the page's tags.
4. An honest message keeps its words, safe links and tables, even if its tags were never closed.
5. No message stalls the service, however huge or deeply nested it is.
6. Only what the allowlist permits comes out, and the report says what didn't, and why.
