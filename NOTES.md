# Notes

## Open questions
- **What does the gallery listing look like?** The spec doesn't say. It's read as a CSV that already holds each picture's checksum and capture details, and no picture is opened.
- **Which web server reads the redirect table?** The spec names none, so the table is a plain CSV of address, HTTP status and target.
- **What about addresses from before the first run?** They aren't imported. Only the addresses that this command assigned are remembered.
- **Does a publication wait for its uncertain matches?** Only the part in doubt does. An uncertain picture gets no address until it's settled, and the links that depend on the answer are on hold meanwhile.

## Rules that must always hold
1. An address once used for a photograph is never given to a different one.
2. Every redirect reaches a live page in one step, and a photograph's redirect reaches that same photograph.
3. No published address is forgotten: it's live, redirected, marked gone or on hold.
4. A withdrawn photograph is marked gone, and one that's still shown never is.
5. An ambiguous match is never guessed, whether of a picture or of a gallery.
6. An address is on record before it's handed out, whatever crashes.
