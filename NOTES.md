# Notes

## Rules that must always hold
1. An address that was used or imported for a photograph never shows or leads to a different one.
2. No published or imported address is forgotten: it's live, gone, on hold, or one step from a live page.
3. While the file that an address last showed has a page, that address redirects to no other file.
4. No gallery's address is a photograph's, and two addresses that differ only by a last slash never have different owners.
5. A withdrawn photograph is marked gone, and one that's still shown never is. Nor is a vanished gallery marked gone unasked while a photograph on its record is shown anywhere.
6. Every listed picture has a page or a question, and a link is on hold only while there's a question to settle.
7. An ambiguous match is never guessed:
   - A picture that was asked about is matched only by an answer or its former name.
   - No picture is taken unasked for new while a photograph that has had its second has no page.
   - The count never gives a successor that an open question could change.
   - `likeliest` never picks between tied candidates, or gives one photograph to two pictures that one publication asked about.
8. An answer for a gallery only answers pictures that were listed in it, and only while uncertain.csv has just the ledger's picture questions and first candidates.
9. An address is on record before it's handed out, whatever crashes, and a ledger that's older than its tables hands out none.
10. A refused `import` or `settle` changes nothing.

## Other rules

### Listings
- A listing is refused if two galleries in it would share an address, if two columns have one name, even one that's ignored, or if one checksum has two capture times or cameras. One with a header and no rows withdraws everything.
- File names are compared without folder, extension or case. A camera or a fraction of a second that only one side has is ignored. Filling one in isn't a change of capture details, so the barer details aren't remembered.

### Addresses
- An address is /gallery/ or /gallery/picture/, in lower case and without Latin accents. Other scripts are kept, and the tables don't percent-encode them. Each name is cut at 120 bytes. Galleries don't nest.
- A picture whose address is taken gets -2, -3 and so on, and keeps its number. If it moves up to an address that another export has given up, the number that it leaves goes on leading to it.
- An export counts as having the same gallery and title if they still give its address, with or without a number. So one that's retitled from Dawn 2 to Dawn still keeps other exports from /sea/dawn-2/.
- Of the pages that an old link may lead to, it takes the one in the same gallery, or else in that gallery's successor, or else the first in the listing.
- A withdrawn photograph that returns gets its addresses back. While its return is only a question, it stays gone.

### Pictures
- A former name confirms a match even if it was there when the question was asked.
- A shared name alone raises no question about a photograph that's still listed, unless there are no capture details to compare and it's a former name or in one of that photograph's galleries. Nor does a shared file name about one that was already gone and has only been dated to other seconds.
- A picture with the capture details of a photograph that's still listed is new, unless they share a name too. Then it's asked about, even if both are first listed together. One that only has its earlier details is new, whatever its name. Two that are first listed together with no capture details to compare are two photographs, whatever their names.
- A picture that lacks its fraction of a second or its camera is asked about, and not matched, if it could as well be another new picture in the same listing.
- A photograph was last shown under the file names of all its rows in the last publication that gave it a page, which for one that's still listed is this one. If only an earlier version has shown it, it counts as last shown under no name.
- A question shows its five likeliest candidates, but every tie counts for `likeliest`, and any photograph's address is accepted as the answer.

### Answers
- An answer about a picture can be changed until it's published. An unanswered picture that has left the listing can't be settled until it's back.
- `GALLERY=new` and `GALLERY=likeliest` count a picture once, however many rows it has there.
- They read uncertain.csv like a listing, and only its `question` and `candidate` columns. Rows about galleries don't matter, nor do a picture's rows after its first. That one may name the candidate by any address that `publish` gave it. A file that isn't such a CSV counts as missing.
- A ledger from an earlier version needs another `publish` before those two forms only if it has an open question about a picture, or an answer that hasn't been used. If that version had `GALLERY=new`, only `likeliest` needs one.
- `settle` can override any vanished gallery's successor. The answer is forgotten if the gallery returns.

### Galleries
- A gallery is known by its address, so an old gallery's name can be used again, and the photographs that it had before then count as having left it.
- One of a gallery's last pictures stays so while it's on hold, even if the gallery's name is used again meanwhile. A withdrawn photograph has left, and counts if it's shown again.
- A vanished gallery's photographs in doubt, last or earlier, could change the choice if all of them moving to any one gallery would. That includes giving another gallery more of the last pictures. They also could if the leader's count is only above the last pictures with no page by copies that it had already and that are in doubt.

### Imports
- In an imported address, `http://` and `https://` may be in any case. An escape that isn't part of a non-ASCII character's UTF-8, like `%20` or `%E9`, is kept. Spaces and control characters include Unicode's, and those that come from decoding.
- A target's host and escapes are read as an address's are, but it needs its last slash. A gallery's has to be one that `publish` could give, so `/Sea/` is refused. So is an address that was only imported, unless it has a gallery's form.
- Two targets are the same if they name one photograph, by any of its published checksums or addresses.
- Mending `/a` also mends `/a/` if both were imported, even when the file only names one of them.
- An address that was imported for a gallery isn't a gallery's address. So with `/albums/` imported for `/sea/`, `/albums/42.html` leads to its photograph's first page, and not to the one in Sea.
- An imported number, like `/sea/dawn-5` with or without its last slash, comes after the numbers that `publish` gave the photograph, and before a new one. A numbered picture moves to its plain address if that's mended to be its own.
- A gallery takes an imported address when it first has a page. It's refused one that was imported for a picture as soon as it's listed.

### The folder
- A table is in its usual form if it's UTF-8 CSV with its usual header and that many cells in every row. Only its columns of addresses are compared with the ledger, and only the cells there that look like /gallery/ or /gallery/picture/, or in `from` like an imported address. A table that can't be opened stops `publish` and `import`.
- A ledger is also older than its tables if it has only imported an address that they have as a page or a destination, or if an address that they redirect is waiting or was imported as gone.
- Runs in one folder take turns. If `publish` is cut short, the tables may be out of date until it's run again.
