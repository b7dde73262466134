# Reviews

## 2027-01-07, at df5c744

Two bugs, both in what `GALLERY=likeliest` answers. Rows below are `gallery,file,title,checksum`, and a checksum such as `A` stands for 16 of that digit.

### Bug 1: a gone photograph, or one that's still listed, is "likeliest" ahead of the one that was just exported again

Publish these three listings in turn. The second withdraws a scan and renumbers the rest, and the third only exports them again.

1. `Scans,1.jpg,Anna,A`, `Scans,2.jpg,Ben,B`, `Scans,3.jpg,Cleo,C`
2. `Scans,1.jpg,Ben,B`, `Scans,2.jpg,Cleo,C`
3. `Scans,1.jpg,Ben,D`, `Scans,2.jpg,Cleo,E`

Then run `settle /scans/=likeliest`, and publish the third again.

- **Right:** Ben is first for D and Cleo for E, so both keep their addresses. Each had that very gallery, file and title in the publication before. This is the job that the ticket asked `likeliest` for, and SPEC.md says that an address never goes to a different photograph.
- **Seen:** Anna, who is gone, is first for D, and Ben for E. `publish` exits with 0. `/scans/anna/` redirects to Ben's picture, `/scans/ben/` redirects to Cleo's, and `/scans/cleo/` is 410. That's final. With 200 scans, 200 links led to the wrong picture, and just one `withdrawn:` line was printed.

Two more inputs show it:
- After the ticket's own seventh case, give s1, s2 and s3 new checksums, publish, answer `/scans/=likeliest` and publish. s3 should stay at `/scans/s3-2/`. That becomes 410, and s3 takes `/scans/s3/`, from the gone photograph that she had said it wasn't.
- List `Scans,roll1/01.jpg,Roll 1,1` up to `Scans,roll6/01.jpg,Roll 6,6`, and then change only roll 6's checksum. Roll 6 is the only photograph on hold, and should be first. `uncertain.csv` offers rolls 1 to 5, which are still listed unchanged, and leaves roll 6 out. `likeliest` merges it with roll 1, and `/scans/roll-6/` is 410.

README.md warns that the first candidate may tie. These count as a bug all the same, since no owner would call them ties, and the evidence in `uncertain.csv` doesn't say which candidate is gone, listed or on hold.

### Bug 2: a gallery's answer uses other questions than `uncertain.csv` shows, with no warning

1. Publish `Sea,1.jpg,Rock,A` and `Sea,2.jpg,Gull,B`.
2. Publish just `Sea,1.jpg,Gull,C`, and back up `ledger.json`.
3. Publish that row with the `former_name` `2.jpg`. `uncertain.csv` now lists `/sea/gull/` first.
4. Restore the backup, run `settle /sea/=likeliest`, and publish the last listing again.

- **Right:** C is Gull, "the candidate that `uncertain.csv` lists first", or else a command refuses the older ledger.
- **Seen:** both commands exit with 0, and C is Rock for good. `/sea/rock/` redirects to `/sea/gull-2/`, and `/sea/gull/` is 410.

It happens the other way round too. With 50,000 pictures, I stopped a `publish` by SIGTERM just after it saved the ledger. `uncertain.csv` had one question, but `/sea/=likeliest` answered two, and the next `publish` made the unseen answer final. NOTES.md says that the tables may be out of date then, but not that `settle` goes ahead.

### For the owner to decide

I saw each of these. They follow the rules as they're written, but can cost a link for good.

- **Real ties and shared candidates** (the open question in NOTES.md). Paris and Rome each have an undated `001.jpg`, and both are in Best too. Export them again, and `/paris/=likeliest /rome/=likeliest` makes them one photograph, and marks Rome's addresses gone. `settle` says nothing of it. I'd have it refuse.
- **A corrected clock loses to any undated namesake.** Export Jones's `001.jpg` again an hour later by its clock, and a gone, undated `001.jpg` from Scans comes first, with no tie. `likeliest` gives the wedding picture the scan's links.
- **Titles are no clue.** If two undated files swap numbers in an export, `likeliest` swaps their links, and a dry run afterwards only counts "2 redirects". An undated file that's edited and renamed loses its links unasked, though its gallery and title are the same.
- **An unseen frame** with a photograph's second and file name takes its links unasked, even under another title.
- **A gallery's answer replaces one by checksum** from an earlier command, and doesn't say so.
- **A gallery typed without its first slash** is read as a checksum. `35=new`, meant for `/35/`, answered a picture in another gallery whose checksum starts with 35.
- **Importing `/sea/rock/index.html` doesn't reserve `/sea/rock/`,** which then goes to another photograph. Most static sites serve both as one page.

### What else was tried

All of it ran through the built program, and showed no other bug.
- The ticket's cases and the examples.
- 10,000 publications in 400 random histories, with imports, dry runs and answers. The tables were checked for reused or forgotten addresses and for redirects in one step, and each gallery's answer against `uncertain.csv`.
- Twenty `settle`s and twenty `publish`es at once, a ledger cut short, linked files and folders, and `addresses.csv` piped back in. A ledger that's a link out of its folder is refused, and so is a table that's any link.
- Odd CSV, capture times, imported links and typed addresses, in several scripts.
- 50,000 pictures numbered alike in 100 galleries, 25,000 renamed galleries, and 100,000 pages, each under 2 s. Exporting 20,000 pictures that share one second again took 22 s, a case that README.md warns of.

## 2027-01-07, a second review, at 17d0371

Three more bugs. The code hasn't changed since the review above, so bugs 1 and 2 are still open. Rows are written as above, and anything else is given in words.

### Bug 3: filling in `former_name` makes `likeliest` pick another gallery's photograph

1. Publish `Paris,001.jpg,Louvre,A` and `Rome,001.jpg,Forum,B`.
2. Export both again under better names, and publish `Paris,paris-001.jpg,Louvre,C` and `Rome,rome-001.jpg,Forum,D`, each with the `former_name` `001.jpg`.
3. Run `settle /paris/=likeliest /rome/=likeliest`, and publish the second listing again.

- **Right:** Forum is first for D, and stays at `/rome/forum/`. It's the only photograph that was ever `001.jpg` in Rome. If the files aren't renamed, the program does put it first, for the `same name in the same gallery`.
- **Seen:** Louvre is first for both, and all four rows of `uncertain.csv` have the same evidence. `publish` exits with 0. The Forum is now an export of the Louvre, at `/rome/forum-2/`, and `/rome/forum/` is 410 for good.

This isn't bug 1, since both candidates are on hold. Nor is it one of the real ties above, since the two never shared a gallery.

### Bug 4: a retired gallery is redirected, unasked, to a new one that shares only a title card

Every client's gallery has one picture of its own, and the same card, as in `Smith,card.jpg,Thank you,F`.

1. Publish `Smith,1.jpg,Vows,A`, `Brown,2.jpg,Cake,B` and `Green,3.jpg,Rings,C`, each with the card.
2. Publish without Smith. `/smith/` is 503, and its question is a tie between Brown and Green. Don't answer it.
3. Add `Jones,4.jpg,Dance,D` with the card, and publish.

- **Right:** `/smith/` stays on hold. Jones shows just what Brown and Green show of it, and SPEC.md says that an ambiguous match is never guessed.
- **Seen:** the question disappears, `publish` exits with 0, and `redirects.csv` has `/smith/,301,/jones/`. So the Smiths' link opens another client's wedding.

If step 2 is skipped, there's never a question, and a dry run only counts "2 redirects". The count in README.md does give this answer, but no owner would want it. `settle /smith/=gone` mends the table, if she notices.

### Bug 5: two exports of one photograph take each other's links

Both rows are taken at `2019-06-01 10:00:00`.

1. Publish `Sea,1.jpg,Dawn,A`.
2. Add `Sea,bw/1.jpg,Dawn in mono,B`, and publish. Answer its question with `/sea/dawn/`, and publish again.
3. Rename Sea to Coast, and publish.

- **Right:** `/sea/dawn-in-mono/` leads to `/coast/dawn-in-mono/`, which shows the very same file.
- **Seen:** it leads to `/coast/dawn/`, the colour picture.

If both are titled Dawn, swapping the two rows swaps the pictures at `/sea/dawn/` and `/sea/dawn-2/`. NOTES.md says that a picture "keeps its number".

### More for the owner to decide

I saw each of these too. The first four can cost a photograph its links for good.

- **A frame that was asked about takes the links once it's exported again.** Two frames share Rock's second, and she answers `new` for the one with Rock's file name. Before the next `publish`, she drops the other and exports this one again. It becomes Rock, unasked.
- **A photograph that's away while its clock is corrected comes back as new,** with the same gallery, file and title. That's so even if it was asked about, and only left out of one listing while she made up her mind.
- **An undated scan that's replaced a gallery at a time is lost.** It's in Scans and Best. Rename Scans and export that copy again, and update Best in the next publication. Neither asks, and `/scans/` and both of the scan's old links are 410.
- **Some wrong ledgers pass the check against the tables.** One from a second computer, which gave `/sea/dawn/` to another picture, is accepted though `addresses.csv` has the first picture's checksum there. A backup from before a question was asked lets that picture be matched unasked. And if `addresses.csv` is cut short in its last row, an older ledger gives its addresses out again.
- **A gallery that's renamed in two steps leads to the wrong place.** Take Iceland's 200 pictures down, with one staying in Best, and then publish all 200 as North. `/iceland/` keeps leading to `/best/`.
- **Renaming "All work" can capture another gallery's link.** Rename it to Archive, and Iceland to North in the same publication, with one picture dropped from North. `/iceland/` leads to `/archive/`, unasked.
- **A renamed gallery's link dies when its pictures have all been replaced.** Latest becomes Recent, which stays live, but `/latest/` is later 410. The summary never names a gallery that's marked gone or given a successor.
- **A question or a `withdrawn:` line can use an address that was given up long ago.** After Rock was mistitled Gull for one publication, withdrawing it prints `withdrawn: /sea/gull-2/`, and not `/sea/rock/`.
- **A target that was only imported is accepted,** though NOTES.md says that it "isn't a target". With `/first-light/` imported for a picture, `/b.html,/first-light/` waits for a gallery that no listing may have, and is 410. It does print `waiting:`.
- **A former name without its extension may be cut.** `St.Ives` isn't taken for `St.Ives.jpg`, so that undated picture is new.

### What else was tried

All of it ran through the built program, and showed no other bug.
- 11,800 publications in 600 random histories with true answers, most of them begun by one of five earlier versions and carried on by this one. Addresses and redirects were checked against what the photographer really did. Each of this version's runs was compared with its dry run, and with the rows shuffled. Four histories lost a link, each to a clock that was corrected while the photograph was away.
- Nearly every assigned Unicode character in a gallery, a file and a title, with the resulting addresses imported into a new ledger.
- A listing cut short at every byte and then published whole, a ledger with each line dropped, doubled or changed, a save that runs out of room, and a table saved with a BOM and CR LF.
- Forty rearrangements of 20,000 photographs, ending in over a million redirects, took 2 s for the last. Having each in 15 galleries took 3 s. One card in 2,000 galleries took 4 s once they were renamed, but made the ledger 262 MB, where it's 22 MB without the card.
