# Reviews

## 2027-01-07, at df5c744

Two bugs, both in what `GALLERY=likeliest` answers. Rows below are `gallery,file,title,checksum`, and a checksum such as `A` stands for 16 of that digit.

### Bug 1: a gone photograph, or one that's still listed, is "likeliest" ahead of the one that was just exported again

Publish these three listings in turn. The second withdraws a scan and renumbers the rest, and the third only exports them again.

1. `Scans,1.jpg,Anna,A`, `Scans,2.jpg,Ben,B`, `Scans,3.jpg,Cleo,C`
2. `Scans,1.jpg,Ben,B`, `Scans,2.jpg,Cleo,C`
3. `Scans,1.jpg,Ben,D`, `Scans,2.jpg,Cleo,E`

Then run `settle /scans/=likeliest`, and publish the third again.

- **Right:** Ben is first for D and Cleo for E, so both keep their addresses. Each had that very gallery, file and title in the publication before. This is the job that the ticket asked `likeliest` for, and SPEC.md says that an address never goes to a different photograph.
- **Seen:** Anna, who is gone, is first for D, and Ben for E. `publish` exits with 0. `/scans/anna/` redirects to Ben's picture, `/scans/ben/` redirects to Cleo's, and `/scans/cleo/` is 410. That's final. With 200 scans, 200 links led to the wrong picture, and just one `withdrawn:` line was printed.

Two more inputs show it:
- After the ticket's own seventh case, give s1, s2 and s3 new checksums, publish, answer `/scans/=likeliest` and publish. s3 should stay at `/scans/s3-2/`. That becomes 410, and s3 takes `/scans/s3/`, from the gone photograph that she had said it wasn't.
- List `Scans,roll1/01.jpg,Roll 1,1` up to `Scans,roll6/01.jpg,Roll 6,6`, and then change only roll 6's checksum. Roll 6 is the only photograph on hold, and should be first. `uncertain.csv` offers rolls 1 to 5, which are still listed unchanged, and leaves roll 6 out. `likeliest` merges it with roll 1, and `/scans/roll-6/` is 410.

README.md warns that the first candidate may tie. These count as a bug all the same, since no owner would call them ties, and the evidence in `uncertain.csv` doesn't say which candidate is gone, listed or on hold.

### Bug 2: a gallery's answer uses other questions than `uncertain.csv` shows, with no warning

1. Publish `Sea,1.jpg,Rock,A` and `Sea,2.jpg,Gull,B`.
2. Publish just `Sea,1.jpg,Gull,C`, and back up `ledger.json`.
3. Publish that row with the `former_name` `2.jpg`. `uncertain.csv` now lists `/sea/gull/` first.
4. Restore the backup, run `settle /sea/=likeliest`, and publish the last listing again.

- **Right:** C is Gull, "the candidate that `uncertain.csv` lists first", or else a command refuses the older ledger.
- **Seen:** both commands exit with 0, and C is Rock for good. `/sea/rock/` redirects to `/sea/gull-2/`, and `/sea/gull/` is 410.

It happens the other way round too. With 50,000 pictures, I stopped a `publish` by SIGTERM just after it saved the ledger. `uncertain.csv` had one question, but `/sea/=likeliest` answered two, and the next `publish` made the unseen answer final. NOTES.md says that the tables may be out of date then, but not that `settle` goes ahead.

### For the owner to decide

I saw each of these. They follow the rules as they're written, but can cost a link for good.

- **Real ties and shared candidates** (the open question in NOTES.md). Paris and Rome each have an undated `001.jpg`, and both are in Best too. Export them again, and `/paris/=likeliest /rome/=likeliest` makes them one photograph, and marks Rome's addresses gone. `settle` says nothing of it. I'd have it refuse.
- **A corrected clock loses to any undated namesake.** Export Jones's `001.jpg` again an hour later by its clock, and a gone, undated `001.jpg` from Scans comes first, with no tie. `likeliest` gives the wedding picture the scan's links.
- **Titles are no clue.** If two undated files swap numbers in an export, `likeliest` swaps their links, and a dry run afterwards only counts "2 redirects". An undated file that's edited and renamed loses its links unasked, though its gallery and title are the same.
- **An unseen frame** with a photograph's second and file name takes its links unasked, even under another title.
- **A gallery's answer replaces one by checksum** from an earlier command, and doesn't say so.
- **A gallery typed without its first slash** is read as a checksum. `35=new`, meant for `/35/`, answered a picture in another gallery whose checksum starts with 35.
- **Importing `/sea/rock/index.html` doesn't reserve `/sea/rock/`,** which then goes to another photograph. Most static sites serve both as one page.

### What else was tried

All of it ran through the built program, and showed no other bug.
- The ticket's cases and the examples.
- 10,000 publications in 400 random histories, with imports, dry runs and answers. The tables were checked for reused or forgotten addresses and for redirects in one step, and each gallery's answer against `uncertain.csv`.
- Twenty `settle`s and twenty `publish`es at once, a ledger cut short, linked files and folders, and `addresses.csv` piped back in. A ledger that's a link out of its folder is refused, and so is a table that's any link.
- Odd CSV, capture times, imported links and typed addresses, in several scripts.
- 50,000 pictures numbered alike in 100 galleries, 25,000 renamed galleries, and 100,000 pages, each under 2 s. Exporting 20,000 pictures that share one second again took 22 s, a case that README.md warns of.
