# Portfolio Links That Last

When a photographer renames, divides or retires a gallery, the links that her clients saved stop working. `portfolio-links` keeps them working. She runs it on a listing of her pictures before each publication. It remembers every address that a photograph has had, and tells her where to put each picture and where to send each old link. When it can't tell whether a file is a photograph that it has seen before, it asks her.

Build it with `stet release -o out/portfolio-links`, and put the `out` folder on your PATH.

## Example

She starts in an empty folder. `init` makes the *ledger*, which is the program's memory, and `publish` reads her first listing. A checksum identifies a file, and `taken` is when the camera took it.

```sh
portfolio-links init
cat > listing.csv <<END
gallery,file,title,checksum,taken
Iceland,IMG_1.jpg,Harbour at Dawn,9f86d081884c7d65,2019-06-01 04:10:07
Iceland,IMG_2.jpg,Black Sand,60303ae22b998861,2019-06-02 15:30:41
Iceland,IMG_3.jpg,Puffins,fd61a03af4f77d87,2019-06-03 11:02:19
END
portfolio-links publish listing.csv
```

```text
3 picture pages, 0 redirects, 0 gone, 0 on hold, 0 questions to settle
```

Years later she renames the gallery, withdraws Puffins, and edits Black Sand and saves it as `beach.jpg`. This time `publish` exits with 1, which means that it has questions, so she reads them.

```sh
cat > listing.csv <<END
gallery,file,title,checksum,taken
Far North,IMG_1.jpg,Harbour at Dawn,9f86d081884c7d65,2019-06-01 04:10:07
Far North,beach.jpg,Black Sand,a4e624d686e03ed2,2019-06-02 15:30:41
END
portfolio-links publish listing.csv || cat links/uncertain.csv
```

```text
withdrawn: /iceland/puffins/
1 picture page, 1 redirect, 1 gone, 2 on hold, 2 questions to settle
question,about,candidate,evidence
"a4e624d686e03ed2","beach.jpg in Far North (line 3)","/iceland/black-sand/","same capture details and another name"
"/iceland/","vanished gallery","/far-north/","took 1 of its pictures"
"/iceland/","vanished gallery","","settle the pictures first: 1 of its own still uncertain"
```

The first row asks whether `beach.jpg` is the photograph that was at `/iceland/black-sand/`. It was taken in the same second, but it has another checksum and another name, so it could also be the next frame of a burst. She knows that it's her edit of Black Sand, so she answers with the start of its checksum and that address. For another photograph, she'd write `a4e6=new`.

The other rows ask where `/iceland/` should lead. She needn't answer them, since her first answer shows that both of its remaining pictures went to Far North.

```sh
portfolio-links settle a4e6=/iceland/black-sand/
portfolio-links publish listing.csv
```

```text
Recorded. Run publish again to update the tables.
2 picture pages, 3 redirects, 1 gone, 0 on hold, 0 questions to settle
```

Nothing is left to settle, and the other two tables are ready. She builds her site from `addresses.csv`, with each picture and gallery at the address that it gives.

```sh
cat links/addresses.csv
```

```text
address,gallery_address,gallery,file,title,checksum
/far-north/harbour-at-dawn/,/far-north/,Far North,IMG_1.jpg,Harbour at Dawn,9f86d081884c7d65
/far-north/black-sand/,/far-north/,Far North,beach.jpg,Black Sand,a4e624d686e03ed2
```

She turns `redirects.csv` into her web server's rules, one for each old address. The status 301 sends a visitor to the new page, and 410 says that it's gone. While a question is open, the links that depend on it are *on hold*, with the status 503.

```sh
cat links/redirects.csv
```

```text
from,status,to
/iceland/,301,/far-north/
/iceland/black-sand/,301,/far-north/black-sand/
/iceland/harbour-at-dawn/,301,/far-north/harbour-at-dawn/
/iceland/puffins/,410,
```

Last, she **backs up `links/ledger.json`**, as she should after every publication and import. The tables can be made again, but the ledger can't.

## What's proved, and what's only tested

A *picture* is one exported file, and a *photograph* is all the pictures that the ledger records as the same. These rules are proved for any ledger and any listing:

- An address that was used for a photograph is never given to a different one.
- No address is forgotten. Each is live, gone, on hold, or one step from a live page, and a photograph's link only leads to that photograph.
- A photograph's old address is gone exactly when the photograph has no page and isn't on hold.
- Every row of the listing gets a page or a question. A new file is only taken unasked for an earlier photograph if they share capture details and a name, and those details fit no other photograph or unanswered new file.
- An address is saved in the ledger before it's written to `addresses.csv`, and a refused `settle` or `import` saves nothing.

Reading and writing the files is only tested. So are the spelling of addresses, when two names or times count as the same, the order of a question's candidates, and surviving a power cut. **The proofs take every answer as true.** A wrong answer sends a photograph's links to the wrong picture, and is final once it's published.

The rest of this page is the fine print. [Limits](#limits) says how a link can still be lost, and [the last section](#the-proofs-and-tests-in-detail) has the other proofs.

## Commands and files

| Command | |
|-|-|
| `init` | Starts a ledger in `links/`, unless there's a ledger or a table there already. |
| `publish LISTING` | Updates the ledger and writes the three tables. An uncertain picture is left out of `addresses.csv` until it's settled. |
| `settle QUESTION=ANSWER...` | Records all of the answers for the next `publish`, or none. For a picture, give the start of its checksum, and `new` or any address that the photograph has had. For a vanished gallery, give its address, and `gone` or its successor's address. |
| `import FILE` | Adds all of an earlier site's addresses to the ledger, or none. Prints those that are waiting, and how many were imported or unchanged. |

Every command takes `--folder DIR` in place of `links/`. With `--dry-run`, `publish` and `import` write nothing, and `publish` prints its questions too.

The exit code is 0 for success, 1 if `publish` did its work but has questions, and 2 for an error. If only the printing fails, it's 101, or 141 for a closed pipe, and the files have been saved.

An earlier version's ledger opens, and learns what was last shown from its next publication. Once this version has saved it, earlier versions can't open it.

An older ledger would give the newer addresses out again. So `publish` and `import`, even as dry runs, refuse a ledger that lacks an address in `addresses.csv` or `redirects.csv`, imported or not. Restore the newer ledger, or move the tables away to go on with the older one. A table that's missing, older than the ledger or not in its usual form is written afresh.

## The listing

The listing is a UTF-8 CSV with a row for each picture in each gallery. Other columns are ignored.

| Column | |
|-|-|
| `gallery`, `file` | Required. |
| `checksum` | Required: 16 or more hex digits, such as the file's SHA-256. |
| `title` | Names the address. Without one, the file's name does. |
| `taken`, `camera` | The capture details. A time is written as `2019-06-01 04:10:07`, or as EXIF has it. Include fractions of a second if you have them, since they tell a burst's frames apart. A zone is ignored. It may be `Z`, `Z02:00`, or `+02:00`, `+0200` or `+02` with either sign, directly or after one space. |
| `former_name` | What the file used to be called. |

## Answering a whole gallery at once

`GALLERY=new` answers `new` for each uncertain picture in a gallery. `GALLERY=likeliest` answers each with the candidate that `uncertain.csv` lists first, unless that would be a guess. A later answer replaces an earlier one, so exceptions can follow.

```sh
portfolio-links init

cat > listing.csv <<END
gallery,file,checksum
Smith,001.jpg,9f86d081884c7d65
Scans,s1.jpg,60303ae22b998861
Scans,s2.jpg,fd61a03af4f77d87
Scans,s3.jpg,1b4f0e9851971998
END
portfolio-links publish listing.csv

# Another wedding replaces the first, s1 and s3 are exported again, and s2 is now another negative.
cat > listing.csv <<END
gallery,file,checksum
Jones,001.jpg,a4e624d686e03ed2
Old Scans,s1.jpg,a140c0c1eda2def2
Old Scans,s2.jpg,ed0cb90bdfa4f939
Old Scans,s3.jpg,bd7c911264aae15b
END
portfolio-links publish listing.csv || cat links/uncertain.csv

portfolio-links settle /jones/=new /old-scans/=likeliest ed0c=new
portfolio-links publish listing.csv
cat links/redirects.csv
```

`settle` prints `/jones/: 1 answered` and `/old-scans/: 3 answered`, and the last command prints:

```text
from,status,to
/scans/,301,/old-scans/
/scans/s1/,301,/old-scans/s1/
/scans/s2/,410,
/scans/s3/,301,/old-scans/s3/
/smith/,410,
/smith/001/,410,
```

- These cover the pictures that the last `publish` asked about and that its listing had in that gallery, even if they're in others too. A dry run doesn't count. The gallery needn't have a page yet, and its last slash may be left off.
- If there's no such picture, as in a vanished gallery, the whole command is refused. If an earlier version asked the questions, the error says to `publish` again first.
- It's also refused, with an error that says to `publish` again, unless `uncertain.csv` has just the picture questions and first candidates of the ledger's last publication. They can differ after you restore a ledger or a `publish` is cut short. Other answers don't need that file.
- `likeliest` skips a picture if its first candidate ties, is still listed, or is also first, alone or tied, for another picture that the last `publish` asked about, in any gallery, answered or not. A skipped picture keeps any answer that it has. `settle` then prints a line like `/rolls/: 1 answered, 1 skipped`, and exits with 0 even if all are skipped.
- **Look through `uncertain.csv` before you use `likeliest`.** A clear first candidate can still be the wrong one, and an answer is final once it's published.

## Bringing in an existing site

List the links that clients already have in a CSV, and import it. Do that before the first publication if you can, since an address that `publish` has given to something else can't be imported.

```sh
portfolio-links init

cat > old.csv <<END
address,target
https://example.com/Photos/42.html,9f86d081884c7d65
/iceland/puffins,60303ae22b998861
/albums/%C3%A9t%C3%A9.html,/iceland/
/?p=7,gone
END
portfolio-links import old.csv

cat > listing.csv <<END
gallery,file,title,checksum
Iceland,IMG_1.jpg,Harbour at Dawn,9f86d081884c7d65
Iceland,IMG_2.jpg,Black Sand,60303ae22b998861
Iceland,IMG_3.jpg,Puffins,fd61a03af4f77d87
END
portfolio-links publish listing.csv

# This now prints a `waiting:` line only for a target that wasn't published, as after a typo.
portfolio-links import old.csv --dry-run
cat links/redirects.csv
```

Puffins is at `/iceland/puffins-2/`, since the old site used its name for Black Sand. The last command prints:

```text
from,status,to
/?p=7,410,
/Photos/42.html,301,/iceland/harbour-at-dawn/
/albums/été.html,301,/iceland/
/iceland/puffins,301,/iceland/black-sand/
```

The file is read like a listing. An `address` starts with `/`, once any `http://` or `https://` and host are dropped. UTF-8 escapes of non-ASCII characters are decoded, and the rest is kept as written. `/` alone, `#`, spaces and control characters are refused.

| `target` | From the next `publish`, the address |
|-|-|
| A picture's whole checksum, or an address that `publish` gave a photograph | Is one that the photograph has had. Unless it's directly under a gallery's address, it leads to the photograph's first page in the listing. |
| A gallery's address, like `/sea/` | Redirects to the gallery while that's live, and otherwise has its status and destination. |
| `gone` | Is gone. |

- An address for a checksum or a gallery that has never been published is *waiting*. It's on hold while that's listed but uncertain, and otherwise gone. It goes to whichever photograph the picture turns out to be. An import is no clue to that, nor to a gallery's successor.
- No other picture gets an imported address, even a waiting or gone one. A gallery may take one that was imported for a gallery or as gone, and then owns it. A listing whose gallery would take one that was imported for a picture is refused.
- Addresses that differ only by a last slash have one owner. Importing `/sea/dawn` reserves `/sea/dawn/` too, but adds no row for it.
- A bad row, a second target for one address, or an address that's used or imported for something else refuses the whole file. But an address that's waiting, or was imported as gone, may be given another target. **Any other import is final.**

## How it decides

- **A picture** with a known checksum is that photograph. A new checksum is an earlier photograph if their capture details match each other and nothing else, and a file name or former name agrees too. Weaker or conflicting clues make a question, and no clue makes a new photograph.
  - When a photograph's capture details change, the earlier ones are remembered. They never make a match, but a picture isn't matched unasked if another photograph has ever had details that agree with its own. A ledger from an earlier version starts from the details that it has.
  - A photograph that isn't recognized in the listing, gone or not, is a candidate for any new, unmatched picture dated to a second that it has ever had, whatever the name, fraction or camera. If its latest details differ, the evidence is `same second`.
  - A picture that has been asked about is only matched by an answer, or if these rules match it and its `former_name` confirms that. That's so even if it misses some listings. If it has no candidate left, it's new. A dry run's questions aren't remembered.
  - A frame that was never seen before, with a photograph's second and name, still passes for a new export of it, unless a fraction or a camera tells them apart.
- **A question's candidates** are ordered by the first of these that differs, and otherwise tie. The evidence ends with `(gone)` or `(still listed)` where that's so.
  1. Same capture details, same second, neither.
  2. Former name, same name, another name.
  3. Has been in one of the picture's galleries, or hasn't.
  4. On hold, gone, still listed.
  5. Was last shown under the picture's file name or former name, or wasn't.
  6. No capture details to compare, other capture details.
- **Exports of one photograph,** such as a colour and a mono one, keep their own links. A redirect leads to a page of the file that its address last showed, or to another export's if that file has none. An export never takes the address of another that's still listed with the same gallery and title.
- **A vanished gallery** leads to where its pictures went, even if they left a few at a time.
  - It's on hold while it's still listed, with only uncertain pictures.
  - An answer comes first. One that names a gallery that has vanished too follows that gallery's redirect or hold, and is ignored while that gallery is gone.
  - Otherwise it keeps its successor while that shows any photograph on its record, and is on hold if the successor is listed and one of those is in doubt. Failing that, its photographs are counted.
  - Each of its last pictures counts for the galleries that it moved to. One that moved nowhere new counts for the other galleries that it was already in.
  - Each photograph that left in an earlier publication counts once for every gallery that shows it now, and didn't when the vanished gallery last showed it.
  - The gallery that leads this whole count outright is the successor, unless another took more of the last pictures. That's a question, as a tie is, since it can't be told from a rename. A question gives the whole count.
  - It's also a question unless the leader's count is greater than the number of the vanished gallery's last pictures that have no page. A retired gallery may share no more than a title card with it.
  - A photograph is *in doubt* while an uncertain picture may be that photograph. If such photographs could change the choice, the gallery is on hold until their questions are settled.
  - A photograph that was copied to a gallery before it left doesn't count for that one. But if nothing counts, and a photograph that left is still shown anywhere, that's a question, even if the gallery was already marked gone unasked. It lists each gallery that `shows N of its earlier pictures`.
  - If nothing counts, nothing is on hold and no photograph that left is shown, the gallery is gone.
  - A ledger from a version that didn't record departures still opens, with its addresses, answers and successors. But photographs that had already left a gallery under that version don't count for it, and raise no question about it.

## Limits

Most of these can cost a link. A wrong match or a wrong `new` is final once it's published, so read a dry run's `withdrawn:` lines first.

**Pictures**
- Titles are no clue. An undated file that's edited and renamed is new, unless it has a `former_name`. Give that with its extension, or `St.Ives` isn't taken for `St.Ives.jpg`.
- An unseen frame with a photograph's second and file name takes its links unasked. So does a frame that you answered `new`, if you export it again and drop its rival before the next `publish`.
- A photograph that's gone comes back as new if it's exported again with a corrected clock. That's so even if it was asked about, and then left out of one listing.
- An undated scan that's in two galleries is new if you export one copy again and rename that copy's gallery in the same publication.

**Answers**
- If two undated files swap names in an export, `likeliest` swaps their links.
- `likeliest` goes by the last `publish` alone. It can pick a photograph that you've given to another picture by checksum, or by an earlier answer that's still waiting for its picture to be listed. The two then become exports of it.
- `uncertain.csv` is only compared for its pictures and their first candidates. A restored ledger can still differ in which ones tie, or which gallery they're in.
- A gallery's answer replaces an earlier one by checksum, and doesn't say so.
- A gallery that's typed without its first slash is read as a checksum, so `35=new` doesn't answer for `/35/`.

**Several exports of one photograph**
- An export may move up to an address that another has given up. So one that's retitled, replaced or left out of one listing can lose its address to another export with that gallery and title. It doesn't get it back while that one stays. If all are replaced at once, their rows' order decides.
- A link goes by the photograph alone, and may open any export, if the file that it last showed has no page. So does one that has only been imported, or that only an earlier version has shown.
- An earlier version's ledger doesn't know which export is where, so publish once before you reorder or move them.

**Galleries.** `settle` can mend these, but the summary doesn't name a gallery that's marked gone or given a successor, so look in `redirects.csv`.
- A retired gallery still leads to another for their shared cards, if those outnumber its withdrawn last pictures. One card is enough if its own pictures were withdrawn earlier. A successor that an earlier version chose for a card is kept.
- A gallery that's taken down, and later published under another name, keeps leading to a gallery that showed most of its pictures meanwhile.
- Renaming an "All work" gallery can capture the link of another that's renamed in the same publication and loses a picture.
- A renamed gallery's old address is gone once all of its pictures have been replaced, though the gallery is live.

**Imports and ledgers**
- Importing `/sea/rock/index.html` doesn't reserve `/sea/rock/`, so import both.
- A target like `/first-light/` is read as a gallery, even if it was imported for a picture. Its address waits, and is gone until you mend it.
- Some wrong ledgers pass the check against the tables: one from another computer that gave the same addresses to other pictures, a backup from before a question was asked, or an older one beside an `addresses.csv` that's cut short.

**Messages, size and speed**
- A question or a `withdrawn:` line may call a photograph by an address that it gave up long ago. One that has no page goes by its newest address, even if it had gone back to an older one.
- One picture in thousands of galleries makes the ledger very large. A title card in 2,000 galleries took one from 22 MB to 262 MB.
- With 50,000 photographs, a publication typically takes a second, and an import less. A publication takes about ten when every picture is a question, and far longer if thousands share one file name or one second.

## The proofs and tests in detail

**Addresses.** It's proved that an address only shows listed pictures of its own photograph, that a recorded picture never becomes another photograph, that no live page has a redirect, and that no gallery's address is a photograph's. So are both rules for exports under "How it decides". It's only tested how an address is numbered, that an export gets its own number again, and which gallery's page a link prefers.

**Pictures.** These are proved:
- A question offers at least one photograph, and only those that share the picture's second or a name. A photograph shares a second if any details on its record do.
- A photograph is on hold exactly when it has no page, wasn't already gone, and shares a second or a name with a picture that's being asked about. It's in doubt if it's on hold or a question offers it, and never without sharing one of those.
- No picture is matched unasked to a photograph that another listed picture is. One that has been asked about needs its former name.
- No picture becomes a new photograph unasked while one that has no page shares its second, or shares its name and wasn't already gone.
- An answer is used when its picture is listed, and kept until then. None is made up. A picture that's answered `new` is a photograph of its own, unless another answer says that it's the same.

It's only tested which details and earlier names go on a photograph's record, that a clear case is settled without a question, and that further cases raise one, such as two exports side by side.

**Answers for a whole gallery.** These are proved:
- A publication remembers, for each gallery, exactly the pictures there that it asked about, each with its first candidate. It only marks one as clear if that candidate outranks the others that its question shows, and isn't listed first for any other picture.
- `new` answers all of those pictures, and `likeliest` just the clear ones. Each counts what it answered and skipped, and is refused in just the cases under "Answering a whole gallery at once".
- `settle` only changes a picture's answer if it's given the start of its checksum, or a gallery that it's remembered under.

It's only tested that `settle` reads each answer as it was typed and records them in order, what it prints, and how it reads `uncertain.csv`. So is that `likeliest` skips a candidate that's still listed or only ties for another picture, and skips nothing else. Nothing proves that the first candidate is the right photograph.

**Galleries.** These are proved:
- A gallery's record keeps every photograph that it has shown, as a last picture or one that left, with the other galleries that showed it then. No publication puts one on it twice.
- A vanished gallery's link follows the rules under "How it decides". It's never marked gone unasked while a photograph on its record is on hold or is shown anywhere.
- A gallery on hold has a question with its true counts, unless it waits for its own pictures, or for a successor that an answer gave it. None is on hold with nothing to settle.

Two parts of those rules are only tested. One is that no answer could have given another successor, where the proof only says that the photographs in doubt couldn't take away its lead or its margin. The other is that an answer that names a vanished gallery is ignored just while that gallery is gone.

**Imported addresses.** These are proved:
- An imported address is live, gone, on hold, or one step from a live page. Until `publish` gives it out, it has the status that its target calls for.
- It never shows or leads to any photograph but the one that it was imported for, or that its picture turned out to be. It only gets another owner while it's waiting or was imported as gone, or when a gallery takes one that wasn't for a picture. A last slash makes no difference to its owner.
- An import's rows are accepted exactly when "Bringing in an existing site" says. Each address then has its row's target, with or without a last slash. Nothing else in the ledger changes, and no table is written.

It's only tested how a row's address and target are read, which page a link prefers, and what `import` prints.

**Saving.** These are proved of every command:
- A saved ledger keeps the loaded one's addresses, every picture that was recorded or asked about, every photograph's capture details (perhaps filled in) and every gallery's photographs. `settle` changes only answers, and a dry run saves nothing.
- A new ledger is only started if the run found neither a ledger nor a table.
- A publication or an import is only worked out from a ledger that has every address that was read from the tables, and has published those that are live there.
- The ledger is only loaded and saved, and the tables written, under a lock that a run takes once.

It's only tested that those files are found, that a ledger from before a redirected address was mended is refused, and that the lock keeps other runs out.

**Every run checks** that the ledger is readable, that its parts list the same photographs, that the file each address last showed is an export of its own photograph, that it doesn't mix up the addresses of galleries and photographs, and that each imported address has a target.

**The tests** also cover kills, pairs of commands at once, and ledgers restored from any point in a history. Random histories are checked against what the photographer really did, and against models of importing, successors, exports' links, the candidates' order and what `likeliest` skips. A script takes 50,000 photographs through the built program.
