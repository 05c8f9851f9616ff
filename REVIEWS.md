# Reviews

## 2027-01-09, at 6d9ef27
I ran the built program on real folders, and found four bugs. These held up:
- `--skip` with odd names, and with clones and locked folders, apart from bug 1.
- Every byte in a name, names of 255 bytes, extreme dates, pipes, links, and `..` in `--into` and
  `--catalog`. `sha256sum -c` accepted all 523 oddly named copies.
- Lists with CR LF, a byte-order mark or no lines, and `find` in many scripts, apart from bug 4.
- A kill, an I/O error and "no such file" at each file call of a survey and of a collection: 1,401
  runs. No recorded file was lost, and collecting again always finished the job.
- 24 surveys at once, 12 collections into one delivery at once, and records that were cut short.
- 300,000 files, and folders 3,000 deep. No command took more than 3 s.

I didn't try a real mount or unplugging, or FAT, exFAT or NTFS.

### Bugs, worst first
Each starts with an empty catalog.

**1. An unchanged clone overwrites another drive's record, once a folder that it skipped is read.**

    mkdir -p A/.Trashes
    for f in 1 2 3 4 5 6 .Trashes/7 .Trashes/8; do echo $f > A/$f; done
    cp -a A B
    drives survey A --skip .Trashes   # New drive 1.
    echo exhibit > A/exhibit
    drives survey A                   # Known drive 1: 3 added
    drives survey B --skip .Trashes   # New drive 2: a clone of drive 1
    drives survey B
    echo exhibit | drives plan

- Right: the last survey says "Known drive 2: 2 added", or is uncertain. B has its own record and
  hasn't changed. The ticket says that the folder's files "count as added", and README.md's limit is
  only that such a drive "may be uncertain". The plan fetches drive 1.
- Did: "Known drive 1: 0 added, 0 edited, 1 removed", with exit code 0. The plan lists the exhibit as
  not found, "gone from drive 1", though it's still on A. A's next survey makes it a new drive 3.
- A locked folder does the same: survey A with the exhibit, then B with `--clone-of 1` and that folder
  locked, and then B unlocked.
- If A's first survey has no `--skip`, B's last one records it a second time, as "New drive 3: a
  clone of drive 1". After that, B with `--skip` is a tie between its own two records.

**2. `collect` says that it has both of two files, and delivers one, if their names differ only in how
an accent is encoded.** A drive that both a Mac and another system have written can hold such a pair.

    mkdir A
    echo draft > "A/$(printf 'cafe\314\201.txt')"
    echo final > "A/$(printf 'caf\303\251.txt')"
    drives survey A
    (cd A && find . -type f) > wanted
    drives collect 1 A wanted --into delivery

- Right: both files are copied, or the report says that one wasn't. Each line is one file's exact path
  from the top, which README.md says matches "that path".
- Did: "Collected 2 of 2 wanted files so far", with exit code 0 and no warning. The delivery has only
  "draft", and `plan wanted --collected delivery` says that nothing remains. Asking for just the exact
  path of "final" also delivers "draft". A plain `plan` picks "draft" for both lines too, though it
  does list the other contents.

**3. `collect` takes minutes to say that one file with many hard links has changed.** This is a backup
drive with a year of daily snapshots, and one byte gone bad.

    head -c 200M /dev/urandom > disk.img
    for n in $(seq 365); do mkdir -p A/day$n; ln disk.img A/day$n/; done
    drives survey A
    printf X | dd of=disk.img bs=1 seek=1000 conv=notrunc
    echo disk.img | drives collect 1 A - --into delivery

- Right: "changed since it was seen", in a second or so, since all the names are one file of 200 MB.
  The survey takes 0.2 s, and collecting it before the damage takes 0.3 s.
- Did: that answer, after 113 s on a fast disk. With 31 names it took 11 s.

**4. `find` takes the full-width ？ and ＊ for wildcards.** Japanese and Chinese names use them.

    mkdir A; echo 1 > A/何？.txt; echo 2 > A/何か.txt; echo 3 > A/plain.txt
    drives survey A
    drives find ？

- Right: just 何？.txt, since NOTES.md says that only `*` and `?` are special.
- Did: listed all three. `find 何？.txt` also lists 何か.txt, and `find a＊b` lists a-long-b.

### For the owner to decide
I saw each of these. They follow README.md or NOTES.md, or could fairly be wanted, but could hurt a user.

1. **Should `collect` say that a line also matches other contents, as `plan` does?** With different
   files at /2019/minutes.pdf and /2020/minutes.pdf, the line `minutes.pdf` gets one of them, "1 of 1"
   and exit code 0. `plan --collected` doesn't mention the other either. That's so even if the plan had
   picked the other, on another drive.
2. **Should a survey ask before it continues a record from a drive that's much larger, or whose files
   have all moved?** Each of these was recorded as drive 1, with exit code 0:
   - A drive with the same 1 MB of maker's files, and a 50 MB exhibit in place of a 0.5 MB one. The
     first exhibit is then "gone".
   - A delivery of all of drive 1's files. Its whole paths are then "gone".
   - Drive 1's clone, which had its own record, once its additions were deleted and a file was added.
3. **Should a drive become its own clone when only a housekeeping folder has changed?** Survey it with
   `--skip .fseventsd`, then without, and then without again once every file in that folder has a new
   name. That gives "New drive 2: a clone of drive 1 as of its survey 1", which never opened the folder.
4. **Should files that were recorded in a skipped folder stay?** These are NOTES.md's open questions. If
   they're half of the bytes, an untouched drive is uncertain at every survey that skips them, even
   after `--as`. Plans still send staff for them, marked unconfirmed.
5. **Should `history` show that a folder was skipped?** Nothing does, once the report is gone, so a file
   in lost+found is a plain "No file matches." The ticket only rules out a warning.
6. **Should a locked folder in a delivery stop all of `collect`?** If a wanted copy belongs in it, each
   run ends there with 2 and no report, and the copies that it made have no line in SHA256SUMS. A locked
   copy is just "something else is in its place".
7. **Should a forgotten drive's number be used again?** Delete 2.drive when it's the highest, and the
   next new drive is 2. A delivery's drive-2 folder then mixes files from the two, with no warning.
8. **Should `--as` be able to say that a drive was wiped?** Its files stay confirmed, and plans ask for
   it. Yet with one empty file on it, `--as` marks them all gone.

## 2027-01-09, second review, at 85120b3
The code is the same as above, so those bugs and questions are still open, and the numbers here follow
on from theirs. I looked where that review didn't, and found two more bugs. These held up:
- 800 random cupboards of drives and clones, with edits, moves, and locked or skipped folders: about
  20,000 surveys. `find --former --digests` always agreed with a model. An unchanged drive was only
  mistaken if its last survey had a locked or skipped folder, as in bug 1.
- Ctrl-C and other signals, closed standard streams, and too few file descriptors.
- Other kernels and disks, imitated by refusing calls such as `openat2`, `renameat2`, `link`, `statx`,
  `flock` and `fsync`. Each run worked or stopped with 2.
- 300 random paths of up to 28 folders, with long names that often aren't UTF-8, through `survey`,
  `plan` and `collect`. Also names such as .git/config and ~/x, and arguments that aren't UTF-8.
- Deliveries with pipes, links, and locked or read-only parts.
- Plans over as many as 400 drives that overlap heavily, in 4 s at most.
- A drive of 2,000,000 names: 23 s to survey, 8 s to collect 10,000 files, and 800 MB at most.

I didn't try a real mount or unplugging, or a real FAT, exFAT or NTFS disk, either.

### Bugs, worst first
Each starts with an empty catalog.

**5. If the drive is swapped while a survey waits its turn, `--as` overwrites the record with the wrong
drive's files.** The wait can be hours, since it lasts for the whole of another survey.

    mkdir red blue big; echo exhibit > red/exhibit; echo other > blue/other
    truncate -s 4G big/disk.img; ln -s red usb
    drives survey usb                      # New drive 1.
    drives survey big & sleep 0.5          # takes a few seconds
    drives survey usb --as 1 & sleep 0.5   # waits its turn, with red plugged in
    ln -sfn blue usb; wait
    echo exhibit | drives plan

- Right: nothing is recorded, and the exit code is 2. NOTES.md says that a survey isn't recorded if the
  folder has been "swapped by the time it ends". The same swap, made while the survey is reading, gives
  "the drive was unplugged during the survey".
- Did: "Known drive 1: 1 added, 0 edited, 1 removed", with exit code 0, though the two drives share
  nothing. The plan lists the exhibit as not found, "gone from drive 1". Red's next survey makes it a
  new drive 3. Swapping real folders with `mv` overwrites the record too.

**6. `find` misses files: `?` doesn't match æ or œ, and the case of some letters isn't ignored.** `?` is
the natural way to search for a letter that isn't on the keyboard.

    mkdir A; echo 1 > A/blåbær.txt; echo 2 > A/sœur.txt; echo 3 > A/Ⓐ.txt
    drives survey A
    drives find 'bl?b?r'; drives find 's?ur'; drives find ⓐ

- Right: each search lists its file. NOTES.md says that `find` ignores case, and gives ß as the one
  letter that a `?` doesn't match.
- Did: "No file matches.", three times. `?` also misses Æ, Œ, ĳ and ﬁ. I tried the letters that have a
  case, and 652 capitals aren't found by their small letters. Those are rare ones, such as Cherokee and
  Coptic, and Ɽ and Ꞌ in Latin.

### For the owner to decide
I saw each of these. They follow README.md or NOTES.md, or could fairly be wanted, but could hurt a user.

9. **Should `find` print a path with its leading slash, as `plan` does?** It shows `docs/a.txt`. Pasted
   into a list, that line made `collect` deliver .Trashes/501/docs/a.txt, which has other contents, with
   "1 of 1" and exit code 0. See also question 1.
10. **Should a drive with a newly locked folder be called a clone without a question?** Survey a drive,
    add an exhibit, and survey it again. Then move the exhibit into a folder, and lock that. It's "New
    drive 2: a clone of drive 1", and drive 1's files in that folder stay confirmed. Editing and renaming
    the added file, with nothing locked, makes a clone too.
11. **Should it be a doubt when a record's unreadable folder isn't on the drive at all?** Drive 1 has
    three maker's files and a locked evidence/. Another, with the same three and a note, is "Known drive
    1". Searches then stop warning that part of drive 1 couldn't be read. See also question 2.
12. **Should a file that ends before its stated size count as unreadable?** When I made a read of a 1 MB
    file end at 64 KB with no error, as a damaged disk's driver might, the survey recorded it as edited
    and confirmed, with exit code 0.
13. **Should a survey notice that a folder changed while it ran?** A file that's moved meanwhile, from a
    folder that's still to come into one that's done, is "removed", with exit code 0. Plans call it gone.
14. **Should `collect` mention a damaged copy that it has passed over?** Collect `log`, which is at
    /mon/log and /tue/log, damage the copy, and collect again. It copies the other, and says just "1 of
    1", with exit code 0. The damaged one is still there to be handed over, and `sha256sum -c` fails.
15. **Should every copy that a stopped run made end up in SHA256SUMS?**
    - Ask for `minutes.pdf`, `/board old/minutes.pdf` and a large file, with another minutes.pdf in
      /board, and kill the run at the large one. The next run exits with 0, but board/minutes.pdf is in
      the delivery with no line and no mention. A run that isn't killed lists it.
    - If SHA256SUMS is read-only, `collect` copies and then stops with 2. `plan --collected` says that
      nothing remains, though those copies have no lines.
16. **Should one name that the delivery's disk refuses stop all of `collect`?** I imitated an exFAT stick
    refusing `b:c`. Each run stops there with 2, so later files are never copied. The message names only
    .drives-unfinished-copy, so staff can't tell which line to take out. See also question 6.
