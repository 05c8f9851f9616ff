# Notes

## Open questions about the spec
- What should `--skip` do with files that an earlier survey recorded in that folder? Going on "as if
  it weren't on the drive" would call them removed. That breaks rule 3 if the folder, or one inside
  it, has since been locked, which the survey can't tell without opening it. It also breaks rule 9,
  since an untouched drive would come back uncertain, or as its own clone. So they keep their last
  sighting, and are marked unconfirmed. Should there be a way to drop them from a record?
- Those files are still among the record's bytes. If they're half or more, rules 8 and 9 clash, and
  rule 8 wins: each survey that skips the folder needs `--as`. Should rule 8 leave them out?

## Rules that must always hold
1. An empty folder never overwrites a known drive's record.
2. An uncertain match never overwrites a known drive's record.
3. Files beneath a newly unreadable folder keep their last sighting, and are marked unconfirmed when
   the survey is recorded. That holds even if they're in a skipped folder.
4. Each drive keeps a history of its own, and no survey erases what an earlier one saw.
5. A plan assigns every wanted file to a drive that it was seen on, or lists it as not found. With
   `--collected`, it may list it as already collected instead.
6. A plan that says it has the fewest drives has the fewest.
7. A survey never writes to the drive, and one that's cut short leaves the catalog as it was.
8. Unless the operator names the drive, its record is never changed by a survey that read no more
   than half of that record's bytes.
9. A drive that comes back unchanged and fully readable is recognized, unless another has the same
   paths and the same distinct contents, its files are all empty, or it has a folder that no earlier
   survey read. A survey that skips folders goes by what's outside them, and still obeys rule 8.
10. A search with `find` names every drive whose latest survey couldn't read all of it, apart from the
    folders that it skipped.
11. No table shortens a path or a wanted line.
12. A survey records linked files just as it would record separate copies of them.
13. Collecting never gives a copy its name unless it's whole and has the catalog's digest, even if the
    run is killed. Running it again finishes the job.
14. Collecting never writes to the drive or changes the catalog. It never replaces or removes a file in
    the delivery, except SHA256SUMS and its own unfinished work.
15. Collecting accounts for every wanted file once, and only calls it collected if its copy is intact.
16. Collecting follows no symbolic link below the drive's folder or the delivery.
17. Nothing beneath a skipped folder is opened or read.
18. On a drive with no folder of that name at its top, `--skip NAME` changes nothing.
19. Unless the operator names the drive, one that hasn't changed since its last recorded survey never
    gets a second record, or adds, edits or removes a file in another's. README.md's limits of
    recognition give two exceptions: an old survey's skipped folders, and an exact clone.
20. No line is reported as collected without a word that it also matches other contents, if it does.

## Other rules
- Drives are compared by their distinct contents. A moved file still counts, copies count once, and
  empty files don't count. In the counts of files below, those beneath an unreadable or skipped
  folder are neither kept nor lost.
- A drive is new unless at least a quarter of it, or of a known drive, is in the other, or may be in
  its unreadable parts. A skipped folder isn't one of those.
- A match needs more than half of the record's contents, and those have to be at least half of what's
  on the drive now.
- A match is uncertain if more than one file and more than a tenth of the record have vanished, if a
  file has gone back to a version with an older date, if two drives match equally, or if the drive
  has a file that only a rival match has. So identical clones always need `--as`.
- A drive that's most like an earlier state is uncertain, and not a clone, if it has any path or
  contents that a later survey added, even one that's since been removed.
- The rule on bytes comes after those, so a clone or another doubt is reported in its own words. The
  doubt about a drive that wasn't fully read comes last of all, and its evidence has a line for each
  drive that it may be, even one with nothing in common.
- The first of two clones to be seen continues the record, without a question, if it passes as that
  drive. The second gets a record of its own. So a label that was given before the split may belong
  to either, and the survey says so.
- A drive whose files are all empty is uncertain.
- If no file can be read, `--as` is accepted only when all of that drive's files are in the
  unreadable parts.
- A new drive gets the number after the highest one that's in the catalog.
- A file that changes while it's read counts as unreadable. Disks mounted inside the folder are
  surveyed as part of it.
- If a name that `--skip` gives can't even be looked up, it's only left out if the drive's listing
  calls it a folder. Otherwise it's unreadable, as usual.
- A survey is of the drive that's plugged in when the command starts, and keeps it open, and so busy,
  even while it waits. It records nothing and exits with 2 if the folder has been removed or swapped
  when its turn comes, or when its reading ends.
- A survey is refused if the catalog is inside the folder, even in a part that's skipped.
- A survey is saved before its report is printed, so it stays recorded if that output is lost.
- Surveys and labels wait for each other. Searches and dry runs never wait.
- A damaged record stops each command that needs it, including recognition. An empty catalog is an
  error, and not a "not found".
- A sighting is dated from the start of its survey, and is shown in UTC.
- A wanted name has no wildcards, and its case and spaces matter. Blank lines and repeats are ignored.
- Paths "differ only in how accents are encoded" if they're the same in Unicode's NFC, so that covers
  the two spellings of Korean too. The note that a file is gone takes either encoding.
- `find` ignores case and accents, and matches any part of a path, including the slash that a whole
  path starts with. Only `*` and `?` are special, and their full-width forms.
- For `?`, a character is what a person sees as one, with its accents or other marks. One that can be
  spelled out, such as ß or æ, also matches those letters, or a `?` for each.
- `plan` and `collect` only warn that part of a drive couldn't be read if a wanted file wasn't found.
- An entry's width in a table is what it takes in a terminal, so a Korean syllable counts as two and
  a combining accent as none. The entries after a wide one keep their usual padding.
- For a name that matches different contents, a plan fetches one and lists the others.
- A confirmed copy is worth an extra trip, so a plan takes another drive to get one.
- Among drives that are equally useful, a plan leans toward the most recently seen.
- In collecting, "in order of path" goes by the bytes of the whole path, so drive-10 is before drive-2
  in SHA256SUMS.
- A copy gets the modification time that the file has on the drive now, and a new file's permissions.
- A copy that can't be read isn't intact. It's in the way of a new copy, and so is a file or a link
  where one of that copy's folders belongs.
- A file whose size isn't the recorded one is called changed without being read.
- SHA256SUMS isn't made until there's a line for it. Lines that name no file are kept, at the top. If
  it's a link or can't be read, `collect` stops with 2 before it copies anything.
- `collect` is refused if the catalog is inside the delivery's folder for that drive, where a copy
  could become a record.
- Runs of `collect` into one delivery wait for each other. `plan --collected` never waits.
