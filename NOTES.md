# Notes

## Rules that must always hold
1. Neither an empty folder nor an uncertain match ever overwrites a known drive's record.
2. Recorded files beneath a folder that a survey skipped or couldn't read keep their last sighting, and
   are marked unconfirmed. Skipping never drops them from the record, since the survey can't tell
   whether they're still there.
3. `--skip NAME` only affects a folder of that name at the drive's top, and nothing beneath that is
   opened or read.
4. Each drive keeps a history of its own, and no survey erases what an earlier one saw.
5. A survey never writes to the drive, and one that's cut short leaves the catalog as it was.
6. A survey records linked files just as it would record separate copies of them.
7. Unless the operator names the drive, its record is never changed by a survey that read no more
   than half of that record's bytes. Files in a skipped folder are among those bytes. This outranks
   rule 8, so if they're half or more, each survey that skips them needs `--as`.
8. Unless the operator names it, a drive that hasn't changed since its last recorded survey never gets
   a second record, or adds, edits or removes a file in another's. README.md's limits of recognition
   give the two exceptions: an old survey's skipped folders, and an exact clone. If it's fully readable
   it's also recognized, going by what's outside any skipped folders, unless another has the same paths
   and the same distinct contents, its files are all empty, or it has a folder that no earlier survey
   read.
9. A search with `find` names every drive whose latest survey couldn't read all of it, apart from the
   folders that it skipped.
10. A plan assigns every wanted file to a drive that it was seen on, or lists it as not found. With
    `--collected`, it may list it as already collected instead.
11. A plan that says it has the fewest drives has the fewest.
12. Collecting never gives a copy its name unless it's whole and has the catalog's digest, even if the
    run is killed. Running it again finishes the job.
13. Collecting never writes to the drive or changes the catalog, and follows no symbolic link below the
    drive's folder or the delivery. It never replaces or removes a file in the delivery, except
    SHA256SUMS and its own unfinished work.
14. Collecting accounts for every wanted file once. No report calls a line collected unless its copy is
    intact, or without a word that it also matches other contents, if it does.
15. No table shortens a path or a wanted line.

## Other rules

### Recognizing a drive
- Drives are compared by their distinct contents. A moved file still counts, copies count once, and
  empty files don't count, so a drive whose files are all empty is uncertain. In the counts of files
  below, those beneath an unreadable or skipped folder are neither kept nor lost.
- A drive is new unless at least a quarter of it, or of a known drive, is in the other, or may be in
  its unreadable parts. A skipped folder isn't one of those.
- A match needs more than half of the record's contents, and those have to be at least half of what's
  on the drive now.
- A match is uncertain if more than one file and more than a tenth of the record have vanished, if a
  file has gone back to a version with an older date, if two drives match equally, or if the drive
  has a file that only a rival match has. So identical clones always need `--as`.
- A drive that's most like an earlier state is uncertain, and not a clone, if it has any path or
  contents that a later survey added, even one that's since been removed.
- A survey reports one doubt. Those above come first. The doubt about bytes comes next, and isn't
  raised of a clone. The doubt about a drive that wasn't fully read comes last, and its evidence has a
  line for each drive that it may be, even one with nothing in common.
- The first of two clones to be seen continues the record, without a question, if it passes as that
  drive. The second gets a record of its own. So a label that was given before the split may belong
  to either, and the survey says so.
- If no file can be read, `--as` is accepted only when all of that drive's files are in the
  unreadable parts.
- A new drive gets the number after the highest one that's in the catalog.

### Surveying, and the catalog
- A file that changes while it's read counts as unreadable. Disks mounted inside the folder are
  surveyed as part of it.
- If a name that `--skip` gives can't even be looked up, it's skipped if the drive's listing calls it a
  folder, and is otherwise unreadable.
- A survey keeps the drive open, and so busy, even while it waits. It checks that the folder hasn't been
  removed or swapped when its turn comes, and again when its reading ends.
- A survey is refused if the catalog is inside the folder, even in a part that's skipped.
- A survey is saved before its report is printed, so it stays recorded if that output is lost.
- Surveys and labels wait for each other. Searches and dry runs never wait.
- A damaged record stops each command that needs it, including recognition. An empty catalog is an
  error, and not a "not found".
- A sighting is dated from the start of its survey, and is shown in UTC.

### Searching and planning
- `find` matches any part of a path, including the slash that a whole path starts with. Nothing in a
  pattern is special but the wildcards.
- For `?`, a character is what a person sees as one, with its accents or other marks. One that can be
  spelled out, such as ß or æ, also matches those letters, or a `?` for each.
- A wanted name has no wildcards, and its case and spaces matter. Blank lines and repeats are ignored.
- Paths differ only in how accents are encoded if they're the same in Unicode's NFC, so that covers
  the two spellings of Korean too. The note that a file is gone takes either encoding.
- For a name that matches different contents, a plan fetches one and lists the others.
- A confirmed copy is worth an extra trip, so a plan takes another drive to get one.
- Among drives that are equally useful, a plan leans toward the most recently seen.
- `plan` and `collect` only warn that part of a drive couldn't be read if a wanted file wasn't found.
- An entry's width in a table is what it takes in a terminal, so a Korean syllable counts as two and
  a combining accent as none. The entries after a wide one are padded to their own columns' widths.

### Collecting
- Paths are put in order by their bytes, so drive-10 is before drive-2 in SHA256SUMS.
- A copy gets the modification time that the file has on the drive now, and a new file's permissions.
- A copy that can't be read isn't intact. It's in the way of a new copy, and so is a file or a link
  where one of that copy's folders belongs.
- A file whose size isn't the recorded one is called changed without being read.
- SHA256SUMS isn't made until there's a line for it. Lines that name no file are kept, at the top. If
  it's a link or can't be read, `collect` stops with 2 before it copies anything.
- `collect` is refused if the catalog is inside the delivery's folder for that drive, where a copy
  could become a record.
- Runs of `collect` into one delivery wait for each other. `plan --collected` never waits.
