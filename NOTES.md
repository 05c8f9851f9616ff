# Notes

## Open questions about the spec
- Does rule 9 cover a drive with a folder that no earlier survey could read? The drive hasn't
  changed, but its record lacks those files, so they count as added. If they outnumber the rest, the
  match is uncertain and needs `--as`. Not counting them would make it easier for another drive of
  the same make to continue that record, so the program asks.
- Should rule 8 weigh the plugged-in drive's bytes too? A record with 1 MB of the maker's files and a
  0.5 MB exhibit is continued, unasked, by another drive of that make with a 50 MB exhibit, and the
  first exhibit is then "gone". Weighing both would stop that, but a drive that has doubled in size
  would need `--as`.
- Should a file that only another related drive has always raise a doubt? Today it only does if that
  drive is a close match too. So a clone that grew and was then mostly cleared continues its
  original's record. Always asking would also catch each file that's copied between such drives.
- Should a drive whose latest changes were all undone be uncertain? It's recorded as a clone, even
  if one empty lock file came and went, and the old record stays. It can't be told from an untouched
  clone, so each of those would then need `--clone-of`.
- Should the same paths with other contents raise a doubt? A drive whose only file was edited is
  recorded as new, and the old record stays. Asking would also catch cameras that reuse names.
- Should `--as` be able to mark a wiped drive's files unconfirmed? Under rule 1 they stay confirmed,
  and plans keep asking for that drive. Yet with one empty file in the folder, `--as` marks all of
  them gone.

## Rules that must always hold
1. An empty folder never overwrites a known drive's record.
2. An uncertain match never overwrites a known drive's record.
3. Files beneath a newly unreadable folder keep their last sighting, and are marked unconfirmed when
   the survey is recorded.
4. Each drive keeps a history of its own, and no survey erases what an earlier one saw.
5. Every wanted file is assigned to a drive that it was seen on, or is listed as not found.
6. A plan that says it has the fewest drives has the fewest.
7. A survey never writes to the drive, and one that's cut short leaves the catalog as it was.
8. Unless the operator names the drive, its record is never changed by a survey that read no more
   than half of that record's bytes.
9. A drive that comes back unchanged and fully readable is recognized, unless another has the same
   paths and the same distinct contents, or its files are all empty.
10. A search with `find` names every drive whose latest survey couldn't read all of it.
11. No table shortens a path or a wanted line.
12. A survey records linked files just as it would record separate copies of them.

## Other rules
- Drives are compared by their distinct contents. A moved file still counts, copies count once, and
  empty files don't count. In the counts of files below, those beneath an unreadable folder are
  neither kept nor lost.
- A drive is new unless at least a quarter of it, or of a known drive, is in the other, or may be in
  its unreadable parts.
- A match needs more than half of the record's contents, and those have to be at least half of what's
  on the drive now.
- A match is uncertain if more than one file and more than a tenth of the record have vanished, if a
  file has gone back to a version with an older date, if two drives match equally, or if the drive
  has a file that only a rival match has. So identical clones always need `--as`.
- A drive that's most like an earlier state is uncertain, and not a clone, if it has any path or
  contents that a later survey added, even one that's since been removed.
- The rule on bytes is the last check, so a clone or another doubt is reported in its own words.
- The first of two clones to be seen continues the record, without a question, if it passes as that
  drive. The second gets a record of its own. So a label that was given before the split may belong
  to either, and the survey says so. A drive whose latest changes were all undone is taken for a
  clone.
- A drive whose files are all empty is uncertain.
- If no file can be read, `--as` is accepted only when all of that drive's files are in the
  unreadable parts. So a wiped drive keeps its record. To forget a drive, delete its file, such as
  3.drive, from the catalog's folder. A new drive gets the number after the highest one left.
- A file that changes while it's read counts as unreadable. Disks mounted inside the folder are
  surveyed as part of it.
- A survey isn't recorded if the folder has been removed or swapped by the time it ends, and is
  refused if the catalog is inside the folder.
- A survey is saved before its report is printed, so it stays recorded if that output is lost.
- Surveys and labels wait for each other. Searches and dry runs never wait.
- A damaged record stops each command that needs it, including recognition. An empty catalog is an
  error, and not a "not found".
- A sighting is dated from the start of its survey, and is shown in UTC.
- A wanted name has no wildcards, and its case and spaces matter. Blank lines and repeats are ignored.
- `find` ignores case and accents, and matches any part of a path, including the slash that a whole
  path starts with. Only `*` and `?` are special. A ß counts as ss, so one `?` doesn't match it.
- A plan only warns that part of a drive couldn't be read if a wanted file wasn't found.
- An entry's width in a table is what it takes in a terminal, so a Korean syllable counts as two and
  a combining accent as none. The entries after a wide one keep their usual padding.
- For a name that matches different contents, a plan fetches one and lists the others.
- A confirmed copy is worth an extra trip, so a plan takes another drive to get one.
- Among drives that are equally useful, a plan leans toward the most recently seen.
