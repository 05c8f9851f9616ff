# Notes

## Open questions about the spec
- **A clone and a changed drive can look the same.** Contents alone can't tell a drive that has
  changed a little from a clone that has changed a little, until the other copy turns up. The first
  to be seen continues the record, and the second gets a record of its own. So a label that was
  given before the split may belong to either, and the survey says so. For the same reason, a drive
  whose latest changes were all undone is taken for a clone. Should these cases ask the operator?
- **A wanted name may match files with different contents.** The plan fetches one of them, and lists
  the others. Should it fetch them all?
- **An unconfirmed file may no longer be readable.** The plan takes an extra drive if that gets it a
  confirmed copy. Should fewer trips come first?

## Rules that must always hold
1. An empty folder never overwrites a known drive's record.
2. An uncertain match never overwrites a known drive's record.
3. Files beneath a newly unreadable folder keep their last sighting, and are marked unconfirmed.
4. Each drive keeps a history of its own, and no survey erases what an earlier one saw.
5. Every wanted file is assigned to a drive that it was seen on, or is listed as not found.
6. A plan that says it has the fewest drives has the fewest.
7. A survey never writes to the drive, and one that's cut short leaves the catalog as it was.
