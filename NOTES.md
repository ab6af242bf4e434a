# Notes

## Open questions about the spec
None.

## Rules that must always hold
1. No step renames a file onto a name in use, even one that differs only in letter case.
2. A picture's companion files always share the same base name, and no other file is given it.
3. Running a plan and then its undo restores every original name exactly.
4. A plan numbers its pictures in the order of their corrected times, with no number skipped or
   repeated.
5. A saved plan's steps and undo never change, so a file that comes later may be in the undo's way. If
   `undo_blocked_by` is an empty list, the undo renames nothing onto a name in use in the plan's folders
   as they're listed.
6. Only a studio's own people see or change its data, and only its owner defines fields and templates.
7. No step renames a marked subfolder, or renames anything onto its name.
8. Loose files get the base name of the one picture that they could belong to, and are never given to
   one of several.
9. A plan that keeps names is only made if a run is in force. It never renames a kept picture's file, and
   never gives a picture a base name or a `number` that the series has used.
10. Recording changes all of a plan's listings or none, and recording a run and then its undo gives
    them back exactly. Where files only trade names, it never gives one another's camera or time,
    unless the plan is from an earlier release.
11. `standard_extensions` changes only endings: pictures have the same files, numbers and base names as
    without it. Without it, every file keeps its own ending.
12. Padding a camera's name with spaces never changes a plan's steps.

## Other rules
These are the rules that neither SPEC.md nor README.md gives, in the order that a shoot meets them.

### Studios and shoots
- An invitation lets in anyone with its code, for a week. It ends sooner if the owner makes another,
  or if any assistant leaves or is dismissed.
- A required field is checked when a shoot is saved, so making a field required leaves older shoots
  alone. A field can't be deleted while a template or a shoot uses it.
- Deleting a shoot deletes its plans, and deleting an account deletes the studios that it owns.

### Listings and cameras
- Names count as the same if they differ only in letter case, in how an accent is typed, as ß and SS do,
  or as i, ı, I and İ do. A listing with two such names is refused, since its undo would break rule 1.
  So is a second listing whose folder's name differs only in those ways.
- If the images of one base name in a folder name different cameras, they're different pictures. Every
  file of that name then has to name one of those cameras, or the listing is refused.
- A saved listing whose files break either of those rules gets its shoot's plans refused until it's
  replaced. An earlier release may have taken it, or a recorded undo may have brought two cameras' images
  back to one base name, beside a file that's since been listed with neither.
- Only plain spaces pad a camera's name, and they count toward its 100 bytes. `pictures` shows a camera
  as it was listed.
- A shoot shows its corrections in the order that their cameras were first corrected. A camera's
  spellings count once toward the limit, and are in `unused_clocks` only if no picture has that camera.
  A correction for only spaces is saved and counted, but is never used.

### Which files make a picture
- A picture needs a raw file or a preview, known by its extension (src/names.stet). Every file of its
  base name in its folder goes along, in any letter case and whatever its extension. So a raw file of an
  unknown kind, such as .eip, is only renamed if it has a preview, and darktable's notes on a duplicate
  (I1_01.CR3.xmp) stay. Hidden files and names with no extension always stay.
- A file that would otherwise stay goes with a picture's file in its folder if it's named after that,
  as I1.MOV.xmp is after I1.MOV. Loose files are placed first, so I1.MOV.xmp leaves I1.MOV if another
  folder has an I1.MOV.jpg with a time.
- Nothing goes along with a marked subfolder, and pictures avoid its name as they do a skipped file's.
  A camera or a time that's given for it has to be well formed and is read back, but has no effect.
- A picture's time and camera come from its raw file, or else its preview, or else its notes. Each is
  taken from the first file that has it, and files of one kind go by name. Files that join it because
  they're loose, or are named after one of its files, give it no time, camera or `{original}`.
- Where a folder tells cameras apart, each camera's files are loose or not by themselves. Elsewhere, loose
  files that name different cameras have the one that a picture would, so I1.JPG's outranks I1.xmp's.
  If no picture fits loose files, they're treated as when two do.

### Numbers and names
- A camera with no correction is taken to be right, and pictures with no time go last. Ties go by camera,
  with no camera first, and then by the old base name, shorter ones first. The last ties go by folder, in
  the order of the bytes of their names, so `B` comes before `a`. A plan's `folders` are in that order too.
- If a counter's highest number needs more digits than the template gives, all of its numbers get
  that many. Pictures with no time count as one day, and those with no camera as one camera.
- New base names are unique across the whole shoot. If a template gives two pictures one name, the
  later gets `-2`, the next `-3`, and so on. A picture also gets a suffix if it would take what comes
  before the first dot of a file that stays, or a name that Windows reserves, such as CON.
- A template is refused if its own text has a dot, a control character or one of `/ \ : * ? " < > |`. In
  a value, each of those becomes `_`. Spaces at either end of a base name are dropped.
- The whole plan is refused if a placeholder has no value, or a name would be empty or over 255 bytes
  with the ending that it gets. A kept picture needs no time or value, so it never gets a plan refused.

### Runs and series
- Recording compares names exactly, so one that's listed in another letter case is out of step. Where it
  compares times, that's to the millisecond, and a camera or a time that's left out only matches another
  that's left out. An entry that's been marked as a subfolder since takes its new name like any other.
- A run that's undone and recorded again is the same run, so a plan that was made after it can be run
  again too.
- `undo_blocked_by` also looks in a plan's folder that's now listed under another spelling, such as `A`
  for `a`, and shows that spelling. It doesn't show files that have gone, or allow for later runs' undos.
- If all the runs in force kept names, as earlier releases allowed, they're the series. If the series has
  no pictures, numbers start at `first_number`, or else at 1. They may carry on past the highest
  `first_number` that can be asked for.
- A plan that keeps names may get 409 `out_of_step` if, while it's being made, one of the series' runs
  is undone and its plan deleted.

### Daily limits
- A listing, a plan or a recording counts toward its sender's limit even if it's then refused or is a
  retry, and replacing or deleting it gives nothing back. A retry past a limit still gets the first reply,
  and a restart clears the counts.
- Some refusals come before the count. They're of a request that's malformed or is for a shoot that its
  sender can't see, a listing of over 30,000 files, and a plan that gets `unknown_template`, `no_run` or
  `too_many` for its series.
