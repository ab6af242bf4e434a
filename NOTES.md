# Notes

## Open questions about the spec
None.

## Rules that must always hold
1. No step renames a file onto a name in use, even one that differs only in letter case.
2. A picture's companion files always share the same base name, and no other file is given it.
3. Running a plan and then its undo restores every original name exactly.
4. A plan numbers its pictures in the order of their corrected times, with no number skipped or
   repeated.
5. A saved plan's steps and undo never change, so a file that comes later may be in the undo's way. If
   `undo_blocked_by` is an empty list, the undo renames nothing onto a name in use in the plan's folders
   as they're listed.
6. Only a studio's own people see or change its data, and only its owner defines fields and templates.
7. No step renames a marked subfolder, or renames anything onto its name.
8. Loose files get the base name of the one picture that they could belong to, and are never given to
   one of several.
9. A plan that keeps names is only made if a run is in force. It never renames a kept picture's file, and
   never gives a picture a base name or a `number` that the series has used.
10. Recording changes all of a plan's listings or none, and recording a run and then its undo gives
    them back exactly. Where files only trade names, it never gives one another's camera or time,
    unless the plan is from an earlier release.
11. `standard_extensions` changes only endings: pictures have the same files, numbers and base names as
    without it. Without it, every file keeps its own ending.
12. Padding a camera's name with spaces never changes a plan's steps.

## Other rules
- Names also count as the same if they differ only in how an accent is typed, or as ß and SS do, or
  as i, ı, I and İ do. A listing with two such names is refused, since its undo would break rule 1. So
  is a second listing whose folder's name differs only in those ways. If an earlier release took such
  a listing, its shoot's plans are refused until it's replaced.
- A picture needs a raw file or a preview, known by its extension (src/names.stet). Other files,
  hidden files and names with no extension keep their names.
- Every file of a picture's base name in its folder goes along, whatever its extension. So a raw file
  of an unknown kind, such as .eip, is only renamed if it has a preview, and darktable's notes on a
  duplicate (I1_01.CR3.xmp) stay.
- A marked subfolder is never part of a picture, and nothing goes along with it. Otherwise it's like
  a file that stays: its name is in use, pictures avoid it, and it counts toward every limit on files.
  A camera or a time that's given for it has to be well formed and is read back, but has no effect.
- A file that would otherwise stay goes with a picture's file in its folder if it's named after that,
  as I1.MOV.xmp is after I1.MOV. It gives the picture no time or camera.
- Base names and cameras are matched in any letter case. A camera is just its name in the listings, so
  each body needs its own, or they share a correction and their IMG_0001s in a folder are one picture.
- Only plain spaces are padding, and they count toward a camera's 100 bytes. `pictures` shows a camera as
  it was listed. A correction for only spaces is saved, and is never used.
- A shoot shows its corrections in the order that their cameras were first corrected. Several spellings of
  one camera count once toward the limit, and are in `unused_clocks` only if no picture has that camera.
- A file whose camera is only spaces can't say which of several cameras it's from. If an earlier release
  took such a listing, its shoot's plans are refused until it's replaced.
- Files never move between folders. Pictures are numbered across all of a shoot's folders, and each
  file is renamed where it is.
- If the images of one base name in a folder name different cameras, they're different pictures. Every
  file of that name then has to name one of those cameras, or the listing is refused.
- Files in different folders are one picture if their base name, camera and second of capture match.
- A folder's files of one base name (and one camera, where the folder tells cameras apart) are *loose*
  if none is a raw file, none has a time, and one is a preview or has the extension xmp, in any case.
- Loose files join the picture of their base name that has a raw file or a time, if the shoot has
  exactly one. If they name a camera, only that camera's pictures count, and not those with no camera.
  They give it no time, camera or `{original}`. With no such picture, or several, loose files with a
  preview are a picture of their own, and others are like any notes with no picture.
- If loose files name different cameras, theirs is chosen as a picture's is. So I1.JPG's camera
  outranks I1.xmp's, and they both join that camera's picture.
- Loose notes don't prefer a file beside them that they're named after. So I1.MOV.xmp leaves I1.MOV if
  another folder has an I1.MOV.jpg with a time, as it would if that were in its own folder.
- A picture's time and camera come from its raw file, or else its preview, or else its notes. Each is
  taken from the first file that has it, and files of one kind go by name.
- A camera with no correction is taken to be right. Pictures with no time go last. Ties go by camera,
  and then by the old base name, shorter ones first. That doesn't allow for a camera's counter
  starting again, so IMG_0001 comes before an IMG_9999 of the same time.
- If a counter's highest number needs more digits than the template gives, all of its numbers get
  that many. Pictures with no time count as one day, and those with no camera as one camera.
- New base names are unique across the whole shoot. If a template gives two pictures one name, the
  later gets `-2`, the next `-3`, and so on. A picture also gets `-2` if it would take what comes
  before the first dot of a file that stays, or a name that Windows reserves, such as CON.
- A new base name has no dot, no control character and none of `/ \ : * ? " < > |`. A template with
  one is refused, and in a value each becomes `_`. Spaces at either end are dropped.
- With `standard_extensions`, the files of each picture that a plan numbers get standard endings, even if
  its base name stays. A to Z become lower case, and then a part between dots that's just jpeg or jpe
  becomes jpg, and tiff becomes tif. Skipped and kept files keep their names.
- If that would give two of a picture's files in one folder the same name, they only get lower case. So
  do its other files, in any folder, whose ending's first part is theirs in any spelling. That keeps
  I1.JPEG.xmp named after I1.JPEG and not after I1.JPG, while I1.TIFF still gets `.tif`.
- The whole plan is refused if a placeholder has no value, or a name would be empty or over 255 bytes
  with the ending that it gets.
- Anyone may join. Assistants may make shoots and plans, and only the owner deletes them.
- A plan's files count toward its maker's daily limit even if it's then refused, or is a retry, but not if
  it gets `unknown_template`, `no_run` or `too_many` for its series. A restart clears those counts.
- A listing's files count in the same way, toward a limit of their own, and replacing or deleting it
  gives nothing back. One that's malformed, has over 30,000 files or is for a shoot that its sender
  can't see is refused before it's counted. A retry past either limit still gets the first reply.
- Recording a run or an undo counts all of the plan's files toward the limit on listing, renamed or
  not, and even if it's then out of step or is a retry.
- Recording compares names exactly, so one that's listed in another letter case is out of step. Where it
  compares times, that's to the millisecond, and a camera or a time that's left out only matches another.
- Elsewhere it doesn't check cameras. If an undo brings two cameras' images back to one base name, and a
  file of that name has been listed with neither, the shoot's plans are refused until that's replaced.
- Nor does recording compare marks. An entry that's been marked as a subfolder since the plan was made
  takes its new name and keeps its mark, since the steps have already been run.
- `undo_blocked_by` also looks in a plan's folder that's now listed under another spelling, such as `A`
  for `a`, and shows that spelling. It doesn't show files that have gone, or allow for later runs' undos.
- A run that's undone and recorded again is the same run, so a plan that was made after it can be run
  again too.
- A kept picture needs no time or value, so it never gets a plan refused.
- A plan that keeps names may get 409 `out_of_step` if, while it's being made, one of the series' runs
  is undone and its plan deleted.
- Earlier releases let a shoot's first run keep names. If all the runs in force did, they're the series.
- If the series has no pictures, numbers start at `first_number`, or else at 1. They may carry on past
  the highest `first_number` that can be asked for.
- A required field is checked when a shoot is saved, so making a field required leaves older shoots
  alone. A field can't be deleted while a template or a shoot uses it.
- An invitation lets in anyone with its code, for a week. It ends sooner if the owner makes another,
  or if any assistant leaves or is dismissed.
- Deleting a shoot deletes its plans, and deleting an account deletes the studios that it owns.
