# Notes

## Open questions about the spec
- **Which files are one picture?** The spec names a raw file, a preview and a notes file. Here every
  file with the same base name goes along, whatever its extension, so that an unknown kind of
  companion is never left behind.
- **Do files move between folders?** Here they don't. Each folder is listed by itself, pictures are
  numbered across all of a shoot's folders, and each file is renamed where it is.
- **Should a template that gives two pictures one name be refused?** Here it isn't. The later
  picture gets `-2`, the next `-3`, and so on.
- **Who makes shoots and plans?** The spec doesn't say. Here assistants may, but only the owner
  deletes them, since a deleted plan takes its undo with it.

## Rules that must always hold
1. No step renames a file onto a name in use, even one that differs only in letter case.
2. A picture's companion files always share the same base name, and no other file is given it.
3. Running a plan and then its undo restores every original name exactly.
4. Pictures are numbered in the order of their corrected times, with no number skipped or repeated.
5. A saved plan never changes, so its undo still works after the listings or the template have.
6. Only a studio's own people see or change its data, and only its owner defines fields and templates.
