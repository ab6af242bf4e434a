# Reviews

## 2027-01-07, after standard extensions

**No bug found.** One promise in the documents is too strong (1, below), and some rules could hurt a user.

Tried on the built server:
- The ticket's cases 1, 3 and 4, the refusals of its case 6, and odd names, endings, times, offsets,
  patterns and JSON.
- 5,410 drawn shoots, as series of up to four runs. Their 26,664 plans, half with `standard_extensions`,
  were run and undone on a pretend disk by a checker of my own. One of each pair was recorded and undone.
- Ten shoots of 30,000 files: a ring, one name for all, one picture, and the longest names. Most were
  planned in about a second or less. The slowest Unicode took 5 s, and memory peaked at about 450 MB.
- A stranger and an assistant on 20 routes, a dismissed assistant, repeated keys, eight callers at once,
  paging, the last file of the daily limit on listing, and 12 kills while recording.

Not tried: earlier releases' data, which test/upgrade.stet covers, and a series of 30 runs.

### For the owner to decide

I saw each of these. They're worst first, and the template is `{client}_{counter}` unless another is given.

1. **An undo can overwrite a file that came later.** Run and record a plan that renames `IMG_0001.CR3`.
   Copy a late card's `IMG_0001.CR3` into that folder, and list it again. The plan's undo still renames the
   first picture onto `IMG_0001.CR3`. Recording it gets 409, but that comes after the steps are run, and
   `is_stale` is no warning, since it's true after any recorded run. Rule 5 in NOTES.md says that an undo
   "still works" after the listings change. README.md said so too, and now warns of this. Should a plan
   show whether its undo fits today's listings?
2. **Listing again and then recording can swap pictures' times.** List `Lee_0001.JPG` (R5, 10:00) and
   `Lee_0002.JPG` (Z8, 10:30), and correct the Z8 by -3600. The plan swaps the names. Run it, list the folder
   as it now is, and POST to `/run`. That gets 200, since the names are the same set, and swaps them a second
   time in the listing. Each file then has the other's camera and time, and the next plan puts them back in
   the wrong order. Should recording compare cameras and times too?
3. **Companions in different folders are parted without warning if they're listed unevenly.** raw/`I1.CR3`
   by name alone and jpg/`I1.JPG` (R5, 10:00) get two numbers. A lister that can't read raw files would do
   that to a whole shoot. So do two with one time, if only one names its camera. An `I1.xmp` with a time and
   no camera, or an `I1.CR3.pp3`, in a folder of its own is skipped while its raw file is renamed.
4. **Names alone decide, as README.md says.** A name-only `I1.JPG` joins the shoot's only `I1.CR3`, whoever
   took it. With `keep_names`, a late `I1.JPG` becomes `Lee_0002.JPG` though its camera and time are those
   of `Lee_0001.CR3`. Under `{original}`, another camera's late `I1.JPG` is kept, so two pictures share a name.
5. **A clash of endings isn't flagged, and reaches further than it has to** (the open question in NOTES.md).
   With `I1.JPG` and `I1.JPEG` in one folder, that picture's only JPEG in another folder also ends in `.jpeg`,
   which the lab's form won't take. So does a lone `I1.JPEG` that has both `I1.JPEG.xmp` and `I1.JPG.xmp`.
6. **A video's notes go with its thumbnail.** Of `M1.MOV`, `M1.MOV.xmp` and `M1.MOV.jpg`, the last two become
   `Lee_0001.xmp` and `Lee_0001.jpg`, and the video is skipped. If it goes along with a raw file, it gets
   another number than its notes.
7. **Some folders can't be listed whole.** The `Icon\r` file that macOS puts in a folder with its own icon gets
   the listing a 400, though README.md says to list everything. Leaving it out is safe.
8. A `taken_at` with only a date is taken as midnight, so that picture comes first in its day.
