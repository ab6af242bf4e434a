# Reviews

The owner has decided all of the points below. The first review's 1, 2 and 7 and the second's 1 and 2 are
fixed. The rest stay as they are, and README.md gives them as limits.

## 2027-01-07, after standard extensions

**No bug found.** One promise in the documents is too strong (1, below), and some rules could hurt a user.

Tried on the built server:
- The ticket's cases 1, 3 and 4, the refusals of its case 6, and odd names, endings, times, offsets,
  patterns and JSON.
- 5,410 drawn shoots, as series of up to four runs. Their 26,664 plans, half with `standard_extensions`,
  were run and undone on a pretend disk by a checker of my own. One of each pair was recorded and undone.
- Ten shoots of 30,000 files: a ring, one name for all, one picture, and the longest names. Most were
  planned in about a second or less. The slowest Unicode took 5 s, and memory peaked at about 450 MB.
- A stranger and an assistant on 20 routes, a dismissed assistant, repeated keys, eight callers at once,
  paging, the last file of the daily limit on listing, and 12 kills while recording.

Not tried: earlier releases' data, which test/upgrade.stet covers, and a series of 30 runs.

### For the owner to decide

I saw each of these. They're worst first, and the template is `{client}_{counter}` unless another is given.

1. **An undo can overwrite a file that came later.** Run and record a plan that renames `IMG_0001.CR3`.
   Copy a late card's `IMG_0001.CR3` into that folder, and list it again. The plan's undo still renames the
   first picture onto `IMG_0001.CR3`. Recording it gets 409, but that comes after the steps are run, and
   `is_stale` is no warning, since it's true after any recorded run. Rule 5 in NOTES.md says that an undo
   "still works" after the listings change. README.md said so too, and now warns of this. Should a plan
   show whether its undo fits today's listings?
2. **Listing again and then recording can swap pictures' times.** List `Lee_0001.JPG` (R5, 10:00) and
   `Lee_0002.JPG` (Z8, 10:30), and correct the Z8 by -3600. The plan swaps the names. Run it, list the folder
   as it now is, and POST to `/run`. That gets 200, since the names are the same set, and swaps them a second
   time in the listing. Each file then has the other's camera and time, and the next plan puts them back in
   the wrong order. Should recording compare cameras and times too?
3. **Companions in different folders are parted without warning if they're listed unevenly.** raw/`I1.CR3`
   by name alone and jpg/`I1.JPG` (R5, 10:00) get two numbers. A lister that can't read raw files would do
   that to a whole shoot. So do two with one time, if only one names its camera. An `I1.xmp` with a time and
   no camera, or an `I1.CR3.pp3`, in a folder of its own is skipped while its raw file is renamed.
4. **Names alone decide, as README.md says.** A name-only `I1.JPG` joins the shoot's only `I1.CR3`, whoever
   took it. With `keep_names`, a late `I1.JPG` becomes `Lee_0002.JPG` though its camera and time are those
   of `Lee_0001.CR3`. Under `{original}`, another camera's late `I1.JPG` is kept, so two pictures share a name.
5. **A clash of endings isn't flagged, and reaches further than it has to** (the open question in NOTES.md).
   With `I1.JPG` and `I1.JPEG` in one folder, that picture's only JPEG in another folder also ends in `.jpeg`,
   which the lab's form won't take. So does a lone `I1.JPEG` that has both `I1.JPEG.xmp` and `I1.JPG.xmp`.
6. **A video's notes go with its thumbnail.** Of `M1.MOV`, `M1.MOV.xmp` and `M1.MOV.jpg`, the last two become
   `Lee_0001.xmp` and `Lee_0001.jpg`, and the video is skipped. If it goes along with a raw file, it gets
   another number than its notes.
7. **Some folders can't be listed whole.** The `Icon\r` file that macOS puts in a folder with its own icon gets
   the listing a 400, though README.md says to list everything. Leaving it out is safe.
8. A `taken_at` with only a date is taken as midnight, so that picture comes first in its day.

## 2027-01-07, a second review of the same code

**No bug found.** This one looked where the first didn't. The first one's eight points are still open.

Tried on the built server:
- Data from four earlier releases, built from the history and each stopped cleanly and by a kill. Their
  listings, clocks and plans read as they did, and their plans could be recorded and undone.
- 1,900 drawn shoots with odd Unicode and endings, sent to this release and the last. Without
  `standard_extensions`, all 5,567 plans were the same in both. With it, only the steps differed, and
  once one was recorded, a plan that keeps names had nothing left to rename.
- A series of 30 runs of 30,000 pictures, each with its own day and camera, and names that are slow to
  compare. The numbers carried on, and the 31st plan got 409. The slowest plan took 53 s on a busy machine,
  memory peaked at about 550 MB, and another studio's writes never took more than 0.6 s.
- Up to eight shoots of 30,000 files at once, in 1 GB. With ordinary names all went through. With the longest,
  some got 500 or 503 for lack of memory once there were four, and retries with their keys made one plan each.
- Callers racing past the quotas on studios, assistants, fields, templates, shoots, folders, clocks and plans,
  and past the daily limit on planning. An edit, a recorded run and a deletion while a plan was being made.
- Deleting an account and then killing the server, and joining again under a deleted account's name.
- Each file of a small store cut short, changed or removed, writes that fail for lack of room, and a second
  server on the same data. The saved plan read back whole or the server refused to start, and a refused
  listing left nothing behind.
- Odd folder and camera names in paths, a key used for another request, and README.md's example.

Not tried: whatever needs days to pass, such as an invitation's end or a daily limit's renewal.

### For the owner to decide

I saw each of these, and each follows the rules as they're written. They're worst first, and the template
is `{client}_{counter}` unless another is given.

1. **`keep_names` keeps nothing if the run wasn't recorded, and doesn't say so.** Run a plan that makes
   `Lee_0001.CR3` (R5, 10:00), and list the folder again without recording it. List a late `D1.NEF` (Z8, 09:00).
   A plan with `keep_names` gives `Lee_0001` to the late picture, and renames the delivered one to `Lee_0002`.
   Recording the first plan now gets 409, until the old names are listed again. Shoots that were renamed
   before runs could be recorded are in this position. Should such a plan be refused, or carry a warning?
2. **A space after a camera's name makes it another camera.** Some cameras pad that name in their files. In
   one folder, `I1.CR3` (`"R5"`, 10:00) and `I1.JPG` (`"R5 "`, 10:00) get two numbers. A correction for R5 moves
   only the raw file, and `unused_clocks` is empty. Should spaces at either end be ignored, or refused?
3. **Some phones' companions are parted, since their base names differ.** A Pixel's `PXL_1.RAW-01.COVER.jpg`
   and `PXL_1.RAW-02.ORIGINAL.dng`, with one camera and time, become `Lee_0001.jpg` and `Lee_0002.dng`. An
   iPhone's `IMG_O1.AAE` is skipped while `IMG_1.HEIC` and `IMG_1.AAE` are renamed.
4. **`{original}` can change a base name that needn't change,** which matters if it's used just to tidy endings.
   With a skipped video/`IMG_1.MOV`, a/`IMG_1.JPG` becomes `IMG_1-2.jpg`. And of a/`A.jpg` (R5, 10:00), b/`A.jpg`
   (Z8, 11:00) and a/`A-2.jpg` (R5, 12:00), the second takes the third's name, and the third becomes `A-2-2.jpg`.
   Should a suffix pass over names that other pictures want?
