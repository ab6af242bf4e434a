# Photo Naming Schemes

An HTTP service where a studio defines file naming templates and gets collision-free rename plans
that keep each photograph's companion files together. It never touches the photographs. You send it
listings, and run the steps that it returns.

## Running it

    stet build
    tmp/main

It listens on 127.0.0.1:8080 and keeps its data in data/. `HOST`, `PORT` and `DATA` change those,
and `HOSTS` lists the public names that it answers to. Allow it 1 GB of memory for the largest shoots.

## An example

```sh
api() { curl -s -X "$1" "127.0.0.1:8080$2" -H "Authorization: Bearer $TOKEN" ${3:+--json "$3"}; echo; }
pick() { python3 -c "import json, sys; print(json.load(sys.stdin)['$1'])"; }

TOKEN=$(curl -s 127.0.0.1:8080/join --json '{"name": "ann", "password": "a long password"}' | pick token)
STUDIO=/studios/$(api POST /studios '{"name": "Golden Hour"}' | pick id)
api PUT $STUDIO/fields/client '{"label": "Client", "required": true}'
api PUT $STUDIO/templates/wedding '{"pattern": "{date}_{client}_{counter:3}"}'

SHOOT=$STUDIO/shoots/$(api POST $STUDIO/shoots '{"title": "June", "fields": {"client": "Lee"}}' | pick id)
api PUT $SHOOT/listings/card1 '{"files": [
  {"name": "IMG_1.CR3", "camera": "R5", "taken_at": "2027-06-12T14:00:00"}, {"name": "IMG_1.xmp"}]}'
api PUT $SHOOT/listings/card2 '{"files": [
  {"name": "DSC_7.NEF", "camera": "Z8", "taken_at": "2027-06-12T14:50:00"}]}'
api PUT $SHOOT/clocks/Z8 '{"offset_seconds": -3600}'

api GET $SHOOT/plans/$(api POST $SHOOT/plans '{"template": "wedding"}' | pick id)
```

The Z8's clock was an hour fast, so its picture comes first. The plan's `folders` are:

```json
[{"folder": "card1",
  "steps": [{"from": "IMG_1.CR3", "to": "20270612_Lee_002.CR3"}, {"from": "IMG_1.xmp", "to": "20270612_Lee_002.xmp"}],
  "undo": [{"from": "20270612_Lee_002.xmp", "to": "IMG_1.xmp"}, {"from": "20270612_Lee_002.CR3", "to": "IMG_1.CR3"}]},
 {"folder": "card2",
  "steps": [{"from": "DSC_7.NEF", "to": "20270612_Lee_001.NEF"}],
  "undo": [{"from": "20270612_Lee_001.NEF", "to": "DSC_7.NEF"}]}]
```

## Running a plan

- **List everything in each folder,** including subfolders and files that aren't photographs. A plan
  can only avoid the names that it was told about. Mark each subfolder with `"is_folder": true`, and
  it keeps its name. Unmarked, one called `01. Ceremony` would be renamed along with `01.jpg`. No
  name may have a control character, except a Mac folder's icon, which is exactly `"Icon\r"` in JSON.
- Give each camera body its own name, even if two are the same model. Letter case and spaces at either
  end are ignored, and a name of only spaces is no camera. If an older shoot has corrections under
  several such spellings, the first that it shows is used, and saving or deleting one affects them all.
- List times with their fractions of a second, as in `2027-06-12T14:00:00.250`, if the camera records
  them. A camera's ties go by name, so if its counter starts again, `IMG_0001` comes before an
  `IMG_9999` of the same time. A `taken_at` with only a date is taken as midnight.
- Run each folder's `steps` in order, and its `undo` in order to take them back. If you stopped after
  n steps, run just the last n of the undo.
- A temporary name such as `renaming-1.tmp` appears only where files trade names in a ring, or a name
  changes only in case.
- Don't start a plan whose `is_stale` is true: the shoot, its listings or its clocks have been edited
  since, or a run or an undo has been recorded. If you already ran it, you can still record it, as long
  as its folders are listed as they were.
- **Before you undo a plan, list its folders again and look at its `undo_blocked_by`.** A late card may
  have brought back an old name such as `IMG_0001.CR3`, and the undo would overwrite that file. It has
  the form of `skipped`, with each listed entry that the run didn't leave and whose name the undo renames
  onto, even as a temporary one. Move those out, and list again until it's empty. It's null unless the
  plan's run is in force (see below), and summaries don't have it.
- `pictures` has each picture's number, new base name, corrected time and files. `skipped` has the
  other files and the subfolders, which keep their names, and `unused_clocks` the corrections that
  match no picture's camera.

## Recording a run

Once you've run all of a plan's steps, POST to its `/run`, and once you've run all of its undo, to its
`/undo`. The listings of its folders then take the resulting names, so you needn't list them again.
Their entries keep their order, camera, time and mark. Either makes all of the shoot's plans stale.

A run is *in force* until its undo is recorded. Its plan's `is_run` is then true, and deleting the plan
gets 409 `is_run`, though the shoot may be deleted. Recording gets 409 `out_of_step`, with the reason,
and changes nothing, unless:
- For a run, the same runs are in force as when the plan was made, and each of its folders is listed
  with exactly the names that it was made from, in any order.
- For an undo, it's the latest run in force, and each of its folders is listed with exactly the names
  that the run left.
- Where the steps leave a folder with exactly the names that it had, as when two files swap, each file
  that they rename there is listed with the camera and time that it had when the plan was made, or for
  an undo, that the run left it with. Plans from earlier releases aren't checked for this.

So record before you list the folders again. If you've already listed them, first list them as they
were before the steps.

## Keeping names when a late card comes

List the card, and make a plan with `"keep_names": true`. It carries on from the shoot's *series*,
which is the latest run in force that didn't keep names and those after it. With no run in force it
gets 409 `no_run`, so record the run first.
- A picture is *kept* if its base name, in any letter case, is one that the series gave. Its files keep
  their names wherever they now are, and are in the plan's `kept`, which has the form of `skipped`.
  Its camera still counts for `unused_clocks`.
- The other pictures are numbered by corrected time from one past the series' highest number, even if
  they were taken earlier. `first_number` may start them higher, and a lower one gets 422 `number_used`.
- `{day_counter}` and `{camera_counter}` carry on after the series' pictures of that day or camera, as
  their plans show them. Widths go by the new plan's numbers.
- A picture that wants one of the series' base names gets the next free suffix. Those names and numbers
  stay used even if their pictures are no longer listed.
- Once the series has 30 runs, such a plan gets 409 `too_many`.

**To carry on from names that were never recorded,** list the folders with just the delivered files, and
make a plan that doesn't keep names, with the template, `first_number` and corrections that named them.
Check that it has no steps, and record its run. Then list the late card, and make a plan that keeps names.
If the numbers have gaps, use `{original}` for the first plan, and give the second a `first_number`.

**Record every run.** Once one is in force, a later run that wasn't recorded goes unnoticed, and a plan
that keeps names may rename its files.

**Names alone decide.** A late picture that happens to have one of the series' names is kept, as is likely
under `{original}`, so two pictures then share it. A late preview doesn't join a raw file that's already
been renamed, even if their camera and time match.

## Companions in folders of their own

Files of one base name in different folders are one picture if their camera and second match. Previews
and XMP files may also be listed with no time. They're then *loose*, along with their folder's other
files of that base name, unless one of those is a raw file or has a time. Loose files join the picture
of that base name that has a raw file or a time, if the shoot has exactly one. If they name a camera,
only that camera's pictures count.

**Cameras reuse names, so this can't always be right.** If one camera's `I1.JPG` is listed by name
alone, and the only other `I1` is another camera's raw file, they're taken for one picture. If two
pictures fit, the loose files join neither: a preview gets a number of its own, and notes stay. List
each file's camera and time where you can, and look at `pictures` and `skipped` before you run a plan.

Some companions are parted, with no warning:
- **Those that are listed unevenly in different folders.** A raw file by name alone and its JPEG with a
  time get two numbers, and so do two with one time if only one names its camera. In a folder of its own,
  an `I1.CR3.pp3` is skipped, and so is an `I1.xmp` that has a time but not its picture's camera.
- **Those whose base names differ.** A Pixel's `PXL_1.RAW-01.COVER.jpg` and `PXL_1.RAW-02.ORIGINAL.dng` get
  two numbers, and an iPhone's `IMG_O1.AAE` is skipped while `IMG_1.HEIC` is renamed.
- **A video and its notes, if it has a thumbnail.** `M1.MOV.xmp` goes with `M1.MOV.jpg`, and not `M1.MOV`.

## Templates

| Placeholder | Gives |
|-|-|
| `{client}` | The shoot's value for that field |
| `{date}`, `{time}` | The corrected time, as `YYYYMMDD` and `hhmmss` |
| `{date:YYYY-MM-DD_hhmm}` | The same, in a format made of `YYYY YY MM DD hh mm ss SSS`, `-`, `_` and spaces |
| `{counter}`, `{counter:5}` | The picture's number, with at least 4 digits or as many as you give |
| `{day_counter}`, `{camera_counter}` | Its number within its day or its camera, which take a width too |
| `{camera}`, `{original}` | Its camera, and the base name that it has now |
| `{venue\|client\|'wedding'}` | The first of these that has a value. `''` allows none |

A template makes the base name. Each file keeps its own ending, such as `.CR3` or `.CR3.xmp`, unless the
template has `"standard_extensions": true`. The files of every picture that a plan numbers then get
standard endings, even if its base name stays. Skipped and kept files keep their names.
- A to Z become lower case, so `.CR3` becomes `.cr3`.
- A part between dots that's then just `jpeg` or `jpe` becomes `jpg`, and `tiff` becomes `tif`. So
  `.JPEG.XMP` becomes `.jpg.xmp`.

**Two files can't have one name.** If a picture has both `I1.JPG` and `I1.JPEG` in one folder, its JPEGs
and their notes only get lower case, in all of its folders, so those two end in `.jpg` and `.jpeg`. The
same goes for any two endings that would clash, even notes' such as `I1.JPEG.xmp` and `I1.JPG.xmp`. The plan
is still made, and doesn't flag it. Move or delete one, list the folder again, and plan again.

**`{original}` can still change a base name.** It gets a suffix such as `-2` if an earlier picture or a
skipped file in any folder has that name, and a suffix can take the name that a later picture has now.

## Routes

Bodies are JSON. `S` is `/studios/:studio`, and `H` is `S/shoots/:shoot`. Any of a studio's people may
use a route, unless its method is in bold, which means only the owner.

| Path | Methods | Body |
|-|-|-|
| `/join`, `/login` | POST | `name`, `password`. Returns the bearer `token` |
| `/logout`, `/me` | POST, DELETE | To delete an account, `password` |
| `/studios` | POST, GET | `name` |
| `S` | GET, **DELETE** | |
| `S/invitation` | **POST** | None. Returns a `code` |
| `S/assistants` | POST, by whoever is joining | `code` |
| `S/assistants/:member` | **DELETE**, or to leave | |
| `S/fields`, `S/templates` | GET | |
| `S/fields/:field` | **PUT**, **DELETE** | `label`, `required` |
| `S/templates/:template` | **PUT**, **DELETE** | `pattern`, and `standard_extensions`, which is false if left out |
| `S/shoots` | POST, GET | `title`, `fields` |
| `H` | GET, PUT, **DELETE** | `title`, `fields` |
| `H/listings/:folder` | PUT, GET, DELETE | `files`, each with `name`, `camera` and `taken_at` if known, and `is_folder` if it's a subfolder |
| `H/clocks/:camera` | PUT, DELETE | `offset_seconds` to add, or what a `camera_time` was in `true_time` |
| `H/plans` | POST, GET | `template`, `first_number` for `{counter}`, and `keep_names`. Returns a summary |
| `H/plans/:plan` | GET, **DELETE** | |
| `H/plans/:plan/run`, `H/plans/:plan/undo` | POST | None. Returns the plan's summary |

Times are as a clock shows them, with no zone. A list has `items`, and a `next` to pass as `?from=`.
An error has an `error` code, a `message`, and often a `field` or `details`. A write that repeats an
`Idempotency-Key` header isn't done twice. `GET /healthz` says whether the server is up.

A shoot may have 30,000 files in 100 folders, and 100 clock corrections. A studio may have 2,000
shoots, 5,000 plans, 100 templates, 50 fields and 100 assistants, and a member may own 10 studios.
In any 24 hours a member may list 3 million files and plan 3 million, and past either gets 429.
Subfolders count as files, and recording a run or an undo counts as listing all of the plan's.

**These limits are for each account, and anyone may join.** So a server that strangers can reach can
still be filled, or kept busy: a plan that keeps names reads all of its series, which takes seconds for
the longest, but only the files that are listed count toward the limit.

## What's proved, and what's tested

The proofs are about each folder as it's listed. They don't cover files that weren't listed.

Proved, of every plan's steps, in its folders as they were listed when it was made:
- Each step renames a file that exists onto a name that no file has at that moment, in any letter case.
- No step renames a marked subfolder, or renames anything onto its name.
- Running the steps and then their undo gives every file its exact name back, and the undo's steps
  are just as safe. That holds for a plan that was stopped partway too.
- After the steps, each file in `pictures` has its picture's `base` and then an ending. Every other file
  has the name that it had.
- Without `standard_extensions`, each file keeps its ending. With it, each file in `pictures` gets the
  standard one, except in a clash: if a picture has `I1.JPG` and `I1.JPEG` in one folder, its JPEGs and
  their notes only get lower case.
- `standard_extensions` makes no difference to `pictures`, `skipped` or `kept`.

Proved, of every plan's names and numbers:
- Each picture that isn't kept is in `pictures` once, with just its own files. `kept` has the kept
  pictures' files, and `skipped` has the rest.
- Each picture's time is moved by exactly its camera's offset. Numbers count up in the order of those
  times, with none skipped or repeated, and pictures with no time come last.
- A base name is what the template gives for that number and time, followed by nothing but dashes
  and digits. It has no dot, no ASCII control character and none of `/ \ : * ? " < > |`.
- No two in `pictures` have the same base name, and no skipped or kept file's name begins with one of
  those and a dot.
- Every picture whose base name the series gave is kept, and no step touches its files. No other is
  kept, unless two names have one SHA-256 digest.
- No picture gets a base name or a number that the series has used.
- A plan that's asked to keep names is only made if a run is in force.

Proved, of which files make a picture:
- Every raw file and preview is in a picture, unless its name begins with a dot. No marked subfolder is.
- A picture's images all had one base name, and its other files' names began with that and a dot.
- Files of one base name in a folder are never parted, unless several cameras' images have that name.
  Then each camera's files stay together.
- If `I1.MOV` is in a picture, notes that are named after it in its folder, such as `I1.MOV.xmp`, are
  never skipped. They may be in another picture, though, as they are if there's an `I1.MOV.jpg`.
- Placing loose files puts them with the one picture that they could belong to, and never with one of
  several. It moves no other files, and changes no picture's time, camera or old name.

Proved, of listings:
- The check of a listing refuses just those with two names that count as the same, or with a file that
  doesn't say which of several cameras it's from. No plan is made from such a listing.
- Recording a run or an undo in a listing gives each entry the name that the steps leave it with, and
  changes nothing else. Its check of names refuses just a listing with an unexpected name, or the wrong
  number of them. Recording a run and then its undo gives the listing back exactly.
- Of a folder that's left with the names that it had, a plan notes each renamed file's camera and time,
  and of other folders none. The check of those finds a file just if one of them is listed with others.
- The search of a listing for what blocks an undo finds just the entries that the run didn't leave and
  that the undo renames onto. If it finds none, no step of the undo renames onto a name in use there,
  whatever has come or gone since the run.
- A request to list a folder counts exactly its files toward its sender's daily limit, once, before the
  listing is saved. Recording counts at least the files of each listing that it saves, and no plan is
  made until a limit has let it through.

Proved, of who may do what, if sign-in is right about who's calling:
- A studio's fields, templates, shoots, listings and plans can only be read for someone who works
  there. The check of a caller's role lets in everyone who has that role.
- A saved plan never changes, and only the owner deletes one or its shoot.
- Only the owner changes a studio's fields and templates, and only its people its shoots and listings.
- Only the owner changes the studio itself, though someone may leave, or join while it has an invitation.

Where those proofs stop, and only tests go on:
- Which names count as the same, beyond the case of A to Z, which are accepted, and which extensions
  are images.
- Which cameras are the same, that padding never changes a plan's steps, and which of a camera's
  corrections is used.
- That two cameras' files of one name are two pictures, which files in different folders are one
  picture, which picture `I1.MOV.xmp` joins, which file gives a picture its time and camera, and how
  ties are ordered.
- Which files are loose, which pictures they could belong to, and that they stay where they're placed.
- What a template writes, which camera and old name it's given, and the counters by day and by camera.
- That only a name that's taken gets a suffix such as `-2`, and which suffix.
- That notes are still named after their image once both have standard endings.
- That a new name has at most 255 bytes, and isn't one that Windows reserves.
- That a plan is made whenever one should be.
- Which runs are in force, which are the series, and where its numbers carry on from. That a plan isn't
  deleted while its run is in force.
- When a run or an undo may be recorded, which names, cameras and times it expects, and that it changes
  all of its listings or none.
- That `undo_blocked_by` has what that search finds in each of the plan's folders, in order, and when
  it's null.
- That a plan is made from the shoot's own listings, marks, clocks and series, with the first number and
  the template that were asked for. That it's saved and sent as it was made, with its undo and `is_stale`.
- That data from earlier releases reads as it did, and recovery from crashes.
- How much the daily limits allow, how many files a plan counts, and whose limit a plan or a recording
  uses. That one studio can't fill the memory or hold up others' writes.
- That joining takes the right code, in time. That an outsider learns nothing from a count or a refusal,
  nor a dismissed assistant from a retry.

Checked as the server runs, and not proved: the quotas, and that the cleanup after a deletion has the
right rows. Making a plan checks that its saved template parses, that each picture has a file, and that
a file such as `I1.MOV.xmp` begins with its picture's base name.

The tests compare drawn shoots' plans with a slow model of the rules, and run them on a pretend disk.
Those have pictures across folders, loose files, several cameras in a folder, subfolders, missing
times and cameras, padded cameras, corrections that cross midnight, and other first numbers. Other drawn
folders have files that are named after each other, or whose standard endings clash. Drawn shoots are
planned with `standard_extensions` and without. They also follow one another as a series, and recording
their plans has to agree with the pretend disk. So does `undo_blocked_by` once drawn files have come and
gone, and recording in folders that were listed too early. A 9,000-file wedding's plans are run on a real
disk, and recorded.
slow/longest_series.stet, which `stet test` doesn't run, makes 30 runs of 30,000 pictures.
