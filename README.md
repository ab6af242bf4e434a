# Photo Naming Schemes

After a wedding, a photographer has thousands of files from several cameras whose clocks disagree. This
HTTP service works out how to rename them. It keeps each picture's raw file, preview and notes together,
numbers the pictures by their corrected times, and names them by the studio's template.

It never touches the photographs. You send it a *listing* of each of a shoot's folders, and it returns a
*plan*, which has the renames in an order that overwrites nothing, and the steps that undo them. You run
those yourself. Pictures are numbered across all of the folders, but each file is renamed where it is.

## Starting the server

    stet build
    tmp/main

It listens on 127.0.0.1:8080 and keeps its data in data/. `HOST`, `PORT` and `DATA` change those,
and `HOSTS` lists the public names that it answers to. Allow it 1 GB of memory for the largest shoots.

## Renaming a shoot

Run these in another terminal, with bash, curl and Python 3. They make three empty files in a new folder,
and then join the service, open a studio and give it a template.

```sh
cd "$(mktemp -d)" && mkdir card1 card2 && touch card1/IMG_1.CR3 card1/IMG_1.xmp card2/DSC_7.NEF

api() { curl -s -X "$1" "127.0.0.1:8080$2" -H "Authorization: Bearer $TOKEN" ${3:+--json "$3"}; echo; }
pick() { python3 -c "import json, sys; print(json.load(sys.stdin)['$1'])"; }

TOKEN=$(curl -s 127.0.0.1:8080/join --json '{"name": "ann", "password": "a long password"}' | pick token)
STUDIO=/studios/$(api POST /studios '{"name": "Golden Hour"}' | pick id)
api PUT $STUDIO/fields/client '{"label": "Client", "required": true}'
api PUT $STUDIO/templates/wedding '{"pattern": "{date}_{client}_{counter:3}"}'
```

Add a shoot, list its two folders, correct a camera whose clock was an hour fast, and make a plan.

```sh
SHOOT=$STUDIO/shoots/$(api POST $STUDIO/shoots '{"title": "June", "fields": {"client": "Lee"}}' | pick id)
api PUT $SHOOT/listings/card1 '{"files": [
  {"name": "IMG_1.CR3", "camera": "R5", "taken_at": "2027-06-12T14:00:00"}, {"name": "IMG_1.xmp"}]}'
api PUT $SHOOT/listings/card2 '{"files": [
  {"name": "DSC_7.NEF", "camera": "Z8", "taken_at": "2027-06-12T14:50:00"}]}'
api PUT $SHOOT/clocks/Z8 '{"offset_seconds": -3600}'

PLAN=$SHOOT/plans/$(api POST $SHOOT/plans '{"template": "wedding"}' | pick id)
api GET $PLAN
```

The Z8's picture was really taken at 13:50, so it comes first. The plan's `folders` are:

```json
[{"folder": "card1",
  "steps": [{"from": "IMG_1.CR3", "to": "20270612_Lee_002.CR3"}, {"from": "IMG_1.xmp", "to": "20270612_Lee_002.xmp"}],
  "undo": [{"from": "20270612_Lee_002.xmp", "to": "IMG_1.xmp"}, {"from": "20270612_Lee_002.CR3", "to": "IMG_1.CR3"}]},
 {"folder": "card2",
  "steps": [{"from": "DSC_7.NEF", "to": "20270612_Lee_001.NEF"}],
  "undo": [{"from": "20270612_Lee_001.NEF", "to": "DSC_7.NEF"}]}]
```

Run each folder's `steps` in order, and then *record* the run, which tells the service that you have.

```sh
rename_by() {
  api GET $PLAN | python3 -c '
import json, os, sys
for it in json.load(sys.stdin)["folders"]:
    for step in it[sys.argv[1]]:
        os.rename(os.path.join(it["folder"], step["from"]), os.path.join(it["folder"], step["to"]))
' "$1"
}

rename_by steps
api POST $PLAN/run | pick is_run      # True
echo */*    # card1/20270612_Lee_002.CR3 card1/20270612_Lee_002.xmp card2/20270612_Lee_001.NEF
```

The run is now *in force*, which means that it has been recorded and its undo hasn't. To take it back,
see that nothing is in the undo's way, run each folder's `undo` in order, and record that.

```sh
api GET $PLAN | pick undo_blocked_by  # []
rename_by undo
api POST $PLAN/undo | pick is_run     # False
echo */*    # card1/IMG_1.CR3 card1/IMG_1.xmp card2/DSC_7.NEF
```

## What a plan has

Making, listing or recording a plan returns its *summary*, which has these fields.

| Field | What it has |
|-|-|
| `id`, `created_at` | The plan's id, and when it was made |
| `template`, `pattern` | The template's name, and the pattern that it had then |
| `picture_count`, `step_count` | How many pictures the plan numbers, and how many steps it takes |
| `unused_clocks` | The cameras that have a correction but no picture, most likely from a misspelling |
| `is_stale` | Whether the shoot, its listings or its clocks have been edited since, or a run or an undo recorded |
| `is_run` | Whether its run is in force |

Reading a plan returns those, and these as well. A picture's *base name* is what its files' names begin
with, such as `IMG_1`, and the rest of each name is its *ending*.

| Field | What it has |
|-|-|
| `folders` | Each folder's `steps` and `undo` |
| `pictures` | Each picture's `number`, new `base` name, `camera`, corrected `time` and `files` |
| `skipped` | The `folder` and `name` of each subfolder, and of each file that's in no picture. They keep their names |
| `kept` | In the same form, the files that keep the names that an earlier run gave them (see below) |
| `undo_blocked_by` | In the same form, what's in the undo's way. It's null unless the plan's run is in force |

A step only uses a temporary name, such as `renaming-1.tmp`, where files trade names in a ring or a name
changes only in case.

## Before you rename real files

- **List everything in each folder,** including subfolders and files that aren't photographs. A plan
  can only avoid the names that it was told about. Mark each subfolder with `"is_folder": true`, and
  it keeps its name. Unmarked, one called `01. Ceremony` would be renamed along with `01.jpg`. No
  name may have a control character, except a Mac folder's icon, which is exactly `"Icon\r"` in JSON.
- **Give each camera body its own name,** even if two are the same model, or they're taken for one camera.
  Letter case and spaces at either end are ignored, and a name of only spaces is no camera. If an older
  shoot has corrections under several such spellings, the first that it shows is used, and saving or
  deleting one affects them all.
- **List times with their fractions of a second,** as in `2027-06-12T14:00:00.250`, if the camera records
  them. A camera's ties go by name, so if its counter starts again, `IMG_0001` comes before an
  `IMG_9999` of the same time. A `taken_at` with only a date is taken as midnight.
- **Don't start a plan whose `is_stale` is true.** If you already ran it, you can still record it, as long
  as its folders are listed as they were.
- **If you stopped after n steps,** run just the last n of that folder's undo to take them back.
- **Before you undo a plan, list its folders again and look at its `undo_blocked_by`.** A late card may
  have brought back an old name such as `IMG_0001.CR3`, and the undo would overwrite that file. The field
  has each listed entry that the run didn't leave and whose name the undo renames onto, even as a
  temporary one. Move those out, and list again until it's empty.

## Recording a run

Once you've run all of a plan's steps, POST to its `/run`, and once you've run all of its undo, to its
`/undo`. The listings of its folders then take the resulting names, so you needn't list them again.
Their entries keep their order, camera, time and mark. Either makes all of the shoot's plans stale.

While a run is in force, deleting its plan gets 409 `is_run`, though the shoot may be deleted. Recording
gets 409 `out_of_step`, with the reason, and changes nothing, unless these all hold:
- For a run, the same runs are in force as when the plan was made, and each of its folders is listed
  with exactly the names that it was made from, in any order.
- For an undo, it's the latest run in force, and each of its folders is listed with exactly the names
  that the run left.
- Where the steps leave a folder with exactly the names that it had, as when two files swap, each file
  that they rename there is listed with the camera and time that it had when the plan was made, or for
  an undo, that the run left it with. Plans from earlier releases aren't checked for this.

So record before you list the folders again. If you've already listed them, first list them as they
were before the steps.

## Keeping names when a late card comes

List the card, and make a plan with `"keep_names": true`. It carries on from the shoot's *series*,
which is the latest run in force that didn't keep names and those after it. With no run in force it
gets 409 `no_run`, so record the run first.
- A picture is *kept* if its base name, in any letter case, is one that the series gave. Its files keep
  their names wherever they now are, and are in the plan's `kept`. Its camera still counts for
  `unused_clocks`.
- The other pictures are numbered by corrected time from one past the series' highest number, even if
  they were taken earlier. `first_number` may start them higher, and a lower one gets 422 `number_used`.
- `{day_counter}` and `{camera_counter}` carry on after the series' pictures of that day or camera, as
  their plans show them. Widths go by the new plan's numbers.
- A picture that wants one of the series' base names gets the next free suffix. Those names and numbers
  stay used even if their pictures are no longer listed.
- Once the series has 30 runs, such a plan gets 409 `too_many`.

**To carry on from names that were never recorded,** list the folders with just the delivered files, and
make a plan that doesn't keep names, with the template, `first_number` and corrections that named them.
Check that it has no steps, and record its run. Then list the late card, and make a plan that keeps names.
If the numbers have gaps, use `{original}` for the first plan, and give the second a `first_number`.

**Record every run.** Once one is in force, a later run that wasn't recorded goes unnoticed, and a plan
that keeps names may rename its files.

**Names alone decide.** A late picture that happens to have one of the series' names is kept, as is likely
under `{original}`, so two pictures then share it. A late preview doesn't join a raw file that's already
been renamed, even if their camera and time match.

## Companions in folders of their own

Files of one base name in different folders are one picture if their camera and second match. Previews
and `.xmp` files, in any letter case, may also be listed with no time. They're then *loose*, along with
their folder's other files of that base name, unless one of those is a raw file or has a time. Loose
files join the picture of that base name that has a raw file or a time, if the shoot has exactly one. If
they name a camera, only that camera's pictures count, and not those with no camera.

**Cameras reuse names, so this can't always be right.** If one camera's `I1.JPG` is listed by name
alone, and the only other `I1` is another camera's raw file, they're taken for one picture. If two
pictures fit, the loose files join neither: a preview gets a number of its own, and notes stay. List
each file's camera and time where you can, and look at `pictures` and `skipped` before you run a plan.

Some companions are parted, with no warning:
- **Those that are listed unevenly in different folders.** A raw file by name alone and its JPEG with a
  time get two numbers, and so do two with one time if only one names its camera. In a folder of its own,
  an `I1.CR3.pp3` is skipped, and so is an `I1.xmp` that has a time but not its picture's camera.
- **Those whose base names differ.** A Pixel's `PXL_1.RAW-01.COVER.jpg` and `PXL_1.RAW-02.ORIGINAL.dng` get
  two numbers, and an iPhone's `IMG_O1.AAE` is skipped while `IMG_1.HEIC` is renamed.
- **A video and its notes, if it has a thumbnail.** `M1.MOV.xmp` goes with `M1.MOV.jpg`, and not `M1.MOV`.

## Templates

A template's pattern is plain text with placeholders, as in `{date}_{client}_{counter:3}`.

| Placeholder | Gives |
|-|-|
| `{client}` | The shoot's value for that field |
| `{date}`, `{time}` | The corrected time, as `YYYYMMDD` and `hhmmss` |
| `{date:YYYY-MM-DD_hhmm}` | The same, in a format made of `YYYY YY MM DD hh mm ss SSS`, `-`, `_` and spaces |
| `{counter}`, `{counter:5}` | The picture's number, with at least 4 digits or as many as you give |
| `{day_counter}`, `{camera_counter}` | Its number within its day or its camera, which take a width too |
| `{camera}`, `{original}` | Its camera, and the base name that it has now |
| `{venue\|client\|'wedding'}` | The first of these that has a value. `''` allows none |

A template makes the base name. Each file keeps its own ending, such as `.CR3` or `.CR3.xmp`, unless the
template has `"standard_extensions": true`. The files of every picture that a plan numbers then get
standard endings, even if its base name stays. Skipped and kept files keep their names.
- A to Z become lower case, so `.CR3` becomes `.cr3`.
- A part between dots that's then just `jpeg` or `jpe` becomes `jpg`, and `tiff` becomes `tif`. So
  `.JPEG.XMP` becomes `.jpg.xmp`.

**Two files can't have one name.** If a picture has both `I1.JPG` and `I1.JPEG` in one folder, its JPEGs
and their notes only get lower case, in all of its folders, so those two end in `.jpg` and `.jpeg`. The
same goes for any two endings that would clash, even notes' such as `I1.JPEG.xmp` and `I1.JPG.xmp`. That
affects each of the picture's files whose ending has the same first part, in any spelling, so its
`I1.TIFF` still gets `.tif`. The plan is still made, and doesn't flag it. Move or delete one, list the
folder again, and plan again.

**`{original}` can still change a base name.** It gets a suffix such as `-2` if an earlier picture or a
skipped file in any folder has that name, and a suffix can take the name that a later picture has now.

## Routes

Bodies are JSON. `S` is `/studios/:studio`, and `H` is `S/shoots/:shoot`. Any of a studio's people may
use a route, unless its method is in bold, which means only the owner.

| Path | Methods | Body |
|-|-|-|
| `/join`, `/login` | POST | `name`, `password`. Returns the bearer `token` |
| `/logout`, `/me` | POST, DELETE | To delete an account, `password` |
| `/studios` | POST, GET | `name` |
| `S` | GET, **DELETE** | |
| `S/invitation` | **POST** | None. Returns a `code` |
| `S/assistants` | POST, by whoever is joining | `code` |
| `S/assistants/:member` | **DELETE**, or to leave | |
| `S/fields`, `S/templates` | GET | |
| `S/fields/:field` | **PUT**, **DELETE** | `label`, `required` |
| `S/templates/:template` | **PUT**, **DELETE** | `pattern`, and `standard_extensions`, which is false if left out |
| `S/shoots` | POST, GET | `title`, `fields` |
| `H` | GET, PUT, **DELETE** | `title`, `fields` |
| `H/listings/:folder` | PUT, GET, DELETE | `files`, each with `name`, `camera` and `taken_at` if known, and `is_folder` if it's a subfolder |
| `H/clocks/:camera` | PUT, DELETE | `offset_seconds` to add, or what a `camera_time` was in `true_time` |
| `H/plans` | POST, GET | `template`, `first_number` for `{counter}`, and `keep_names`. Returns a summary |
| `H/plans/:plan` | GET, **DELETE** | |
| `H/plans/:plan/run`, `H/plans/:plan/undo` | POST | None. Returns the plan's summary |

A list has `items`, and a `next` to pass as `?from=`, which is null on the last page. The lists of studios,
shoots and plans take a `?limit=` from 1 to 200, which is 50 if left out, and the last two are newest
first. Fields and templates come in one page.

A picture's times are as a clock shows them, with no zone. An error has an `error` code, a `message`,
and often a `field` or `details`. A write that repeats an `Idempotency-Key` header isn't done twice.
`GET /healthz` says whether the server is up.

## Limits

A shoot may have 30,000 files in 100 folders, and 100 clock corrections. A studio may have 2,000
shoots, 5,000 plans, 100 templates, 50 fields and 100 assistants, and a member may own 10 studios.
In any 24 hours a member may list 3 million files and plan 3 million, and past either gets 429.
Subfolders count as files, and recording a run or an undo counts as listing all of the plan's.

**These limits are for each account, and anyone may join.** So a server that strangers can reach can
still be filled, or kept busy: a plan that keeps names reads all of its series, which takes seconds for
the longest, but only the files that are listed count toward the limit.

## What's proved, and what's only tested

The proofs are about each folder as it was listed, so they don't cover files that weren't. They assume
that Stet's own libraries work. It's only tested that a plan is made whenever it should be, from the
right listings, corrections, template and series, and that it's saved and sent as it was made.

**No file is overwritten.** It's proved that each step renames a file that exists onto a name that no
file has at that moment, in any letter case, and that no step touches a marked subfolder or its name.
Which names count as the same, beyond the case of A to Z, is only tested.

**The undo gives every name back.** It's proved that it does so exactly, by steps that are just as safe,
even if the plan was stopped partway. It's also proved that if the search of a later listing finds
nothing in the undo's way, the undo overwrites nothing there. That `undo_blocked_by` has what that
search finds in each folder is only tested.

**Companions stay together.** It's proved that every raw file and preview is in a picture unless its
name begins with a dot, and that a folder's files of one base name are never parted, except by camera
where several used that name. It's also proved that the steps give each file in `pictures` its picture's
base name, that no two pictures get the same one, and that every other file keeps its name. Loose files
are proved to be placed with the one picture that fits them, and never with one of several. It's only
tested which files are images or are loose, which pictures fit, that loose files stay where they're
placed, and how files are matched across folders or told apart by camera.

**Numbers follow the corrected times.** It's proved that each picture's time is moved by exactly its
camera's offset, and that numbers count up in that order, with none skipped or repeated. It's only
tested which file gives a picture its time and camera, which correction is that camera's, how ties are
ordered, and that padding a camera's name changes no step.

**Names follow the template.** It's proved that a base name is what the template gives for that number
and time, followed by nothing but dashes and digits, and has no dot, ASCII control character or any of
`/ \ : * ? " < > |`. It's also proved that each file keeps its ending, or gets the standard one unless
that would clash, and that `standard_extensions` changes nothing but the steps. It's only tested what a
template writes, how days and cameras are counted, which suffix a name gets, and that a name fits in 255
bytes and isn't one that Windows reserves.

**Delivered names are kept.** It's proved that a plan that keeps names needs a run in force, touches no
file of a picture whose base name the series gave, and uses none of the series' base names or numbers
again. No other picture is kept, unless two names have one SHA-256 digest. Which runs are in force, and
which are the series, is only tested.

**Recording keeps a listing true.** It's proved that it gives each entry the name that the steps leave
it with and changes nothing else, and that recording a run and then its undo gives the listing back.
Which recordings are refused, and that one changes all of its listings or none, is only tested.

**A studio's data is its own.** If sign-in is right about who's calling, it's proved that only a
studio's people can read its fields, templates, shoots, listings and plans, or change its shoots and
listings. It's also proved that only the owner changes fields and templates or deletes a shoot or a
plan, and that a saved plan never changes. It's only tested that joining takes the right code, and that
an outsider learns nothing from a count or a refusal.

**The daily limits apply.** It's proved that a listing's files are counted toward a limit before it's
saved, and that no plan is made until a limit has let it through. It's only tested how much those
limits allow, and that one studio can't fill the memory or hold up others' writes.

A few rules are checked as the server runs, and aren't proved. They're the quotas, that the cleanup
after a deletion has the right rows, and that a name such as `I1.MOV.xmp` begins with its
picture's base name.

Treat everything else as only tested, including recovery from crashes and the reading of earlier
releases' data. The tests compare random shoots' plans with a slow model of the rules, and run them on a
pretend disk. They also rename a 9,000-file wedding on a real disk, and undo that.

`stet prove` checks the proofs, and `stet test --scripts` runs the tests. The tests leave out
slow/longest_series.stet, which makes 30 runs of 30,000 pictures.
