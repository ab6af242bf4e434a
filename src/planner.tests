import ./samples { listing, numbered, planned }

fn series_of(earlier: [Plan]) -> Series {
  var series = Series()
  for plan in earlier { series.merge(Series(plan.pictures)) }

  series
}

fn shown(plan: Plan) -> List<Text> {
  plan.folders.map(folder => folder.steps.map(step => "{step.from}>{step.to}").join(" "))
}

test "a wedding's pictures are numbered across folders, by corrected time" {
  first = listing("a", "I1.CR3,A,14:00 I1.JPG I1.CR3.xmp I2.CR3,A,14:20 .DS_Store")
  second = listing("b", "I1.NEF,B,15:10 i1.xmp")
  plan = planned(`{client}_{time:hhmm}_{counter:2}`, [first, second], "B=-3600")
  expect shown(plan) == [
    "I1.CR3>Lee_1400_01.CR3 I1.JPG>Lee_1400_01.JPG I1.CR3.xmp>Lee_1400_01.CR3.xmp"
      + " I2.CR3>Lee_1420_03.CR3",
    "I1.NEF>Lee_1410_02.NEF i1.xmp>Lee_1410_02.xmp",
  ]
  expect plan.skipped == [Place { folder: "a", name: ".DS_Store" }]
  expect plan.pictures.map(picture => (picture.number, picture.files.size))
    == [(1, 3), (2, 2), (3, 1)]
}

test "two pictures that trade numbers go through a temporary name" {
  expect shown(planned(`{counter:1}`, [listing("a", "1.jpg,A,11:00 2.jpg,A,10:00")]))
    == ["1.jpg>renaming-1.tmp 2.jpg>1.jpg renaming-1.tmp>2.jpg"]
}

test "a picture doesn't adopt stray notes, or another picture's base name" {
  expect shown(planned(`{client}`, [listing("a", "x.nef y.jpg LEE.xmp")]))
    == ["x.nef>Lee-2.nef y.jpg>Lee-3.jpg"]
}

test "names that are already right need no steps" {
  expect shown(planned(`{counter:1}`, [listing("a", "1.jpg 1.xmp 2.nef")])) == [""]
  expect planned(`{counter}`, []).pictures.is_empty()
}

test "a plan is refused if a name can't be made" {
  card = [listing("a", "x.jpg")]
  place = Place { folder: "a", name: "x.jpg" }
  expect planned(`{date|camera}`, card) fails :no_value(place, "date|camera")
  expect planned(` {venue|''}`, card) fails :empty_name(place)
  expect planned("n".repeat(252), card) fails :long_name(place)
  expect planned("n".repeat(251), card).folders[0].steps[0].to.size == 255
}

test "a preview and notes in folders of their own join their raw file" {
  plan = planned(numbered, [
    listing("jpg", "I1.JPG"),
    listing("raw", "I1.CR3,R5,10:00 I2.CR3,R5,10:01"),
    listing("xmp", "I1.xmp I1.xmp.bak"),
  ])

  expect shown(plan) == [
    "I1.JPG>Lee_0001.JPG",
    "I1.CR3>Lee_0001.CR3 I2.CR3>Lee_0002.CR3",
    "I1.xmp>Lee_0001.xmp I1.xmp.bak>Lee_0001.xmp.bak",
  ]
  expect plan.pictures.size == 2 and plan.skipped == []
}

test "by name alone, a preview joins a raw file, but not another preview" {
  expect shown(planned(numbered, [listing("jpg", "I1.JPG"), listing("raw", "I1.CR3")]))
    == ["I1.JPG>Lee_0001.JPG", "I1.CR3>Lee_0001.CR3"]
  expect shown(planned(numbered, [listing("a", "01.jpg"), listing("b", "01.jpg")]))
    == ["01.jpg>Lee_0001.jpg", "01.jpg>Lee_0002.jpg"]
}

test "notes that could be either of two pictures' stay, unless they name a camera" {
  cards = [listing("a", "I1.CR3,R5,10:00"), listing("b", "I1.NEF,Z8,11:00")]
  unsure = planned(numbered, cards + [listing("xmp", "I1.xmp")])
  expect shown(unsure)[2] == "" and unsure.skipped == [Place { folder: "xmp", name: "I1.xmp" }]
  expect shown(planned(numbered, cards + [listing("xmp", "I1.xmp,z8")]))[2] == "I1.xmp>Lee_0002.xmp"
}

test "a preview with a time of its own isn't loose, and nor is a video" {
  (later, video) = (listing("later", "I1.JPG,R5,12:00"), listing("video", "I1.MP4"))
  expect shown(planned(numbered, [later, listing("raw", "I1.CR3,R5,10:00"), video]))
    == ["I1.JPG>Lee_0002.JPG", "I1.CR3>Lee_0001.CR3", ""]
}

test "a name in use is avoided in its Turkish case too" {
  expect shown(planned("ipek", [listing("a", "1.jpg İPEK.jpg")]))
    == ["İPEK.jpg>ipek-2.jpg 1.jpg>ipek.jpg"]
}

test "the notes on a picture's video or edit go along with it" {
  card = listing("a", "I1.HEIC I1.MOV I1.MOV.xmp I1.HEIC.xmp I1.HEIC.xmp.bak")
  expect shown(planned(`{client}`, [card])) == [
    "I1.HEIC>Lee.HEIC I1.MOV>Lee.MOV I1.MOV.xmp>Lee.MOV.xmp I1.HEIC.xmp>Lee.HEIC.xmp"
      + " I1.HEIC.xmp.bak>Lee.HEIC.xmp.bak",
  ]
}

test "a picture doesn't adopt the stray notes on a video" {
  expect shown(planned(`{client}`, [listing("a", "x.jpg x.mov Lee.mov.xmp")]))
    == ["x.jpg>Lee-2.jpg x.mov>Lee-2.mov"]
}

test "a plan can't start at or below the series' highest number" {
  first = planned(`{counter}`, [listing("a", "x.jpg y.jpg")], first_number: 7)
  second = planned(`{counter}`, [listing("a", "x.jpg")])
  series = series_of([first, second, planned(`{counter}`, [])])
  card = [listing("b", "z.jpg")]
  expect planned(`{counter}`, card, series: series, first_number: each(0, 6, 8)) fails :number_used(
    9
  )
  expect shown(planned(`{counter}`, card, series: series, first_number: 9)) == ["z.jpg>0009.jpg"]
}

test "counters carry on by corrected day and by camera, and are as wide as the new numbers" {
  pattern = `{counter:1}_{day_counter:1}_{camera_counter:1}`
  nine = List.filled_by(9, i => Text("{i}.jpg,A,10:00")).join(" ")
  first = planned(pattern, [listing("a", "{nine} x.jpg y.jpg,B,23:30")], "B=3600")
  (files, steps) = each(
    ("p.jpg,b,2027-06-13T00:00 q.jpg", "p.jpg>12_2_2.jpg q.jpg>13_2_2.jpg"),
    ("p.jpg,C,09:00 q.jpg,a", "p.jpg>12_10_01.jpg q.jpg>13_02_10.jpg"),
  )

  later = planned(pattern, [listing("b", files)], series: series_of([first]), first_number: 12)
  expect shown(later) == [steps]
}

test "the series' base names are taken in any letter case, though they aren't listed" {
  first = planned("É", [listing("a", "x.jpg y.jpg")])
  later = planned("é", [listing("b", "z.jpg")], series: series_of([first]), first_number: 3)
  expect shown(later) == ["z.jpg>é-3.jpg"]
}

test "a picture is kept if the series gave its base name, and then needs no value or valid time" {
  first = planned("Lee", [listing("a", "x.jpg y.jpg z.jpg")])
  cards = [
    listing("a", "LEE.mov new.jpg,A,10:00 Lee-2.jpg,late,9999-12-31T23:59:59 lee.CR3 Lee.mov.xmp"),
    listing("b", "Lee-3.xmp Lee.xmp Lee-2.jpg/"),
  ]

  plan = planned(`{date}`, cards, "late=60", series_of([first]), first_number: 4)
  expect shown(plan) == ["new.jpg>20270612.jpg", ""]
  expect plan.pictures.map(picture => picture.number) == [4]
  expect plan.kept.map(it => Text("{it.folder}/{it.name}")).join(" ")
    == "a/LEE.mov a/Lee-2.jpg a/lee.CR3 a/Lee.mov.xmp b/Lee.xmp"
  expect plan.skipped.map(place => place.name) == ["Lee-3.xmp", "Lee-2.jpg"]
}

test "names alone decide, so a late preview doesn't join a raw file that's been renamed" {
  first = planned(`{counter}`, [listing("a", "I1.CR3,A,10:00")])
  cards = [listing("a", "0001.CR3,A,10:00"), listing("b", "I1.JPG,A,10:00 0001.NEF,B,12:00")]
  later = planned(`{counter}`, cards, series: series_of([first]), first_number: 2)
  expect shown(later) == ["", "I1.JPG>0002.JPG"]
}

test "standard endings are in lower case, with jpg and tif spelled one way" {
  (before, after) = each(
    (".CR3", ".cr3"),
    (".Jpe", ".jpg"),
    (".JPEG.XMP", ".jpg.xmp"),
    (".TIFF.JPEG.JPE.TIFF", ".tif.jpg.jpg.tif"),
    (".DNG..JPEG.", ".dng..jpg."),
    (".JPEGMINI", ".jpegmini"),
    (".XJPE", ".xjpe"),
    (".ÉDIT", ".Édit"),
    (".TİFF", ".tİff"),
  )

  plan = planned("TIFF", [listing("a", "x.dng x{before}")], standard_extensions: true)
  expect shown(plan) == ["x.dng>TIFF.dng x{before}>TIFF{after}"]
}

test "a skipped file, a subfolder and a kept picture keep their endings" {
  first = planned(numbered, [listing("a", "I1.JPEG")])
  card = listing("a", "Lee_0001.JPEG Lee_0001.XMP I2.JPEG I2.TIFF/ M2.MP4 Notes.TXT")
  series = series_of([first])
  later = planned(numbered, [card], series: series, first_number: 2, standard_extensions: true)
  expect shown(later) == ["I2.JPEG>Lee_0002.jpg"]
}

test "an ending changes even if the base name doesn't, by a temporary name if only in case" {
  plan = planned(`{original}`, [listing("a", "A.jpeg B.JPG C.jpg")], standard_extensions: true)
  expect shown(plan) == ["A.jpeg>A.jpg B.JPG>renaming-1.tmp renaming-1.tmp>B.jpg"]
}

test "files that would get one name only get lower case, and so do their notes" {
  cards = [
    listing("a", "I1.JPEG,A,10:00 I1.JPEG.XMP I1.JPG I1.TIFF I2.JPEG,A,11:00"),
    listing("xmp", "I1.JPEG.xmp"),
  ]

  expect shown(planned(`{counter:1}`, cards, standard_extensions: true)) == [
    "I1.JPEG>1.jpeg I1.JPEG.XMP>1.jpeg.xmp I1.JPG>1.jpg I1.TIFF>1.tif I2.JPEG>2.jpg",
    "I1.JPEG.xmp>1.jpeg.xmp",
  ]
}

test "endings clash wherever their new names would count as the same" {
  (files, steps) = each(
    ("x.JPE x.JPEG", "x.JPE>1.jpe x.JPEG>1.jpeg"),
    ("x.TIFF x.TİF", "x.TIFF>1.tiff x.TİF>1.tİf"),
    ("x.CR3 x.CR3.TIF x.CR3.TIFF", "x.CR3>1.cr3 x.CR3.TIF>1.cr3.tif x.CR3.TIFF>1.cr3.tiff"),
    ("x.JPEG x.JPEG.XMP x.JPG.XMP", "x.JPEG>1.jpeg x.JPEG.XMP>1.jpeg.xmp x.JPG.XMP>1.jpg.xmp"),
  )

  expect shown(planned(`{counter:1}`, [listing("a", files)], standard_extensions: true)) == [steps]
}

test "endings don't clash across folders, or across two cameras' pictures of one name" {
  folders = [listing("a", "x.JPG,A,10:00"), listing("b", "x.JPEG,A,10:00")]
  expect shown(planned(`{counter:1}`, folders, standard_extensions: true))
    == ["x.JPG>1.jpg", "x.JPEG>1.jpg"]
  cameras = [listing("a", "x.JPG,A x.JPEG,B")]
  expect shown(planned(`{counter:1}`, cameras, standard_extensions: true))
    == ["x.JPG>1.jpg x.JPEG>2.jpg"]
}

test "a name's size is judged with the ending that it gets" {
  (card, place) = ([listing("a", "x.jpeg")], Place { folder: "a", name: "x.jpeg" })
  expect planned("n".repeat(251), card) fails :long_name(place)
  expect planned("n".repeat(251), card, standard_extensions: true).folders[0].steps[0].to.size
    == 255
  expect planned("n".repeat(252), card, standard_extensions: true) fails :long_name(place)
}
