import ./names { Name }
import ./samples { clock, listing }
import ./saved_listings { ListedFile, SavedListing }

// Each picture's files, with " | " between pictures.
fn grouped(listings: [Listing]) -> Text {
  grouping = group(listings)
  var files = List.filled(grouping.pictures.size, List<Text>())
  for folder, memberships in grouping.memberships {
    for at, membership in memberships {
      if membership is some(part) {
        files[part.picture].push(listings[folder].files[at].name.text)
      }
    }
  }

  files.map(names => names.join(" ")).join(" | ")
}

test "files with one base name are a picture, whatever their case or extension" {
  expect grouped([listing("card", "A1.CR3 A2.CR3 a1.jpg A1.CR3.xmp A1.WAV A1.new A2.xmp")])
    == "A1.CR3 a1.jpg A1.CR3.xmp A1.WAV A1.new | A2.CR3 A2.xmp"
}

test "hidden files, names with no extension and files with no image are in no picture" {
  expect grouped([listing("card", "A1.jpg ._A1.jpg A1 lost.xmp film.mp4")]) == "A1.jpg"
}

test "a marked subfolder is in no picture, and nothing goes along with it" {
  expect grouped([listing("a", "1.jpg 1.xmp/ 1.xmp.bak 1.jpg.d.x/ 2.raw/ 2.xmp 2.raw.a.b")])
    == "1.jpg"
}

test "a subfolder's camera and time are ignored" {
  card = listing("a", "1.jpg,A 1.raw/,B,10:00 1.xmp 2.jpg,A 2.nef,B 2.d/")
  expect grouped([card]) == "1.jpg 1.xmp | 2.jpg | 2.nef"
  expect group([card]).pictures[0] == Picture { base: "1", camera: "A", taken_at: none }
}

test "two cameras' files of one name are two pictures" {
  expect grouped([listing("all", "I1.CR3,canon I1.HEIC,phone I1.xmp,Canon")])
    == "I1.CR3 I1.xmp | I1.HEIC"
}

test "notes go with the nearest file that they're named after, whoever's it is" {
  card = listing("all", "I1.CR3,canon I1.HEIC,phone I1.MOV,phone i1.mov.xmp I1.CR3.out.pp3 I1.x.y")
  expect grouped([card]) == "I1.CR3 I1.CR3.out.pp3 | I1.HEIC I1.MOV i1.mov.xmp"
  expect grouped([listing("a", "1.jpg 1.mov 1.mov.jpg 1.mov.jpg.a.b 1.movie.xmp")])
    == "1.jpg 1.mov | 1.mov.jpg 1.mov.jpg.a.b"
}

test "only images tell cameras apart" {
  expect grouped([listing("all", "I1.CR3,canon I1.JPG,CANON I1.xmp,editor")])
    == "I1.CR3 I1.JPG I1.xmp"
}

test "files with times span folders only if their camera and their second match" {
  raws = listing("raw", "1.CR3,a,10:00:00.250 2.CR3,a,11:00 3.CR3,a,12:00 4.CR3,a")
  previews = listing("jpeg", "1.JPG,a,10:00:00 2.JPG,b,11:00 3.JPG,a,12:00:01 4.JPG,a")
  expect grouped([raws, previews]) == "1.CR3 1.JPG | 2.CR3 | 3.CR3 | 2.JPG | 3.JPG | 4.CR3 4.JPG"
  expect group([previews, raws]).pictures[0].taken_at == clock("10:00:00.250")
}

test "loose files need a preview or an xmp file, and take their folder's namesakes along" {
  raws = listing("raw", "1.CR3 2.CR3 3.CR3 4.CR3 5.CR3 6.CR3")
  others = listing("other", "1.XmP 1.wav 2.CR3.xmp 3.wav 4.xmp.pp3 5.xmp/ 6.xmp 6.wav,,10:00")
  expect grouped([raws, others])
    == "1.CR3 1.XmP 1.wav | 2.CR3 2.CR3.xmp | 3.CR3 | 4.CR3 | 5.CR3 | 6.CR3"
}

test "only a picture takes loose files, and its time may come from its notes" {
  video = listing("video", "1.mp4,,10:00 2.mp4,,10:00")
  card = listing("card", "1.jpg 1.wav,,11:00 2.CR3/,,11:00")
  expect grouped([video, card, listing("xmp", "1.xmp 2.xmp")]) == "1.jpg 1.wav 1.xmp"
}

test "loose files that name a camera join only that camera's picture" {
  raws = listing("raw", "1.CR3,a 1.NEF,b 2.CR3 3.CR3,a 4.CR3,a 4.NEF,b")
  previews = listing("jpg", "1.HEIC,B 1.JPG,A 2.JPG,a 3.JPG,b 4.JPG,a 4.xmp,b")
  expect grouped([raws, previews])
    == "1.CR3 1.JPG | 1.NEF 1.HEIC | 2.CR3 | 3.CR3 | 4.CR3 4.JPG 4.xmp | 4.NEF | 2.JPG | 3.JPG"
}

test "loose files give their picture no camera or old name" {
  card = listing("card", "img.jpg img.xmp,r5,10:00")
  expect group([listing("a", "IMG.heic,R5"), card]).pictures
    == [Picture { base: "img", camera: "r5", taken_at: clock("10:00") }]
}

test "a loose preview that could be several pictures' is one of its own, in its folder's turn" {
  expect grouped([listing("a", "1.CR3"), listing("b", "1.JPG 1.xmp"), listing("c", "1.NEF")])
    == "1.CR3 | 1.JPG 1.xmp | 1.NEF"
}

test "loose notes join a picture of their base name before a file that they're named after" {
  card = listing("a", "1.CR3 1.MOV 1.MOV.xmp")
  expect grouped([card, listing("stills", "1.MOV.jpg")]) == "1.CR3 1.MOV 1.MOV.xmp | 1.MOV.jpg"
  expect grouped([card, listing("stills", "1.MOV.jpg,,10:00")])
    == "1.MOV.xmp 1.MOV.jpg | 1.CR3 1.MOV"
}

test "the raw file's time is trusted first, and then the preview's" {
  card = listing("card", "1.xmp,,20:00 1.jpg,a,11:00 1.nef,,10:00 2.xmp,,20:00 2.jpg,,12:00 2.nef")
  expect group([card]).pictures == [
    Picture { base: "1", camera: "a", taken_at: clock("10:00") },
    Picture { base: "2", camera: none, taken_at: clock("12:00") },
  ]
}

test "whatever a system puts in a folder can be listed, and is in no picture" {
  name = each(
    ".DS_Store",
    ".localized",
    "._I1.CR3",
    ".VolumeIcon.icns",
    "Icon\r",
    "Thumbs.db",
    "desktop.ini",
    "$RECYCLE.BIN",
    "System Volume Information",
    ".directory",
    "lost+found",
    "@eaDir",
  )

  files = samples.files("I1.CR3 Icon.jpg")
    + [ListedFile { name: Name.of(name) else panic("it's refused") }]
  expect grouped([Listing.from_saved(SavedListing { folder: "a", files })]) == "I1.CR3 | Icon.jpg"
}
