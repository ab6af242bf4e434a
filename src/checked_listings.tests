import ./samples { listing }

test "names that collide are refused" {
  expect listing("card", "a.jpg b.jpg A.JPG") fails :same_name("a.jpg", "A.JPG")
}

test "a file that could be either camera's is refused" {
  notes = each("I1.xmp", "I1.xmp,third")
  expect listing("all", "I1.CR3,canon I1.HEIC,phone {notes}") fails :unclear_camera("I1.xmp")
}
