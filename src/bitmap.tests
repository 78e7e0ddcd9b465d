// A picture whose pixels are the shades of gray that these letters stand for.
fn drawn(rows: [Str]) -> Bitmap {
  rgb = rows.join("").bytes
    .flat_map(shade => List.filled(3, if shade == '.' { u8(128) } else { shade }))
  Bitmap { width: rows[0].size, height: rows.size, rgb }
}

test "a strip is the pixels along one side" {
  tile = drawn(["abc", "def", "ghi"])
  expect tile.strip(:north, 1) == drawn(["abc"])
  expect tile.strip(:east, 1) == drawn(["c", "f", "i"])
  expect tile.strip(:south, 2) == drawn(["def", "ghi"])
  expect tile.strip(:west, 2) == drawn(["ab", "de", "gh"])
}

test "a canvas has its strips around a blank tile" {
  strips: List<(Side, Bitmap)> = [
    (:north, drawn(["ab"])),
    (:east, drawn(["c", "d"])),
    (:south, drawn(["ef"])),
    (:west, drawn(["g", "h"])),
  ]
  expect canvas(2, 1, strips) == drawn([".ab.", "g..c", "h..d", ".ef."])
}

test "a picture reads back from its file" (pixels: List<[u8; 3]>) {
  picture = Bitmap { width: pixels.size, height: 1, rgb: pixels.flat_map(pixel => copy pixel[..]) }
  expect Bitmap.from_ppm(picture.to_ppm()) == picture
}

expect Bitmap.from_ppm("P6\n# Created by GIMP\n2 1\n255\n   ###") == drawn([" #"])

test "other files are refused" {
  file = each(
    "",
    "P6",
    "P6 #",
    "P3 1 1 255 aaa",
    "P6 1 1 255",
    "P6 1 1 255 aa",
    "P6 1 1 255 aaaa",
    "P6 1 1 255aaaa",
    "P6 1 1 15 aaa",
    "P6 -1 -1 255 aaa",
    "P6 65535 65535 255 aaa",
    "P6 99999999999999999999 1 255 aaa",
  )
  expect Bitmap.from_ppm(file) is none
}
