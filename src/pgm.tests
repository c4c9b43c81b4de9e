test "a plain image has a line for each row" {
  expect Image { width: 3, height: 2, grays: [0, 9, 255, 10, 32, 100] }.plain_text()
    == "P2\n3 2\n255\n0 9 255\n10 32 100\n"
}

test "an image reads back the same, plain or raw" (pairs: List<(u8, u8)>, first: u8, second: u8) {
  var grays: List<u8> = [first, second]
  for (left, right) in pairs { grays.extend([left, right]) }
  image = Image { width: 2, height: pairs.size + 1, grays }
  expect decode(image.plain_text()) == image
  expect decode(concat(["P5 2 {image.height} 255\n", grays])) == image
}

test "a raw image may begin with any byte" {
  for gray in 0..=255 {
    grays: List<u8> = [u8(gray), 10]
    expect decode(concat(["P5 2 1 255\n", grays])).grays == grays
  }
}

test "comments may be anywhere in the header" {
  file = each(
    "P2#a\n2#b\n#c 7\n 1 #d\r255 #e\n65\t066",
    "P2\r\n# é\r\n2 1\r\n255\r\n65 66\r\n\r\n",
    "P5#a\n2#b\n#c 7\n 1 #d\r255#e\nAB",
  )
  expect decode(file) == Image { width: 2, height: 1, grays: [65, 66] }
}

fn flaw_in(file: Str) -> Flaw? {
  _ = decode(file) catch flaw { return flaw }
  none
}

test flaw_in {
  ""                                  => :not_pgm
  "P6 1 1 255\nabc"                   => :not_pgm
  "P21 1 255 0"                       => :not_pgm
  "P2 1"                              => :bad_size
  "P2 0 1 255"                        => :bad_size
  "P2 1 -1 255 0"                     => :bad_size
  "P2 1 1 254 0"                      => :bad_maximum
  "P5 1 1 65535\nab"                  => :bad_maximum
  "P2 1 1 255 256"                    => :bad_gray
  "P2 1 1 255 -0"                     => :bad_gray
  "P2 1 1 255 7 # not the header"     => :bad_gray
  "P2 2 1 255 7"                      => :wrong_count
  "P2 1 1 255 7 7"                    => :wrong_count
  "P5 1 1 255"                        => :wrong_count
  "P5 1 1 255\r\na"                   => :wrong_count
  "P5 99999999999 99999999999 255\na" => :wrong_count
}
