import ../picture/shape { Shape }

const red_then_black = "ink rojo #000052\nink negro #00004b covers all\npaper #00002e"

// A pixel's color is its letter's code, and spaces separate the rows.
fn repair_of(rows: Str, method: Method, ridge: Int = 2, inks: Str = red_then_black) -> Repair {
  raster = Raster {
    shape: Shape { width: rows.find_or_end(' '), height: rows.words().count() },
    palette: List.filled_by(256, at => Color { rgb: u32(at) }),
    pixels: rows.replace(" ", "").into_bytes(),
  }

  list = ink_list.parse(inks)
  Repair.of(Plan.choose(design_of(raster, none, list), ridge), list, method)
}

fn Repair.text(self) -> Text {
  letters = @print.pixels.map(index => u8(@print.palette[index].rgb))
  letters.chunks(@print.shape.width).map(row => row.utf8_lossy()).join(" ") + @summary()
}

test "a thin line grows to the left, and an ink that was never used isn't named" {
  expect repair_of("..KK.. ..KK.. ..KK..", :thicken, 3).text()
    == ".KKK.. .KKK.. .KKK..\nThickening changed 3 of 18 pixels.\n"
}

test "a block that's too small is refused before one that's trimmed bare" {
  expect repair_of("..KK.. ..KK.. ..KK..", :trim, 3) fails :no_ink
  expect repair_of("..KK.. ..KK.. ..KK..", each(Method.all), 4) fails :too_small
  expect repair_of("K K K", each(Method.all), each(2, (1 << 31) - 1)) fails :too_small
}

test "squares stay on the block, and the fullest is picked" {
  expect repair_of("K... .... ...K", :thicken).text()
    == "KK.. KKKK ..KK\nThickening changed 6 of 12 pixels.\n"
  expect repair_of(".... .K.. ..K. ....", :thicken).text()
    == ".... .KK. .KK. ....\nThickening changed 2 of 16 pixels.\n"
}

test "a pixel counts once, however many stages change it" {
  expect repair_of("KKRR. KKRKK", :thicken).text()
    == "KKRKK KKRKK\nThickening changed 2 of 10 pixels.\n"
  expect repair_of("KKRR. KKRKK", :trim).text() == "KKRR. KKRR.\nTrimming changed 2 of 10 pixels.\n"
}

test "either repair can lose an ink" {
  expect repair_of(".RK. .RK.", :thicken).text()
    == ".KK. .KK.\nThickening changed 2 of 8 pixels.\nNo longer printed: rojo.\n"
  expect repair_of(".RK. .RK.", :trim).text()
    == ".RR. .RR.\nTrimming changed 2 of 8 pixels.\nNo longer printed: negro.\n"
}

test "lost inks are named as they're listed, and not as they're printed" {
  inks = "ink negro #00004b covers all\nink verde #000056 covers rojo\nink rojo #000052"
  expect repair_of("VR RK", :trim, 2, inks).text()
    == "RR RR\nTrimming changed 2 of 4 pixels.\nNo longer printed: negro, verde.\n"
}

test "a thin line that's never a thin ridge is left alone" {
  method = each(Method.all)
  expect repair_of("KKR KKR", method).text() == "KKR KKR\n{method.title} changed 0 of 6 pixels.\n"
}

test "all bare paper gets the first listed paper color, which isn't a change" {
  expect repair_of("KK. KK.", :trim, 2, "paper #00005f\n{red_then_black}").text()
    == "KK_ KK_\nTrimming changed 0 of 6 pixels.\n"
}

test "a print has room for 256 colors, and paper only counts if some is bare" {
  colors = List.filled_by(257, at => Color { rgb: u32(at) })
  heights = List.filled_by(257, at => Height(at))
  lowest = each(0, 1)
  fitting = Relief {
    shape: Shape { width: 256, height: 1 },
    heights: heights[lowest..lowest + 256],
  }

  expect print_of(fitting, colors).palette == colors[lowest..lowest + 256]
}
