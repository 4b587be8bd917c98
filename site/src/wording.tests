import ./fixtures { held, plain }
import ./server { Server }

test "a position names its rack and just the slots that it fills" {
  expect position_of(held(Server { ..plain("a"), height: 1 }, 9, 42)) == "B2 U42"
  expect position_of(held(plain("a"), 31, 1)) == "D8 U1–2"
}

test "a fit gives the size of the whole gap" {
  offer = Offer { machine: held(plain("a"), 0, 1), strands: 0, gap_size: 7, splits_gap: false }
  expect fit_of(offer) == "Takes 2U of a gap of 7U"
}

test "a cable of the length shown is long enough, by less than 0.1 m" (millimeters: u16) {
  shown = meters(millimeters).replace(".", "").replace(" m", "00").to_int() else panic("a number")
  expect millimeters <= shown < Int(millimeters) + 100
}
