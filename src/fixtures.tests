// Builds the program's values from the text that a user would write.
import ./band { Band }
import ./network { Element, Pair }
import ./stock
import ./study { Study }
import ./touchstone

fn band_of(text: Str) -> Band { Band.read(text) else panic("'{text}' isn't a band") }

// At 100 MHz, the usual stock matches a reflection of -0.25.
pub fn study_of(
  measurements: Str,
  band: Str,
  span: Str? = none,
  stock_list: Str = "39nH, 27pF",
  option_line: Str = "# MHz RI",
) -> Study {
  measured = touchstone.parse("{option_line}\n{measurements}")
  Study.of(measured, band_of(band), stock.parse(stock_list), span.map(band_of))
    else panic("the band has samples")
}

// The stock list has the part at the antenna, and then the one at the radio.
pub fn in_series(stock_list: Str) -> Pair {
  [first, second] = stock.parse(stock_list).map(part => Element { placement: :series, part })
    else panic("there are two parts")
  Pair { first, second }
}

// This is measured five times from 100 to 110 MHz, with a gap, and once far out on each side.
pub const uneven = "10 0 0\n100 0 0\n101 0 0\n102 0 0\n106 0 0\n110 0 0\n900 0 0"
