// How the page says times, distances and names.
import ./rules/plan { Bus }

// A lot is a twentieth of a mile.
const hundredths_per_lot = 5

pub fn miles(lots: Int) -> Text {
  hundredths = lots * hundredths_per_lot
  "{hundredths / 100}.{(hundredths % 100).zero_pad(2)} mi"
}

pub fn clock(minutes: Int) -> Text { "{minutes / 60}:{(minutes % 60).zero_pad(2)}" }

pub fn bus_name(bus: Bus) -> Text { "Bus {bus.number}" }

pub fn children(count: Int) -> Text { count.with_noun("child", "children") }

expect miles(1) == "0.05 mi" and miles(22) == "1.10 mi"
expect clock(7 * 60 + 5) == "7:05"
