// The places where water begins. Each has a tint, as 0xrrggbb, that its water keeps wherever it
// goes.

pub table Source | label: Str           | tint: u32 {
  rain           | "Rain on the street" | 0xa0d4f4
  laundry_roof   | "Laundry roof"       | 0xff8a1c
  bookshop_roof  | "Bookshop roof"      | 0x8a63e8
  bakery_roof    | "Bakery roof"        | 0xffd92e
  florist_roof   | "Florist roof"       | 0xff77aa
  grocer_roof    | "Grocer roof"        | 0x7fd034
  cafe_roof      | "Café roof"          | 0xf04438
  hydrant        | "Festival hydrant"   | 0x0cc8bc
  sprinkler      | "Festival sprinkler" | 0xe23fd6
  hose           | "Your hose"          | 0x2560ff
}

pub const count = 10

expect Source.all.size == count
