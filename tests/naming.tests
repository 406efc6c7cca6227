// Tries every mix of values that are just inside, on and just beyond a record's bounds, where a
// float can't tell them apart. The field that's named has to be the first one that's really out.

import roast_model { Refusal, read_roast }

type Fine = Decimal(18)
type Share = Fine where 1.0 < it <= 2.0

data Probe { share: Share, depth: Fine, ticks: Int, age: Duration }
  where depth <= share,
    1.0 <= depth < 2.0,
    0 <= ticks <= 9_007_199_254_740_992,
    0s < age < 9_000_000h

test "the first field that's out of bounds is named, and never one that isn't" {
  step: Fine = 0.000000000000000001
  share = Fine(each(1.0, 2.0)) + step * each(-1..=1)
  depth = Fine(each(1.0, 2.0)) + step * each(-1..=1)
  ticks = each(-1, 9_007_199_254_740_992, 9_007_199_254_740_993)
  age = each(0s, 9_000_000h - 1us, 9_000_000h)

  cells: List<(Text, Text)> = [
    ("share", "{share}"),
    ("depth", "{depth}"),
    ("ticks", "{ticks}"),
    ("age", "{age}"),
  ]
  verdicts = [
    ("share", 1.0 < share <= 2.0),
    ("depth", 1.0 <= depth < 2.0),
    ("ticks", 0 <= ticks <= 9_007_199_254_740_992),
    ("age", 0s < age < 9_000_000h),
    ("Probe", depth <= share),
  ]

  if verdicts.first_where(((_, is_good)) => not is_good) is some((name, _)) {
    expect read_roast<Probe>(cells) fails Refusal { field, .. } and field == name
  } else {
    expect read_roast<Probe>(cells) == Probe { share, depth, ticks, age }
  }
}
