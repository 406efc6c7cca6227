// Records whose conditions name a value, and which build.

import roast_model { Setting, encode, read_roast }
import ./helpers { read_in_order }

type Time = Duration where 0s <= it <= 20m

// Returns the roast's columns, or its refusal.
fn outcome<R: Owned + record of Setting>(crack: Str, drop: Str) -> Text {
  roast = read_in_order<R>([crack, drop]) catch refusal { return "{refusal}" }
  "{encode(roast)}"
}

data Bounded { crack: Time, drop: Time } where crack >= 5m,
  {
    development = drop - crack
    development <= 4m
  }

test "a bound that has a condition of its own scales its field, and names it" {
  expect outcome<Bounded>("5:00", "7:00") == "[0, 0.35]"
  expect outcome<Bounded>("0:30", "2:00") == "crack: 0:30 is outside its bounds, 5:00 to 20:00"
}

data ShareOfDrop { crack: Time, drop: Time } where {
  development = drop - crack
  1m <= development <= drop / 4
}

data ShareOfCrack { crack: Time, drop: Time } where {
  development = drop - crack
  0s <= development <= crack / 3
}

test "a rule about two fields is enforced, doesn't scale, and names the record" {
  expect outcome<ShareOfDrop>("9:00", "11:00") == "[0.45, 0.55]"
  expect outcome<ShareOfCrack>("9:00", "11:00") == "[0.45, 0.55]"
  expect outcome<ShareOfDrop>("9:00", "14:00").starts_with("ShareOfDrop: breaks the rule")
  expect outcome<ShareOfCrack>("9:00", "14:00").starts_with("ShareOfCrack: breaks the rule")
  expect outcome<ShareOfDrop>("9:00", "9:30").starts_with("ShareOfDrop: breaks the rule")
  expect outcome<ShareOfCrack>("9:00", "9:30") == "[0.45, 0.475]"
}

data Stepped { crack: Time, drop: Time } where {
  odd = drop % 5s  // The timer's dial has no finer marks.
  odd == 0s
}

test "a step is still a step, and names its field" {
  expect outcome<Stepped>("9:00", "11:00") == "[0.45, 0.55]"
  expect outcome<Stepped>("9:00", "11:01").starts_with("drop: breaks the rule")
}

type Origin = brazil | kenya

data ByOrigin { crack: Time, drop: Time, cool: Time, origin: Origin } where {
  limit = match origin {
    :kenya => 4m
    :brazil => 3m
  }

  drop - crack <= limit
}

test "a name can stand for a match, whose arms aren't taken for a block's lines" {
  cells: List<(Text, Text)> = [("crack", "9:00"), ("cool", "13:00"), ("origin", "kenya")]
  expect encode(read_roast<ByOrigin>(cells + [("drop", "11:00")])) == [0.45, 0.55, 0.65, 0.0, 1.0]
  expect read_roast<ByOrigin>(cells + [("drop", "14:00")]) fails refusal
    and refusal.field == "ByOrigin"
}
