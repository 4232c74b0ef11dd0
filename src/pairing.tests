import ./fixtures { january, store_of }

test "twins share a product and save as much, whatever their wording" {
  pairing = Pairing(
    store_of(
      ["L1,A;B,bogo"],
      ["R1,B;C,2 for $2", "R2,A,half price", "R3,C,bogo", "R4,A,2 for $3", "R5,A,$1"],
    )
  )
  expect pairing.twins_of(:shelf, 0).sorted() == [0, 1]
  expect pairing.twins_of(:checkout, 1) == [0]
}

test "last week's rule isn't the twin of this week's label" {
  store = store_of(
    ["L1,A,bogo,,,,,2027-01-08"],
    ["R1,A,bogo,,,,,,2027-01-07", "R2,A,bogo,,,,,,2027-01-08"],
  )
  expect Pairing(store).twins_of(:shelf, 0) == [1]
}

test "a rule is unpaired if it's in force and its label isn't" {
  store = store_of(
    ["L1,A,bogo", "L2,A,$0.10 off,,,,member"],
    ["R1,A,bogo", "R2,A,$0.10 off", "R3,A,3 for 2,,,,member", "R4,B,3 for 2"],
  )
  expect Pairing(store).unpaired(store, :checkout, [0], Visit { date: january(1) }) == [1]
}

test "a rule is part of a label if it's for as many units, on some of its products" {
  store = store_of(
    ["L1,A;B,2 for $3"],
    ["R1,A,bogo", "R2,A;B,2 for $1", "R3,B;C,2 for $3", "R4,A,3 for $3"],
  )
  expect [0, 1, 2, 3].filter(id => Pairing(store).is_part(store, :checkout, id, 0)) == [0, 1]
  expect [0, 1, 2, 3].filter(id => Pairing(store).is_part(store, :shelf, 0, id)) == [1]
}

test "deals with parts are twins if they share a full set, and their terms or savings on it" {
  (rule, is_twin) = each(
    ("D + A,2 for $2", true),
    ("A;D,buy 2 save $3", true),
    ("A + C;D,bogo", true),
    ("D + A,bogo", true),
    ("D + A,2 for $3", false),
    ("B + D,bogo", false),
    ("A,half price", false),
  )
  expect Pairing(store_of(["L1,A + D,bogo"], ["R1,{rule}"])).has(:shelf, 0, 0) == is_twin
}

test "deals with parts that save as much at a tag's price are twins" {
  expect Pairing(store_of(["L1,A + D,bogo", "T,A,$2.50"], ["R1,A + D,2 for $2.50"]))
    .has(:shelf, 0, 0)
}
