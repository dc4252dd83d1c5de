expect fare(:sofa, :rug) == 1
expect fare(:sofa, :fridge) == 2
expect Day.saturday.next() == Day.sunday
expect Day.sunday.next() is none

test "the mountains rise on Wednesday, and everything else is there all week" {
  expect Place.all.filter(place => not place.stands_on(:tuesday)) == [Place.boxes]
  expect Place.all.all(place => place.stands_on(:wednesday))
}
