// Each find, place, room and giant has one grand name, in its own table, and so has the cat. These
// claims add that no grand name stands for two things.
import ./cat
import ./finds { Find }
import ./geography { Place, Room }
import ./giants { Giant }

claim every find: Find {
  (every other: Find { other == find or other.grand != find.grand })
    and (every place: Place { place.grand != find.grand })
    and (every room: Room { room.grand != find.grand })
    and (every giant: Giant { giant.grand != find.grand })
}

claim every place: Place {
  (every other: Place { other == place or other.grand != place.grand })
    and (every room: Room { room.grand != place.grand })
    and (every giant: Giant { giant.grand != place.grand })
}

claim every room: Room {
  (every other: Room { other == room or other.grand != room.grand })
    and (every giant: Giant { giant.grand != room.grand })
}

claim every giant: Giant {
  every other: Giant { other == giant or other.grand != giant.grand }
}

claim (every find: Find { find.grand != cat.grand })
  and (every place: Place { place.grand != cat.grand })
  and (every room: Room { room.grand != cat.grand })
  and (every giant: Giant { giant.grand != cat.grand })
