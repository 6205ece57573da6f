// The made-up households of one class.
import ../rules/booking { Pupils }
import ../rules/connection { Connection }

pub data Station {
  key id: Text,
  name: Text,
  kilometres: Int,
  pupils: Pupils,
  // What the school has on file, until the teacher changes it.
  connection: Connection,
}

pub const stations: List<Station> = [
  Station {
    id: "brolga",
    name: "Brolga Crossing",
    kilometres: 95,
    pupils: ["Mei"],
    connection: Connection { nightly_megabytes: 250, mail_day: :tuesday },
  },
  Station {
    id: "gidgee",
    name: "Gidgee Downs",
    kilometres: 240,
    pupils: ["Ruby", "Tom"],
    connection: Connection { nightly_megabytes: 60, listening_minutes: 40, mail_day: :thursday },
  },
  Station {
    id: "mulga",
    name: "Mulga Bore",
    kilometres: 410,
    pupils: ["Jarrah"],
    connection: Connection { listening_minutes: 60, mail_day: :wednesday },
  },
  Station {
    id: "coolibah",
    name: "Coolibah Flats",
    kilometres: 560,
    pupils: ["Lachie", "Isla"],
    connection: Connection {
      nightly_megabytes: 12,
      listening_minutes: 30,
      mail_day: :friday,
      airstrip_opens: 15,
    },
  },
  Station {
    id: "saltbush",
    name: "Saltbush Camp",
    kilometres: 730,
    pupils: ["Sami"],
    connection: Connection { listening_minutes: 45 },
  },
]

pub fn home_of(pupil: Str) -> Station {
  stations.first_where(station => station.pupils.has(pupil)) else panic("there's no such pupil")
}

test "no two pupils have the same name" {
  names = stations.flat_map(station => station.pupils)
  expect Set.of(names).size == names.size
}
