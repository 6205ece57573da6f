// The school's made-up lessons. It makes sound-only versions even of some that need pictures, and
// it's up to the rules to hold those back.
import ../rules/lesson { Lesson, Pack }
import ./versions { at, audio, numbered, printed, radio, serial, video, with_pack, with_slides }

// A saved shortlist refers to a lesson by its id, and to a version by its number. So a version
// keeps its number wherever it moves in the list, and a new one takes a number that's never been
// used.
pub const lessons: List<Lesson> = [
  Lesson {
    id: "moon",
    topic: :science,
    title: "Why the Moon changes shape",
    summary: "Use a torch and an orange to follow the Moon through a month.",
    needs_pictures: true,
    versions: [
      numbered(0, video(260)),
      numbered(1, with_slides(audio(14), 46)),
      numbered(2, audio(14)),
      numbered(3, with_pack(radio(20, [at(:monday, 9), at(:wednesday, 14)]), "Moon cards", 2)),
    ],
    extra: Pack { name: "Moon diary", ready: 6 },
  },
  Lesson {
    id: "water",
    topic: :science,
    title: "Where bore water comes from",
    summary: "Trace a raindrop two million years down, into the Great Artesian Basin.",
    needs_pictures: false,
    versions: [
      numbered(0, video(310)),
      numbered(1, audio(18)),
      numbered(2, radio(25, [at(:tuesday, 9), at(:thursday, 14)])),
    ],
  },
  Lesson {
    id: "birds",
    topic: :science,
    title: "Birds by ear",
    summary: "Tell a butcherbird from a magpie, and count the dawn chorus at home.",
    needs_pictures: false,
    versions: [
      numbered(0, audio(32)),
      numbered(1, serial(15, [at(:monday, 9, 10), at(:friday, 9)])),
    ],
    extra: Pack { name: "Bird poster", ready: 3 },
  },
  Lesson {
    id: "tracks",
    topic: :science,
    title: "Who left these tracks?",
    summary: "Read the night's traffic in the sand, from goanna to bilby.",
    needs_pictures: true,
    versions: [
      numbered(0, video(190)), numbered(1, with_slides(audio(12), 70)),
      numbered(2, printed("Field guide", 5)),
    ],
  },
  Lesson {
    id: "circuits",
    topic: :science,
    title: "Build a torch",
    summary: "Make a circuit that works, and find the fault in one that doesn't.",
    needs_pictures: true,
    versions: [
      numbered(0, video(340)), numbered(1, audio(16)), numbered(2, printed("Torch kit", 9)),
    ],
  },
  Lesson {
    id: "storms",
    topic: :science,
    title: "How a storm builds",
    summary: "Watch a thunderhead grow, and learn to read the afternoon sky.",
    needs_pictures: true,
    versions: [
      numbered(0, video(150)),
      numbered(1, with_slides(radio(20, [at(:tuesday, 9, 15), at(:friday, 14)]), 24)),
      numbered(2, radio(20, [at(:tuesday, 9, 15), at(:friday, 14)])),
    ],
  },
  Lesson {
    id: "fractions",
    topic: :maths,
    title: "Fractions of a damper",
    summary: "Cut, share and compare halves, thirds and eighths.",
    needs_pictures: true,
    versions: [
      numbered(0, video(220)), numbered(1, with_slides(audio(12), 28)), numbered(2, audio(12)),
      numbered(3, printed("Workbook", 1)),
    ],
  },
  Lesson {
    id: "tables",
    topic: :maths,
    title: "Times tables muster",
    summary: "Round up the sevens and eights in a quick call-and-answer game.",
    needs_pictures: false,
    versions: [
      numbered(0, audio(24)),
      numbered(1, serial(10, [at(:monday, 9), at(:wednesday, 9), at(:friday, 9)])),
    ],
  },
  Lesson {
    id: "paddock",
    topic: :maths,
    title: "Fencing a paddock",
    summary: "Find the most grass that a kilometre of wire can hold.",
    needs_pictures: true,
    versions: [
      numbered(0, video(280)),
      numbered(1, with_pack(audio(15), "Paddock plans", 3)),
      numbered(
        2,
        with_pack(radio(25, [at(:tuesday, 9, 10), at(:thursday, 10)]), "Paddock plans", 3),
      ),
    ],
  },
  Lesson {
    id: "rainfall",
    topic: :maths,
    title: "Graphing the rain gauge",
    summary: "Turn ten years of station rainfall into a picture of drought and flood.",
    needs_pictures: true,
    versions: [
      numbered(0, video(170)), numbered(1, with_slides(audio(10), 36)),
      numbered(2, printed("Graph book", 8)),
    ],
  },
  Lesson {
    id: "estimating",
    topic: :maths,
    title: "How many in the mob?",
    summary: "Estimate big numbers in your head, the way a drover does.",
    needs_pictures: false,
    versions: [
      numbered(0, video(140)),
      numbered(1, audio(14)),
      numbered(2, radio(20, [at(:wednesday, 14, 10)])),
    ],
    extra: Pack { name: "Tally sheets", ready: 2 },
  },
  Lesson {
    id: "angles",
    topic: :maths,
    title: "Angles on a windmill",
    summary: "Measure turns, and meet acute, right and obtuse angles.",
    needs_pictures: true,
    versions: [
      numbered(0, video(360)), numbered(1, with_slides(audio(14), 90)), numbered(2, audio(14)),
    ],
  },
  Lesson {
    id: "ballads",
    topic: :english,
    title: "Bush ballads aloud",
    summary: "Hear the gallop in a poem, and then write four lines of your own.",
    needs_pictures: false,
    versions: [
      numbered(0, video(200)),
      numbered(1, audio(22)),
      numbered(2, radio(30, [at(:monday, 14), at(:thursday, 9)])),
      numbered(3, printed("Book of ballads", 4)),
    ],
  },
  Lesson {
    id: "serial",
    topic: :english,
    title: "The night the creek rose",
    summary: "Follow a story in three parts, and predict how each will end.",
    needs_pictures: false,
    versions: [
      numbered(0, audio(66)),
      numbered(1, serial(20, [at(:monday, 14, 15), at(:wednesday, 14), at(:friday, 14)])),
      numbered(2, printed("Storybook", 10)),
    ],
  },
  Lesson {
    id: "handwriting",
    topic: :english,
    title: "Joined-up handwriting",
    summary: "Learn the four joins, one stroke at a time.",
    needs_pictures: true,
    versions: [numbered(0, video(180)), numbered(1, audio(9)), numbered(2, printed("Copybook", 1))],
  },
  Lesson {
    id: "letters",
    topic: :english,
    title: "A letter to the city",
    summary: "Tell a pen friend about a day that they'd never believe.",
    needs_pictures: false,
    versions: [
      numbered(0, with_slides(audio(12), 30)),
      numbered(1, audio(12)),
      numbered(2, radio(15, [at(:tuesday, 14), at(:friday, 10)])),
    ],
    extra: Pack { name: "Stamped envelopes", ready: 2 },
  },
  Lesson {
    id: "comics",
    topic: :english,
    title: "Reading a comic",
    summary: "See how panels, faces and gaps tell the story between the words.",
    needs_pictures: true,
    versions: [
      numbered(0, video(320)), numbered(1, with_slides(audio(11), 120)),
      numbered(2, printed("Comic", 12)),
    ],
  },
  Lesson {
    id: "spelling",
    topic: :english,
    title: "Spelling bee of the air",
    summary: "Take on the silent letters, with the whole school listening in.",
    needs_pictures: false,
    versions: [numbered(0, radio(25, [at(:thursday, 9, 15)]))],
    extra: Pack { name: "Word list", ready: 1 },
  },
  Lesson {
    id: "pedal",
    topic: :history,
    title: "The pedal radio",
    summary: "Meet the invention that brought doctors and teachers to the bush.",
    needs_pictures: false,
    versions: [
      numbered(0, video(230)),
      numbered(1, audio(20)),
      numbered(2, radio(25, [at(:wednesday, 9), at(:friday, 14, 10)])),
    ],
  },
  Lesson {
    id: "maps",
    topic: :history,
    title: "Mapping your station",
    summary: "Draw home from above, with a scale, a key and a north point.",
    needs_pictures: true,
    versions: [
      numbered(0, video(250)),
      numbered(1, with_slides(audio(13), 52)),
      numbered(2, with_pack(radio(20, [at(:monday, 10), at(:thursday, 14, 10)]), "Map sheets", 4)),
    ],
  },
  Lesson {
    id: "cameleers",
    topic: :history,
    title: "The cameleers",
    summary: "Travel with the camel strings that supplied the inland before trucks.",
    needs_pictures: false,
    versions: [
      numbered(0, video(380)),
      numbered(1, audio(36)),
      numbered(2, serial(20, [at(:tuesday, 10), at(:thursday, 10)])),
      numbered(3, printed("Reader", 7)),
    ],
  },
  Lesson {
    id: "seasons",
    topic: :history,
    title: "More than four seasons",
    summary: "Compare First Nations seasonal calendars with what you see outside.",
    needs_pictures: true,
    versions: [
      numbered(0, video(210)),
      numbered(1, with_pack(audio(19), "Calendar wheel", 6)),
      numbered(2, audio(19)),
    ],
  },
  Lesson {
    id: "telegraph",
    topic: :history,
    title: "The Overland Telegraph",
    summary: "Follow one wire across the continent, and tap your name in Morse.",
    needs_pictures: false,
    versions: [numbered(0, audio(26)), numbered(1, radio(30, [at(:wednesday, 9, 15)]))],
    extra: Pack { name: "Morse chart", ready: 3 },
  },
  Lesson {
    id: "space",
    topic: :history,
    title: "Australia from orbit",
    summary: "Find deserts, salt lakes and your own roof in satellite photos.",
    needs_pictures: true,
    versions: [
      numbered(0, video(420)), numbered(1, with_slides(audio(12), 160)),
      numbered(2, printed("Photo atlas", 15)),
    ],
  },
]

const numbers_are_distinct = lessons.all(lesson => has_distinct_numbers(lesson))

pub fn has_distinct_numbers(lesson: Lesson) -> Bool {
  lesson.versions.all(
    first => lesson.versions.all(second => first.number != second.number or first == second)
  )
}

pub fn find(id: Str) -> Lesson? {
  claim if result is some(lesson) { lesson.id == id and has_distinct_numbers(lesson) }

  prove numbers_are_distinct
  lessons.first_where(lesson => lesson.id == id)
}

test "each of a lesson's versions has its own number" {
  for lesson in lessons {
    expect Set.of(lesson.versions.map(version => version.number)).size == lesson.versions.size
  }
}

test "each lesson has its own id, and a version that can be taught" {
  expect Set.of(lessons.map(lesson => lesson.id)).size == lessons.size
  expect lessons.all(lesson => lesson.versions.any(version => lesson.works_as(version)))
}

test "a later version never needs more data than an earlier one" {
  for lesson in lessons {
    sizes = lesson.versions.map(version => version.megabytes())
    expect sizes == sizes.sorted().reversed()
  }
}

// The rule about audio alone is only as good as these marks.
test "only these lessons can do without pictures" {
  expect lessons
      .filter(lesson => not lesson.needs_pictures)
      .map(lesson => lesson.id)
      .sorted()
      .join(" ")
    == "ballads birds cameleers estimating letters pedal serial spelling tables telegraph water"
}
