// Flatsay is thrown before the first prompt, so the class only ever sees it afterward.
part of scenes

fn lighthouse() -> Scene {
  tower = `
      _/\_
     |(**)|
    =|====|=
     |    |
     |####|
     |    |
    |######|
    |  __  |
    |_|  |_|
    `
  beam = "- -- ======┊      ===┊                   ===┊                   ====== -- -"
  Scene {
    props: [
      Prop { art: beam, x: 8, y: 6, chalk: :yellow },
      Prop { art: tower, x: 19, chalk: :yellow },
      Prop {
        art: "   _____┊    ____\n\\_/ LOG/┊\\,/ LOG/\n /____/┊ /____/",
        x: 56,
        y: 11,
        chalk: :pink,
      },
      Prop { art: `\v/┊-v-`, x: 70, y: 5, chalk: :white, travel: (-12, -1) },
    ],
    columns: [52],
    script: Script {
      line: "Wind westerly. Rock easterly.",
      reply: "Nothing to report.",
      caption: "Erosion has put the lighthouse well out to sea, where it warns ships about the rock that it brought with it. Mr Orr has not missed a night.",
    },
  }
}

fn eleven_sheep() -> Scene {
  Scene {
    props: [
      Prop { art: "[__]".repeat(14), x: 11, y: 9, chalk: :wood },
      Prop { art: "[]\n[]\n[]\n[]", x: 11, chalk: :wood },
      Prop { art: "[]\n[]\n[]\n[]", x: 65, chalk: :wood },
      Prop { art: "><┊||", x: 26, y: 4, chalk: :pink, travel: (24, 0), lift: 1 },
    ],
    flock: List.filled_by(6, at => (19 + 9 * at, 8))
      + List.filled_by(5, at => (22 + 10 * at, feet)),
    script: Script {
      line: "Baa.",
      reply: "Baa, baa.",
      caption: "A bed of sheep, laid down by erosion in two layers. The older sheep are at the bottom. Please count them, unless you are already tired.",
    },
  }
}

const dart = ">>->"

fn left_pub() -> Scene {
  half = `
        __||__________________
       /                     /
      /______________________\
       |        THE STONE'S  /
       |  .--.   ____        \
       |  |  |  |    |    PU /
       |  '--'  |   o|       \
       |________|____|_______/
    `
  Scene {
    props: [
      Prop { art: half, x: 46, chalk: :pink },
      Prop {
        art: "\\_T.┊\\_T.┊\\_T.\n  |:┊  |'┊  |.\n  |U┊  |U┊  |U\n======",
        x: 17,
        chalk: :orange,
      },
      Prop { art: "_/┊_/┊_/┊__", x: 39, y: 10, chalk: :white },
      Prop { art: dart, x: 41, y: 7, chalk: :yellow, travel: (38, -3), lift: 2 },
    ],
    columns: [13, 35],
    script: Script {
      line: "Mind the step if you're going through, Dougal.",
      reply: "I'll throw from here.",
      caption: "Erosion has made the bar open plan, with a sea view where the dartboard was. Regulars say that the beer travels well.",
    },
  }
}

fn right_pub() -> Scene {
  half = `
    ________________||__
    \                   \
    /____________________\
    \  THROW            |
    /       .-.   .--.  |
    \ B    ( o )  |  |  |
    /       '-'   '--'  |
    \___________________|
    `
  Scene {
    props: [
      Prop { art: half, x: 6, chalk: :pink },
      Prop { art: dart, x: -8, y: 7, chalk: :yellow, travel: (20, 5) },
      Prop { art: "   ┊ U \n_U ┊/  \n   ┊   ", x: 50, y: 11, chalk: :orange },
      Prop { art: ".------.\n| 501  |\n| 500  |\n'------'\n /    \\", x: 59, chalk: :blue },
    ],
    columns: [46],
    script: Script {
      line: "Same again, when you've a minute.",
      reply: "Service has slowed.",
      caption: "Thanks to erosion, this is the quiet end. Old Tam has stood on the same spot for forty years, and does not hold with travel.",
    },
  }
}

fn post_office(place: Place) -> Scene {
  office = `
       __________________
      /                  \
     /____________________\
      |   POST  OFFICE   |
      |  .---.    ____   |
      |  |1st|   |    |  |
      |  '---'   |   o|  |
      |__________|____|__|
    `
  Scene {
    props: [
      Prop { art: office, x: 7, chalk: :blue },
      Prop { art: " .--.\n|====|\n| -- |\n|    |\n|____|", x: 64, chalk: :orange },
      Prop { art: "_/┊__", x: 44, y: 10, chalk: :white },
      Prop { art: "[v]", x: 46, y: 10, chalk: :yellow, travel: (19, 1), lift: 3 },
    ],
    columns: [40],
    script: Script {
      line: if place.lots.has(:right_pub) {
        "Next door, by hand. The bar, by sea."
      } else if place.lots.has(:cottage) {
        "Next door, by sea. Next door, by hand."
      } else {
        "Next door, by sea. Next door, by sea."
      },
      reply: "That one came airmail with me.",
      caption: "Erosion has delivered the post office, on time and the right way up. Miss Pym has charged it for the excess weight.",
    },
  }
}

fn cottage() -> Scene {
  house = `
       _||________
      /\\\\\\\\\\\\
     /\\\\\\\\\\\\\\
      | .-.  ___  |
      | '-' |  o| |
      |_____|___|_|
    `
  Scene {
    props: [
      Prop { art: house, x: 6, chalk: :orange },
      Prop { art: " )┊( \n( ┊ )", x: 10, y: 7, chalk: :blue },
      Prop { art: "    _o_\n\\_C(___)_/-", x: 47, y: 10, chalk: :pink },
      Prop { art: ":┊'\n'┊:", x: 57, y: 12, chalk: :orange },
      Prop { art: `\_/`, x: 56, chalk: :pink },
    ],
    columns: [43, 63],
    flock: [(28, feet), (37, feet)],
    script: Script {
      line: "It's pouring straight down today, Minister.",
      reply: "It makes a change.",
      caption: "Erosion has carried the cottage a long way without spilling any. The Minister only looked in for five minutes.",
    },
  }
}
