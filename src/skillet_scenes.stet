part of scenes

// The two ends of the cricket pitch stay together if Skillet lands without a bounce.
type Pitch = unthrown | moved | parted

fn pitch_at(place: Place, is_thrown: Bool) -> Pitch {
  if not is_thrown { return :unthrown }
  if place.lots.has(:bowlers_end) and place.lots.has(:batters_end) { :moved } else { :parted }
}

const stumps = "_ _ _\n| | |\n| | |"

fn bowlers_end(pitch: Pitch) -> Scene {
  sight_screen = `
    .==========.
    |==========|
    |==========|
    |==========|
    '=========='
      o      o
    `
  Scene {
    props: [
      Prop { art: sight_screen, x: 8, chalk: :white },
      Prop { art: stumps, x: 26, chalk: :yellow },
      Prop { art: "_".repeat(if pitch == :parted { 27 } else { 34 }), x: 44, chalk: :wood },
      Prop { art: " |┊  /┊┊\n |┊ /┊┊\n/ ┊/┊---┊\\_", x: 42, y: 10, chalk: :white },
      Prop { art: "o", x: 45, y: 7, chalk: :orange, travel: (36, 5), lift: 4 },
    ],
    columns: [38],
    script: match pitch {
      :unthrown => Script {
        line: "Right arm over, twenty-two yards.",
        reply: "I could do with a longer run.",
        caption: "Mr Flett has bowled from this end since lunch. The hole by the crease is erosion, and takes a size nine.",
      }
      :moved => Script {
        line: "Did that one swing, or did we?",
        reply: "Two to come.",
        caption: "Erosion has moved the whole pitch in one piece, in the middle of an over. Mr Flett has found his length again.",
      }
      :parted => Script {
        line: "I'm pitching it up a bit more.",
        reply: "It should get there with the tide.",
        caption: "Erosion has parted Mr Flett from the batsman by several miles of sea. He has gone back two paces to allow for it.",
      }
    },
  }
}

fn batters_end(pitch: Pitch) -> Scene {
  west = if pitch == :parted { 6 } else { 0 }
  Scene {
    props: [
      Prop { art: "_".repeat(30 - west), x: west, chalk: :wood },
      Prop { art: stumps, x: 46, chalk: :yellow },
      Prop {
        art: ".---------.\n| RUNS 99 |\n| WKTS  0 |\n'---------'\n  |     |\n  |     |",
        x: 58,
        chalk: :blue,
      },
      Prop { art: "  _/┊  _/\n || ┊ ||\n ## ┊ ##\n ## ┊", x: 32, chalk: :wood },
      Prop { art: "o", x: -2, y: 4, chalk: :orange, travel: (35, 9), lift: 1 },
    ],
    columns: [39],
    script: match pitch {
      :unthrown => Script {
        line: "Middle and leg, please.",
        reply: "I may be here a century.",
        caption: "Dr Rendall wears the bowling down a little at a time, with no visible movement. It is the nearest thing in sport to erosion.",
      }
      :moved => Script {
        line: "I make that a boundary.",
        reply: "We all went over it together.",
        caption: "Erosion has turned a home match into an away one, with the pitch still in one piece. Dr Rendall never left the crease.",
      }
      :parted => Script {
        line: "There's a single there.",
        reply: "I'll take it on the next sailing.",
        caption: "Erosion has parted Dr Rendall from the bowler, who is now over the horizon. The ball arrives wet, and is played on its merits.",
      }
    },
  }
}

fn nine_sheep(is_thrown: Bool) -> Scene {
  Scene {
    props: [
      Prop { art: "=".repeat(50), x: 14, y: 9, chalk: :wood },
      Prop { art: "||\n||\n||\n||", x: 14, chalk: :wood },
      Prop { art: "||\n||\n||\n||", x: 62, chalk: :wood },
      Prop { art: "|>>┊|>~\n|\n|", x: 8, chalk: :pink },
      Prop { art: "|>~┊|>>\n|\n|", x: 67, chalk: :pink },
      Prop { art: "o", x: 8, y: 5, chalk: :orange, travel: (60, 0), lift: 2 },
    ],
    flock: List.filled_by(5, at => (22 + 10 * at, 8))
      + List.filled_by(4, at => (26 + 11 * at, feet)),
    script: if is_thrown {
      Script {
        line: "Baa?",
        reply: "Baa. Not out.",
        caption: "Erosion has set the field a good deal deeper. The nine have held their positions, and are eating them.",
      }
    } else {
      Script {
        line: "Baa?",
        reply: "Baa. Yours.",
        caption: "The fielders, seen here on the grandstand and under it. The outfield is kept short by erosion, from the front end.",
      }
    },
  }
}

fn barber(is_thrown: Bool) -> Scene {
  shop = `
     __________________
    |      BARBER      |
    |__________________|
    |  .------.   ___  |
    |  | CUTS |  |   | |
    |  '------'  |  o| |
    |____________|___|_|
    `
  Scene {
    props: [
      Prop { art: shop, x: 7, chalk: :pink },
      Prop { art: " o\n|/|┊| |\n| |┊|/|\n|/|┊| |\n'-'", x: 28, y: 11, chalk: :orange },
      Prop { art: "    8<┊    8=\n   /\n__/", x: 47, y: 10, chalk: :blue },
      Prop { art: ", '", x: 52, y: 9, chalk: :wood, travel: (0, 5) },
      Prop { art: ".-.\n|/|\n'-'\n | \n_|_", x: 65, chalk: :blue },
    ],
    columns: [43, 58],
    script: if is_thrown {
      Script {
        line: "I took a bit more off as we landed, Major.",
        reply: "It'll grow back. Carry on.",
        caption: "Erosion has given the Major a new hairline, swept back from the east. Mr Shearer is doing the other side to match.",
      }
    } else {
      Script {
        line: "Receding a little, Major.",
        reply: "It's a planned withdrawal.",
        caption: "Here we see a bare summit with scrub on the lower slopes. This is erosion, and Mr Shearer charges for it.",
      }
    },
  }
}

fn bandstand(is_thrown: Bool) -> Scene {
  stand = `
               _^_
          __.-'   '-.__
       .-'_____________'-.
        |\/\/\/\/\/\/\/\|
        |    |     |    |
        |    |     |    |
        |XXXX|     |XXXX|
       /___________________\
    `
  tuba = `
       \   /┊      \     /
    -.  | | ┊-.  | |
    ((==' | ┊((==' |
     '----' ┊ '----'
    `
  Scene {
    props: [
      Prop { art: stand, x: 6, chalk: :blue },
      Prop { art: tuba, x: 48, y: 12, chalk: :yellow },
      Prop { art: "oom┊oom┊pah┊pah", x: 53, y: 8, chalk: :pink, travel: (14, -4) },
    ],
    columns: [44],
    script: if is_thrown {
      Script {
        line: "That's the highest note I ever reached.",
        reply: "From the top, then.",
        caption: "Erosion has sent the band on tour. Mrs Groat kept time all the way, and came down on the beat.",
      }
    } else {
      Script {
        line: "Any requests?",
        reply: "Apart from that one.",
        caption: "The band once had forty players. Erosion removes the softer instruments first, and what is left is Mrs Groat.",
      }
    },
  }
}

fn hotel(is_thrown: Bool) -> Scene {
  front = `
     ______________________
    |     INLAND HOTEL     |
    |======================|
    |  [+]  [+]  [+]  [+]  |
    |                      |
    |  [+]  [+]  [+]  [+]  |
    |        /^^^^\        |
    |  [+]   | || |   [+]  |
    |________|_||_|________|
    `
  Scene {
    props: [
      Prop { art: front, x: 7, chalk: :orange },
      Prop { art: "|>>┊|>~", x: 9, y: 4, chalk: :pink },
      Prop { art: "   )┊  (\n  c_D\n\\_====", x: 45, y: 10, chalk: :yellow },
      Prop {
        art: " .-^-.┊  .-^-.\n'--+--'┊ '--+--'\n   |┊   /\n   \\_",
        x: 53,
        y: 10,
        chalk: :pink,
      },
    ],
    columns: [41, 63],
    script: if is_thrown {
      Script {
        line: "Madam asked to be moved.",
        reply: "I meant the room, Hector. But it will do.",
        caption: "Through erosion, the Inland Hotel now offers a change of scene at no effort to the guest. Lady Muir has tipped, as did the terrace.",
      }
    } else {
      Script {
        line: "Is everything to madam's liking?",
        reply: "One tires of the view, Hector.",
        caption: "The Inland Hotel stands a full nine yards from the sea. The brochure says ten, and the difference is erosion.",
      }
    },
  }
}
