part of scenes

fn windmill(is_thrown: Bool) -> Scene {
  mill = `
       .-.
      /   \
      |   |
     /     \
     |     |
    /   _   \
    |__| |__|
    `
  sails = `
    ##     ##┊    #
      \   /  ┊    |
        O    ┊##--O--##
      /   \  ┊    |
    ##     ##┊    #
    `
  Scene {
    props: [
      Prop { art: mill, x: 14, chalk: :wood },
      Prop { art: sails, x: 14, y: 9, chalk: :yellow },
      Prop { art: " ><\n(__)", x: 25, chalk: :orange, travel: (18, 0), lift: 1 },
      Prop { art: "     ><\n ><(__)><\n(__)(__)(__)", x: 57, chalk: :orange },
    ],
    columns: [50],
    script: if is_thrown {
      Script {
        line: "Did a week's grinding in nine seconds.",
        reply: "Good steady breeze.",
        caption: "Erosion gave the mill the best wind in its history, and the mill went with it. Mr Meal is still bagging up.",
      }
    } else {
      Script {
        line: "Not much wind today.",
        reply: "We could do with getting about more.",
        caption: "The mill shows how erosion works. Large things are slowly made into small ones, and somebody is covered in dust.",
      }
    },
  }
}

fn bakery(is_thrown: Bool) -> Scene {
  shop = `
       _|H|________________
      /                    \
     |       BAKERY         |
     |\/\/\/\/\/\/\/\/\/\/\/|
     |  (///) (///)   |  |  |
     |  (o) (o) (o)   | o|  |
     |________________|__|__|
    `
  Scene {
    props: [
      Prop { art: shop, x: 7, chalk: :orange },
      Prop { art: " )┊( \n( ┊ )", x: 11, y: 6, chalk: :blue },
      Prop { art: `\_--(___)`, x: 48, y: 10, chalk: :wood },
      Prop { art: "(///)", x: 52, y: 9, chalk: :yellow, lift: 4 },
      Prop { art: "(o)(o)(o)\n=========\n |     |", x: 61, chalk: :yellow },
    ],
    columns: [44],
    script: if is_thrown {
      Script {
        line: "They rose beautifully.",
        reply: "So did the oven.",
        caption: "Erosion has turned every cake in the shop upside down. Mrs Bapp has changed the labels and put up the price.",
      }
    } else {
      Script {
        line: "Flat as the island, this batch.",
        reply: "They want a bit of lift.",
        caption: "A loaf has a crust, a mantle and a core, and is gone by Thursday. Nobody sees it go. That is erosion.",
      }
    },
  }
}

fn seven_sheep(is_thrown: Bool) -> Scene {
  Scene {
    props: [
      Prop { art: "[__]".repeat(8), x: 8, y: 9, chalk: :wood },
      Prop { art: "[]\n[]\n[]\n[]", x: 8, chalk: :wood },
      Prop {
        art: "|=====|┊|===|┊|=|┊|===|\n|==/==|┊|=/=|┊|/|┊|=/=|\n|=====|┊|===|┊|=|┊|===|",
        x: 64,
        chalk: :orange,
      },
      Prop { art: "(o>\n/)", x: 42, y: 9, chalk: :blue, travel: (22, 1), lift: 4 },
    ],
    flock: List.filled_by(3, at => (17 + 10 * at, 8))
      + List.filled_by(4, at => (20 + 13 * at, feet)),
    script: if is_thrown {
      Script {
        line: "Baa.",
        reply: "Baa, likewise.",
        caption: "Erosion has moved the flock to fresh pasture, and brought the old pasture along. Not one of them has stopped chewing.",
      }
    } else {
      Script {
        line: "Baa.",
        reply: "Meh.",
        caption: "Grazing lowers Bannock by an inch a day, and it grows back at night. This is erosion at its most thorough.",
      }
    },
  }
}

fn school(is_thrown: Bool) -> Scene {
  house = `
           /\
          |  |
      ____|__|____
     /            \
    /____SCHOOL____\
     | [+]  __ [+] |
     | [+] |  |[+] |
     |_____|__|____|
    `
  Scene {
    props: [
      Prop { art: house, x: 7, chalk: :pink },
      Prop { art: "A┊ A", x: 14, y: 7, chalk: :yellow },
      Prop { art: ".-------.\n| 2+2=4 |\n'-------'\n /     \\", x: 44, chalk: :blue },
      Prop { art: `\_--┊\_.-`, x: 39, y: 10, chalk: :white },
      Prop { art: " o┊\n |┊ o\n_/┊_/", x: 66, y: 10, chalk: :white },
    ],
    columns: [35, 62],
    script: if is_thrown {
      Script {
        line: "And where do we live, Ishbel?",
        reply: "Further east, Miss.",
        caption: "Owing to erosion, the school has been put up a year and then down again. The whole class was marked present throughout.",
      }
    } else {
      Script {
        line: "And what do islands do, Ishbel?",
        reply: "Stay put, Miss.",
        caption: "The school has one pupil, who is top and bottom of the class. The chalk gets shorter every day, through erosion.",
      }
    },
  }
}

fn bus_shelter(is_thrown: Bool) -> Scene {
  shelter = `
     ____________________
    /____________________\
     |  .------.        |
     |  |Mon  -|        |
     |  '------'        |
     |   ============   |
     |    |        |    |
    `
  Scene {
    props: [
      Prop { art: shelter, x: 12, chalk: :blue },
      Prop { art: " .---.\n( BUS )\n '-+-'\n   |\n   |\n   |\n   |\n   |", x: 60, chalk: :orange },
      Prop { art: `\___,┊\___,┊\_o┊\_o`, x: 50, y: 10, chalk: :white },
      Prop { art: "%┊*", x: 72, chalk: :yellow, travel: (-20, 0), lift: 1 },
    ],
    columns: [46],
    script: if is_thrown {
      Script {
        line: "That's the farthest I've ever got.",
        reply: "And nobody took my fare.",
        caption: "Thanks to erosion, the stop has now gone farther than the bus. Mr Budge has kept his place in the queue.",
      }
    } else {
      Script {
        line: "Should be one along soon.",
        reply: "They've only to build the road.",
        caption: "Mr Budge is waiting for a bus. The hollow in the bench is erosion, which is expected to get here first.",
      }
    },
  }
}

fn manse(is_thrown: Bool) -> Scene {
  house = `
      n__________n
     /            \
    /______________\
     | [+] [+] [+] |
     |      _      |
     | [+] | | [+] |
     |_____|_|_____|
    `
  Scene {
    props: [
      Prop { art: house, x: 8, chalk: :orange },
      Prop { art: " )┊( \n( ┊ )", x: 21, y: 6, chalk: :blue },
      Prop { art: "\\_><┊\\_\\/\n  ##┊  ##\n  ##┊  ##", x: 41, y: 12, chalk: :pink },
      Prop { art: "o", x: 46, chalk: :pink, travel: (8, 0), lift: 1 },
      Prop { art: "((=))_/┊(=))__/", x: 52, y: 10, chalk: :pink },
    ],
    columns: [37, 62],
    script: if is_thrown {
      Script {
        line: "Did you move the house, Edith?",
        reply: "Only to dust under it.",
        caption: "Erosion called at the manse and was not asked in. The sisters have straightened the pictures, and dropped one stitch.",
      }
    } else {
      Script {
        line: "We never go anywhere, Edith.",
        reply: "It's the packing.",
        caption: "One sister knits a scarf, and the other unpicks it for the wool. We call these deposition and erosion.",
      }
    },
  }
}
