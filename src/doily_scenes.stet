part of scenes

fn chapel(is_thrown: Bool) -> Scene {
  nave = `
         +
        / \
       |   |
       |___|_____________
      /     \            \
     /_______\____________\
      |  _  |  /\  /\  /\ |
      | | | |  ||  ||  || |
      |_|_|_|_____________|
    `
  Scene {
    props: [
      Prop { art: nave, x: 7, chalk: :yellow },
      Prop { art: "A┊ A┊  A┊ A", x: 11, y: 7, chalk: :orange },
      Prop { art: "dong┊dong┊ding┊ding", x: 16, y: 6, chalk: :pink, travel: (14, -2) },
      Prop {
        art: "    |┊    |\n\\___|┊    |\n    |┊\\___|\n    %┊    |\n┊    %",
        x: 52,
        chalk: :wood,
      },
      Prop { art: "HYMNS\n| 98|\n|370|\n'-+-'\n  |", x: 63, chalk: :blue },
    ],
    columns: [48],
    script: if is_thrown {
      Script {
        line: "We were briefly much nearer.",
        reply: "Evensong is at six, as usual.",
        caption: "Erosion has raised the chapel up and cast it down, much as the text for the day foretold. The bell rang itself.",
      }
    } else {
      Script {
        line: "Today's text is that we shall not be moved.",
        reply: "I've a second one ready.",
        caption: "Canon Ley has given the same sermon for thirty years. The congregation has been lost to erosion, from the back pews forward.",
      }
    },
  }
}

fn phone_box(is_thrown: Bool) -> Scene {
  box = `
      .-------.
     /         \
    | TELEPHONE |
    |-+---+---+-|
    | |   |   | |
    |-+---+---+-|
    | |   |   | |
    |-+---+---+-|
    |___________|
    `
  Scene {
    props: [
      Prop { art: box, x: 24, chalk: :orange },
      Prop { art: "-+-\n |\n |\n |\n |\n |\n |\n |\n |\n |", x: 9, chalk: :wood },
      // The wire is down once the island has been thrown.
      Prop {
        art: if is_thrown { "-.\n  \\\n   '~" } else { "--.\n   '--.\n       '----" },
        x: 12,
        y: 6,
        chalk: :blue,
      },
      Prop { art: "          [\n~e~e~e~e~/┊e~e~e~e~e/", x: 37, y: 9, chalk: :white },
      Prop { art: "yes┊mm┊no┊well", x: 56, y: 8, chalk: :pink, travel: (10, -3) },
    ],
    columns: [51],
    script: if is_thrown {
      Script {
        line: "No, it's just a bad line.",
        reply: "So anyway, I said to her.",
        caption: "Erosion has made this a long-distance call. The wire came out some time ago, but it was not Mrs Isbister's turn to listen.",
      }
    } else {
      Script {
        line: "I'll not keep you.",
        reply: "So anyway, I said to her.",
        caption: "A steady flow, kept up for long enough, will wear down anything. The erosion is at the other end of the line.",
      }
    },
  }
}

fn gerald(is_thrown: Bool) -> Scene {
  boulder = `
         .--------.
       .'  .       '.
      /        .     \
     /________________\
    `
  Scene {
    props: [
      Prop { art: boulder, x: 28, chalk: :wood },
      Prop { art: ".--------.\n| GERALD |\n'---++---'\n    ||", x: 53, chalk: :yellow },
      Prop { art: "\\*/┊\\*|┊\\*/┊|*/\n |", x: 16, chalk: :pink },
      Prop { art: "-o┊=o", x: 14, y: 9, chalk: :yellow, travel: (46, -1), lift: 4 },
    ],
    flock: [(41, 9)],
    script: if is_thrown {
      Script {
        line: "Baa.",
        reply: "Baa, as before.",
        caption: "Gerald looked round during the erosion, and is the only one who saw what caused it. He has not been asked.",
      }
    } else {
      Script {
        line: "Baa.",
        reply: "That is all.",
        caption: "Gerald stood here when the field was level. Erosion has since removed the rest of it, and he is not coming down.",
      }
    },
  }
}

fn library(is_thrown: Bool) -> Scene {
  portico = `
           __.--.__
      _.-''  LIBRARY '-._
     '===================='
      ||  ||   __   ||  ||
      ||  ||  |  |  ||  ||
      ||  ||  | o|  ||  ||
     ======================
    `
  Scene {
    props: [
      Prop { art: portico, x: 6, chalk: :blue },
      Prop { art: "\\_T┊\\_\n┊  T\n[==]┊[==]\n====", x: 40, chalk: :orange },
      Prop { art: " [==]\n[===]\n [==]\n[===]_/", x: 51, y: 10, chalk: :pink },
      Prop { art: `\/┊--`, x: 51, y: 6, chalk: :yellow, travel: (-10, 5), lift: 2 },
    ],
    columns: [36, 61],
    script: if is_thrown {
      Script {
        line: "These were due back some miles ago.",
        reply: "I came as fast as the building did.",
        caption: "Erosion has taken out the entire library on one ticket. Miss Quire has sent it a reminder.",
      }
    } else {
      Script {
        line: "Nothing leaves this building unstamped.",
        reply: "Anything on flying, Miss Quire?",
        caption: "The last page of every mystery here has been lost to erosion. Mr Linklater thinks that the sea did it.",
      }
    },
  }
}

fn institute(is_thrown: Bool) -> Scene {
  dome = `
            .----.
          .'      '.
     ____/__________\____
    |    INSTITUTE OF    |
    |      EROSION       |
    |  [+]   ____   [+]  |
    |_______|_||_|_______|
    `
  Scene {
    props: [
      Prop { art: dome, x: 7, chalk: :blue },
      Prop { art: "o-+-o┊ o+o\n  |", x: 15, y: 6, chalk: :yellow },
      Prop { art: "====.\n    U", x: 56, y: 6, chalk: :wood },
      Prop { art: "|\n|\n|\n|\n|\n|\n|\n|", x: 55, chalk: :wood },
      Prop { art: "'", x: 60, y: 7, chalk: :blue, travel: (0, 5) },
      Prop { art: " .-----.\n(_______)", x: 56, chalk: :orange },
      Prop { art: "\\_[0.0]┊\\_[0,0]", x: 46, y: 10, chalk: :pink },
    ],
    columns: [42],
    script: if is_thrown {
      Script {
        line: "For a moment the stone weighed nothing.",
        reply: "I've left that reading out.",
        caption: "The Institute has itself undergone erosion, and can confirm that it is gradual. Professor Silt was holding the stopwatch.",
      }
    } else {
      Script {
        line: "Drip nine million and four.",
        reply: "No change. Most encouraging.",
        caption: "Professor Silt is demonstrating erosion on a stone. He taught me all that I know, and results are expected any millennium.",
      }
    },
  }
}

fn bungalow(is_thrown: Bool) -> Scene {
  house = `
       __________________
      /                  \
     /____________________\
      | [+]   ___    [+] |
      |______|_o_|_______|
    `
  Scene {
    props: [
      Prop { art: house, x: 5, chalk: :orange },
      Prop { art: `\_______/`, x: 52, y: 9, chalk: :white },
      Prop { art: " |U| L┊ /U/ J\n |_|┊/_/", x: 53, y: 11, chalk: :pink },
    ],
    columns: [49, 64],
    flock: [(19, 9), (34, feet), (43, feet)],
    script: if is_thrown {
      Script {
        line: "It dried the washing lovely, Vi.",
        reply: "Tell Alec it's the same address.",
        caption: "Mother has moved, owing to erosion, and without a word to me. I am told that it was in the letter about the vests.",
      }
    } else {
      Script {
        line: "Stand up straight, Alec.",
        reply: "He's brought his little friends.",
        caption: "A typical dwelling, as yet untouched by erosion, which would have to wipe its feet. Not now, Mother. I am teaching.",
      }
    },
  }
}
