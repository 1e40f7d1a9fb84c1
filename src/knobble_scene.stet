// Knobble is never thrown.
part of scenes

fn pier_house() -> Scene {
  peak = `
                  /\
                 /▒▒\
                /▒▒▒▒\
               /▒▒▒▒▒▒\
              /▒▒▒▒▒▒▒▒\
     ________/▒▒▒▒▒▒▒▒▒▒\________
    /▒▒▒▒▒▒▒▒▒▒▒▒▒▒▒▒▒▒▒▒▒▒▒▒▒▒▒▒\
    |                            |
    |                            |
    |                            |
    `
  house = `
      ____||_____
     /___________\
      |  PIER   |
      | (o) | | |
      |_____|_|_|
    `
  Scene {
    props: [
      Prop { art: peak, x: 6, chalk: :green },
      Prop { art: house, x: 37, chalk: :orange },
      Prop { art: "|>>┊|>~\n|\n|", x: 48, y: 8, chalk: :pink },
      Prop { art: "_/\\ ┊_/| ┊_//\n   o┊  o ┊ o", x: 64, y: 11, chalk: :yellow },
    ],
    columns: [60],
    flock: [(14, 8), (34, 8), (15, feet), (24, feet), (33, feet)],
    script: Script {
      line: "Same stops as ever.",
      reply: "I just have to look for them.",
      caption: "Knobble has been picked over by erosion many times, and always put back. Captain Skea writes the timetable in pencil.",
    },
  }
}
