import ./archipelago { Archipelago }
import ./board { Board, Frame }
import ./chalk
import ./film

fn main() {
  var slate = Board.new(1)
  for frame in film.latest_throw(Archipelago.new(20), 1) {
    picture = slate.redraw(frame.picture)
    if not frame.is_still { continue }
    for row in (Frame { ..frame, picture }).rows() { Console.print(chalk.plain(row)) }
  }
}
