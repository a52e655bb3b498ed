import ./board { Board }
import ./picture

fn main() {
  for line in picture.draw(Board {}, :plain) { Console.print(line) }
}
