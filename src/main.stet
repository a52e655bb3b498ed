import ./mirrors

fn main() {
  for cell in 0..mirrors.cell_count { Console.print(mirrors.cell_name(cell)) }
}
