// The pairs of sunglasses that the basilisk tries on in a shift, in order. Each has a harder shop,
// and each rise in the limit on bounces comes with less furniture and more time.
pub table Fitting | title: Str | limit: u8 | mirrors: Int | shelves: Int | shoppers: Int
    | seconds: u8 {
  rounds   | "The little round ones" | 1 | 2 | 1 | 4 | 20
  aviators | "The aviators"          | 1 | 3 | 2 | 5 | 16
  cat_eyes | "The cat-eyes"          | 1 | 4 | 2 | 6 | 16
  hearts   | "The hearts"            | 2 | 3 | 2 | 6 | 22
  shutters | "The shutter shades"    | 2 | 4 | 2 | 7 | 20
  stars    | "The stars"             | 2 | 5 | 3 | 8 | 20
  cinema   | "The 3D glasses"        | 3 | 4 | 2 | 8 | 28
  goggles  | "The ski goggles"       | 3 | 6 | 3 | 9 | 28
}
