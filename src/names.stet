// Proper names to make towns from.

fn words(text: Str) -> List<Text> { text.words().map(word => Text(word)) }

pub const towns = words(
  "Alderton Bellwater Corliss Dunmere Elkhollow Fairbridge Harlow Larkfield Millbrook Norwood Pellam Wexley"
)

pub const streets: List<Text> = [
  "Canal Street", "Church Lane", "Depot Street", "Elm Street", "Front Street", "Market Square",
  "Mill Street", "River Road",
]

// These are for shopkeepers alone, so that a surname in the paper always means one shop.
pub const surnames = words("""
  Abbott Amato Baptiste Bauer Bergman Brandt Carver Castillo Chen Costa Dahl Delaney Dubois Dvorak
  Eckert Farrow Ferraro Finch Gallo Garrity Haddad Halloran Holub Ingram Jansen Kaplan Keller Kovacs
  Larkin Lindqvist Lund Marchetti Mercer Moreau Nakamura Novak Oakes Okada Olsen Pappas Petrov Quill
  Reyes Rosen Sandoval Sorensen Szabo Thorne Tierney Ulrich Varga Voss Whitlock Wojcik Yoder Zeller
  """)

pub const men = words(
  "Albert Anton August Carl Emil Felix Frank Gus Henry Isaac Joseph Leo Martin Otto Paul Samuel Theo Victor Walter"
)

pub const women = words(
  "Ada Alma Clara Cora Edith Elsa Esther Greta Hazel Ida Irene Lena Mabel Nora Olive Rosa Ruth Vera"
)
